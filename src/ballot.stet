// The fleet's votes on which beds to close next year, and on the year's motions.
import ./audit
import ./bay { Bed }
import ./measures { Motion, Verdict }
import ./season { Orders }

pub fn votes_for(bed: Bed, fleet: [Orders]) -> Size { fleet.count(orders => orders.close.has(bed)) }

// `fleet` has the orders that were handed in, so an absent skipper counts for neither side.
fn is_carried(bed: Bed, fleet: [Orders]) -> Bool {
  // A bed closes just when more skippers want it closed than want it open.
  claim result
    == (fleet.count(orders => orders.close.has(bed))
      > fleet.count(orders => not orders.close.has(bed)))

  2 * votes_for(bed, fleet) > fleet.size
}

pub fn closures(fleet: [Orders]) -> Set<Bed> {
  claim every bed: Bed { result.has(bed) == is_carried(bed, fleet) }
  claim audit.follows_vote(result, fleet)

  Set.of(Bed.all.filter(bed => is_carried(bed, fleet)))
}

// Of two motions on one subject, the stricter has the higher figure.
fn strictness(motion: Motion) -> Int {
  if motion.years == 0 { return Int.min_value() }

  value = motion.value else return 0  // One closure is as strict as another.
  if motion.subject is :smallest_ring { value } else { -value }
}

// `skippers` counts those in port too, so that a few can't bind an absent fleet for years.
pub fn verdicts(motions: [Motion], fleet: [Orders], skippers: Size) -> List<Verdict> {
  claim audit.judges_motions(result, motions, fleet, skippers)

  votes = List.filled_by(motions.size, at => fleet.count(orders => orders.vote_for.has(at + 1)))
  ranks =
    List.filled_by(motions.size, at => (votes[at], strictness(motions[at]), motions[at].years, -at))
  List.filled_by(motions.size, at => {
    is_beaten = any other, rival in motions {
      rival.subject == motions[at].subject and ranks[other] > ranks[at]
    }

    Verdict { votes_for: votes[at], is_adopted: 2 * votes[at] > skippers and not is_beaten }
  })
}
