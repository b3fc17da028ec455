// The fleet's votes on which beds to close next year, and on the year's motions.
import ./audit
import ./bay { Bed }
import ./measures { Measure, Measures, Motion, Subject, Verdict, Votes }
import ./simulation { Orders }
import ./state { Year }

pub fn votes_for(bed: Bed, fleet: [Orders]) -> Size { fleet.count(orders => orders.close.has(bed)) }

// `fleet` has the orders that were handed in, so an absent skipper counts for neither side.
fn is_carried(bed: Bed, fleet: [Orders]) -> Bool {
  // A bed closes just when more skippers want it closed than want it open.
  claim result
    == (fleet.count(orders => orders.close.has(bed))
      > fleet.count(orders => not orders.close.has(bed)))

  2 * votes_for(bed, fleet) > fleet.size
}

// Next year's closed beds, given next year's measures.
pub fn closures(fleet: [Orders], in_force: Measures) -> Set<Bed> {
  claim every bed: Bed {
    result.has(bed) == (is_carried(bed, fleet) or in_force.has(:closure(bed)))
  }

  claim audit.follows_vote(result, fleet, in_force)

  Set.of(Bed.all.filter(bed => is_carried(bed, fleet) or in_force.has(:closure(bed))))
}

// Of two motions on one subject, the stricter has the higher figure.
fn strictness(motion: Motion) -> Int {
  if motion.years == 0 { return Int.min_value() }

  value = motion.value else return 0  // One closure is as strict as another.
  if motion.subject is :smallest_ring { value } else { -value }
}

// `cast` has each boat's votes. `skippers` counts those in port too, so that a few can't bind an
// absent fleet for years.
pub fn verdicts(motions: [Motion], cast: [Votes], skippers: Size) -> List<Verdict> {
  claim audit.judges_motions(result, motions, cast, skippers)

  votes: List<Size> = List.filled_by(motions.size, at => cast.count(numbers => numbers.has(at + 1)))
  judged = List.filled_by(motions.size, at => Verdict {
    votes_for: votes[at],
    is_adopted: 2 * votes[at] > skippers and not is_beaten(motions, votes, at),
  })

  prove every at in 0..motions.size {
    audit.comes_first(judged, motions, at) == not is_beaten(motions, votes, at)
  }

  judged
}

fn is_beaten(motions: [Motion], votes: [Size], at: Size) -> Bool {
  require votes.size == motions.size, at < motions.size

  any other, rival in motions {
    rival.subject == motions[at].subject
      and rank(rival, votes[other], other) > rank(motions[at], votes[at], at)
  }
}

fn rank(motion: Motion, votes: Size, at: Size) -> (Int, Int, Int, Int) {
  (votes, strictness(motion), motion.years, -at)
}

// Returns the measures for the year after this one.
pub fn next_measures(
  in_force: Measures,
  year: Year,
  motions: [Motion],
  judged: [Verdict],
) -> Measures {
  require judged.size == motions.size
  claim audit.follows_motions(in_force, result, year, motions, judged)

  var next = Measures()
  subjects = measures.subjects()
  for at, subject in subjects {
    invariant every other: Subject {
      if subjects[..at].has(other) {
        audit.may_follow(in_force.get(other), next.get(other), other, year, motions, judged)
      } else {
        not next.has(other)
      }
    }

    if next_measure(subject, in_force, year, motions, judged) is some(measure) {
      next[subject] = measure
    }
  }

  next
}

fn next_measure(
  subject: Subject,
  in_force: Measures,
  year: Year,
  motions: [Motion],
  judged: [Verdict],
) -> Measure? {
  require judged.size == motions.size
  claim audit.may_follow(in_force.get(subject), result, subject, year, motions, judged)

  for at, motion in motions {
    if motion.subject == subject and judged[at].is_adopted {
      if motion.years == 0 { return none }
      return Measure { value: motion.value, last_year: year + motion.years }
    }
  }

  running = try in_force.get(subject)
  if running.last_year > year { running } else { none }
}
