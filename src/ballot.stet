// The fleet's vote on which beds to close next year.
import ./audit
import ./bay { Bed }
import ./season { Orders }

pub fn votes_for(bed: Bed, fleet: [Orders]) -> Size { fleet.count(orders => orders.close.has(bed)) }

// `fleet` has the orders that were handed in, so an absent skipper counts for neither side.
fn is_carried(bed: Bed, fleet: [Orders]) -> Bool {
  // A bed closes just when more skippers want it closed than want it open.
  claim result
    == (fleet.count(orders => orders.close.has(bed))
      > fleet.count(orders => not orders.close.has(bed)))

  2 * votes_for(bed, fleet) > fleet.size
}

pub fn closures(fleet: [Orders]) -> Set<Bed> {
  claim every bed: Bed { result.has(bed) == is_carried(bed, fleet) }
  claim audit.follows_vote(result, fleet)

  Set.of(Bed.all.filter(bed => is_carried(bed, fleet)))
}
