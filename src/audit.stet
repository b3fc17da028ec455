// Checks a year's books before they're saved. It shares no code with the simulation, so that a slip
// there, or in a route that's added later, can't pass unseen.
import ./bay { Bed, age_count }
import ./logbook { Entry }
import ./season { Orders }
import ./stock { Ledger, Stock }

// Whether the ledger accounts for every scallop by which the two stocks differ.
pub fn explains(ledger: Ledger, before: Stock, after: Stock) -> Bool {
  for bed, lines in ledger {
    var arriving = 0
    for age, line in lines {
      (gained, lost) = (line.settled + line.aged_in, line.caught + line.died + line.aged_out)
      if line.opening != before[bed][age] or line.closing != after[bed][age] { return false }
      if lost > line.opening or line.closing != line.opening + gained - lost { return false }
      if line.aged_in != arriving or (age > 0 and line.settled > 0) { return false }
      arriving = line.aged_out
    }

    if arriving > 0 { return false }
  }

  true
}

// Whether the logbooks have just the ledger's catch, and none of it is from a closed bed.
pub fn matches_landings(ledger: Ledger, entries: [Entry], closed: Set<Bed>) -> Bool {
  trips = entries.flat_map(entry => entry.trips)
  for bed in Bed.all {
    on_bed = trips.filter(trip => trip.bed == bed)
    for age in 0..age_count {
      landed = on_bed.sum(trip => trip.caught_by_age[age])
      if landed != ledger[Int(bed)][age].caught or (closed.has(bed) and landed > 0) { return false }
    }
  }

  true
}

// Whether the closed beds are just those that more than half of the fleet voted to close.
pub fn follows_vote(closed: Set<Bed>, fleet: [Orders]) -> Bool {
  Bed.all.all(
    bed => closed.has(bed) == (fleet.count(orders => orders.close.has(bed)) > fleet.size / 2)
  )
}
