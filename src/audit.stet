// Checks a year's books before they're saved. It shares only the bay's figures with the
// simulation, so that a slip there, or in a route that's added later, can't pass unseen.
import ./bay { Age, Bed, age_count, age_groups, bed_count }
import ./logbook { Entry }
import ./season { Orders, Sea }
import ./state { Report, Tally }
import ./stock { ByAge, Ledger, Movement, Stock }

// Whether the ledger accounts for every scallop by which the two stocks differ.
pub fn explains(ledger: Ledger, before: Stock, after: Stock) -> Bool {
  for bed, lines in ledger {
    var arriving = 0
    for age, line in lines {
      (gained, lost) = (line.settled + line.aged_in, line.caught + line.died + line.aged_out)
      if line.opening != before[bed][age] or line.closing != after[bed][age] { return false }
      if lost > line.opening or line.closing != line.opening + gained - lost { return false }
      if line.aged_in != arriving or (age > 0 and line.settled > 0) { return false }
      arriving = line.aged_out
    }

    if arriving > 0 { return false }
  }

  true
}

fn landed(entry: Entry, bed: Bed, age: Age) -> Int {
  entry.trips.sum(trip => if trip.bed == bed { trip.caught_by_age[age] } else { 0 })
}

// Whether the logbooks have just the ledger's catch, and none of it is from a closed bed.
pub fn matches_landings(ledger: Ledger, entries: [Entry], closed: Set<Bed>) -> Bool {
  every at, bed in Bed.all {
    every age in 0..age_count {
      total = entries.sum(entry => landed(entry, bed, age))
      total == ledger[at][age].caught and (total == 0 or not closed.has(bed))
    }
  }
}

// Whether each entry is for the orders at its place in `fleet`, and has the part of every open bed
// that their effort earned.
pub fn gives_each_their_share(
  sea: Sea,
  closed: Set<Bed>,
  fleet: [Orders],
  entries: [Entry],
) -> Bool {
  entries.size == fleet.size
    and (every boat, orders in fleet { follows_orders(entries[boat], orders) })
    and every at, bed in Bed.all {
      closed.has(bed) or every age in 0..age_count {
        whole = fleet.sum(orders => effort(orders, bed, age)) + 100 * bed.size * sea.fleet_size
        every boat, orders in fleet {
          landed(entries[boat], bed, age) == sea.stock[at][age] * effort(orders, bed, age) / whole
        }
      }
    }
}

fn effort(orders: Orders, bed: Bed, age: Age) -> Int {
  (orders.tows.get(bed) else 0) * bay.percent_kept(orders.ring, age)
}

fn follows_orders(entry: Entry, orders: Orders) -> Bool {
  entry.ring == orders.ring and Bed.all.all(bed => {
    entry.trips.sum(trip => if trip.bed == bed { trip.tows } else { 0 })
      == (orders.tows.get(bed) else 0)
  })
}

// Whether the closed beds are just those that more than half of the fleet voted to close.
pub fn follows_vote(closed: Set<Bed>, fleet: [Orders]) -> Bool {
  Bed.all.all(
    bed => closed.has(bed) == (fleet.count(orders => orders.close.has(bed)) > fleet.size / 2)
  )
}

// Whether the report has the ledger's catch, the year's closures and the fleet's votes.
pub fn reports_truly(report: Report, ledger: Ledger, closed: Set<Bed>, fleet: [Orders]) -> Bool {
  report.fleet_meat_kg == ledger.sum(lines => caught_grams(lines)) / 1_000
    and Set.of(report.closed_beds) == closed
    and report.voters == fleet.size
    and report.votes.size == bed_count
    and every at, bed in Bed.all {
      report.votes[at]
        == Tally { bed, votes_to_close: fleet.count(orders => orders.close.has(bed)) }
    }
}

fn caught_grams(lines: ByAge<Movement>) -> Int {
  List.filled_by(age_count, age => lines[age].caught * Int(age_groups[age].meat_grams)).sum()
}
