// What a boat landed in a year, and what that earned after fuel.
import json { Json }
import ./audit
import ./bay { Bed, RingMm, age_count, age_groups }
import ./dredging { Count, Tows }
import ./simulation { Orders, Outcome }
import ./stock { ByAge }

// All money is in whole dollars. A boat steams to each bed that it works once a year.
pub const fuel_per_tow = 300
pub const fuel_per_mile_out = 100

pub data Trip is Json {
  bed: Bed,
  tows: Tows,
  caught_by_age: ByAge<Count>,
  meat_kg: Int,
  sales: Int,
  fuel: Int,
}

pub data Entry { ring: RingMm, trips: List<Trip> }

pub fn Entry.profit(self) -> Int { @trips.sum(trip => trip.sales - trip.fuel) }

fn sales(caught: ByAge<Count>) -> Int {
  var mills = 0
  for age, count in caught {
    mills += count * Int(age_groups[age].meat_grams) * Int(age_groups[age].dollars_per_kg)
  }

  mills / 1_000
}

// Writes up the year for the boat that had this place in the fleet and these orders.
pub fn entry(outcome: Outcome, boat: Size, orders: Orders) -> Entry {
  claim audit.follows_orders(result, orders)
  claim every at, bed in Bed.all {
    every age in 0..age_count {
      audit.landed(result, bed, age)
        == if orders.tows_on(bed) > 0 { outcome.takes[at][age].by_boat[boat] } else { 0 }
    }
  }

  trips = Bed.all.filter(bed => orders.tows_on(bed) > 0).map(bed => {
    (tows, caught) = (orders.tows_on(bed), outcome.landed(bed, boat))
    Trip {
      bed,
      tows,
      caught_by_age: caught,
      meat_kg: stock.meat_grams(caught) / 1_000,
      sales: sales(caught),
      fuel: tows * fuel_per_tow + bed.miles_out * fuel_per_mile_out,
    }
  })

  Entry { ring: orders.ring, trips }
}
