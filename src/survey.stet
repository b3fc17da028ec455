// What a survey costs, and what it finds.
import json { Json }
import random
import ./bay { Bed }
import ./dredging { Count }
import ./stock { ByAge }

// In dollars. The grant is paid as each year opens, and what isn't spent carries over.
pub const yearly_grant = 15_000
pub const charter_fee = 1_000
pub const fee_per_mile_out = 50
pub const fee_per_station = 250

pub type Stations = Int where 1 <= it <= 100

pub fn cost(bed: Bed, stations: Stations) -> Int {
  charter_fee + bed.miles_out * fee_per_mile_out + stations * fee_per_station
}

// About 19 times in 20, an age group's estimate is off by less than `margin_percent` of its true
// count. `meat_kg` is the weight of all the groups together.
pub data Estimate is Json { count_by_age: ByAge<Int>, meat_kg: Int, margin_percent: Int }

pub data Survey is Json { year: Int, bed: Bed, stations: Stations, cost: Int, estimate: Estimate }

// A survey uses a camera, so it sees even the spat, and takes nothing. Scallops lie in patches, so
// each station shows anything from none to twice the bed's true density.
pub fn estimate(counts: ByAge<Count>, stations: Stations, edit rng: random.Rng) -> Estimate {
  var found = List<Int>(), grams = 0
  for age, count in counts {
    var density = 0.0
    for _ in 0..stations { density += 2.0 * rng.float() / F64(stations) }
    seen = (F64(count) * density).round().to_int() else panic("at most twice a count fits")
    found.push(seen)
    grams += seen * Int(bay.age_groups[age].meat_grams)
  }

  margin = (113.0 / F64(stations).sqrt()).round().to_int() else panic("a margin is at most 113")
  Estimate { count_by_age: found, meat_kg: grams / 1_000, margin_percent: margin }
}
