// Spawning, drift and settlement.
import random
import ./bay { Bed, Wind, age_count, age_groups, bed_count }
import ./dredging { Area, Count, max_skippers }
import ./stock { ByAge, ByBed, Stock }

pub type FleetSize = Int where 1 <= it <= max_skippers

pub fn area(bed: Bed, fleet_size: FleetSize) -> Area { bed.size * fleet_size }

// How well larvae survive, as a percent of an ordinary year.
pub type Luck = Int where 0 <= it <= 1_000

pub data Weather { wind: Wind, luck: ByBed<Luck> }

// The weather depends only on the seed and the year, and not on anything that players do. Most
// years are thin, and now and then one bed gets a great set.
pub fn weather(seed: u64, year: Int) -> Weather {
  var rng = random.stream(seed, year)
  wind: Wind = if rng.below(4) == 0 { :easterly } else { :westerly }
  bay_luck = rng.between(40, 130)
  var luck = List<Luck>()
  for _ in 0..bed_count {
    patch = if rng.below(12) == 0 { rng.between(400, 700) } else { rng.between(30, 120) }
    luck.push(bay_luck * patch / 100)
  }

  Weather { wind, luck }
}

// For each unit of area: the most spat that settle in an ordinary year, and the kilograms of
// parents whose larvae would fill half of that room.
const spat_per_area = 10_000
const half_filling_kg = 25

fn spawning_kg(counts: ByAge<Count>) -> Int {
  var grams = 0
  for age, count in counts {
    if age_groups[age].spawns { grams += count * Int(age_groups[age].meat_grams) }
  }

  grams / 1_000
}

// Returns the spat that settle on each bed. More larvae help less as a bed fills up.
pub fn settle(parents: Stock, sky: Weather, fleet_size: FleetSize) -> ByBed<Count> {
  List.filled_by(bed_count, at => {
    arriving = Bed.all.sum(
      source => spawning_kg(parents[Int(source)]) * bay.drift(sky.wind, source)[at] / 100
    )
    ground = area(Bed.all[at], fleet_size)
    filled_per_mille = 1_000 * arriving / (arriving + half_filling_kg * ground)
    spat_per_area * ground * sky.luck[at] / 100 * filled_per_mille / 1_000
  })
}

// The part of a year's spat that's left at each age in a bay that has been fished lightly.
const left_per_mille = [700, 350, 260, 200, 140, 90, 55, 30, 15, 5]

// The stock that a game begins with. Each age group had the luck of the year that it settled in.
pub fn first_stock(seed: u64, fleet_size: FleetSize) -> Stock {
  Bed.all.map(bed => List.filled_by(age_count, age => {
    luck = weather(seed, -age).luck[Int(bed)]
    spat_per_area * area(bed, fleet_size) * luck / 100 * left_per_mille[age] / 1_000
  }))
}
