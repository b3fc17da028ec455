// A catch limit can set a season on its bed, which is the most tows that a boat may make there. A
// bed where nobody is cut has no season.
import ./bay { Age, Bed, age_count, age_groups }
import ./dredging { Count, Dredge, Tows, max_skippers, max_tows }
import ./larvae
import ./measures { Measures, Season, Seasons, Value }
import ./simulation { Orders, Sea }
import ./stock

// What the claims mean by the tows that a boat makes. The code has `cut_to`.
pub spec fn tows_at(orders: Orders, bed: Bed, season: Int?) -> Int {
  if season is some(most) and most < orders.tows_on(bed) { most } else { orders.tows_on(bed) }
}

pub spec fn effort_at(orders: Orders, bed: Bed, age: Age, season: Int?) -> Int {
  tows_at(orders, bed, season) * bay.percent_kept(orders.ring, age)
}

// This and the next are what the fleet would land from an open bed in this season.
pub spec fn count_at(sea: Sea, fleet: [Orders], bed: Bed, age: Age, season: Int?) -> Int {
  (held, area) = (sea.stock[Int(bed)][age], bed.size * sea.fleet_size)
  fleet_effort = fleet.sum(orders => effort_at(orders, bed, age, season))
  fleet.sum(orders => dredging.due(held, area, effort_at(orders, bed, age, season), fleet_effort))
}

pub spec fn grams_at(sea: Sea, fleet: [Orders], bed: Bed, season: Int?) -> Int {
  range_list(0, age_count)
    .sum(age => count_at(sea, fleet, bed, age, season) * age_groups[age].meat_grams)
}

pub spec fn is_longest(season: Int, sea: Sea, fleet: [Orders], bed: Bed, limit_kg: Int) -> Bool {
  grams_at(sea, fleet, bed, season) <= 1_000 * limit_kg
    and every longer in season + 1..max_tows + 1 {
      grams_at(sea, fleet, bed, longer) > 1_000 * limit_kg
    }
}

// A bed has a season just if the tows as ordered would go over its catch limit.
pub spec fn is_right_season(
  season: Season?,
  sea: Sea,
  closed: Set<Bed>,
  in_force: Measures,
  fleet: [Orders],
  bed: Bed,
) -> Bool {
  limit_kg = in_force.get(:catch_limit(bed))?.value else return season is none
  if closed.has(bed) or grams_at(sea, fleet, bed, none) <= 1_000 * limit_kg {
    return season is none
  }

  season is some(most) and is_longest(most, sea, fleet, bed, limit_kg)
}

pub fn choose_seasons(sea: Sea, closed: Set<Bed>, in_force: Measures, fleet: [Orders]) -> Seasons {
  require fleet.size <= max_skippers
  claim every bed: Bed {
    is_right_season(result.get(bed), sea, closed, in_force, fleet, bed)
  }

  var seasons = Seasons()
  for at, bed in Bed.all {
    invariant every other: Bed {
      if Int(other) < at {
        is_right_season(seasons.get(other), sea, closed, in_force, fleet, other)
      } else {
        not seasons.has(other)
      }
    }

    limit_kg = in_force.get(:catch_limit(bed))?.value else continue
    if not closed.has(bed) and grams_landed(sea, fleet, bed, none) > 1_000 * limit_kg {
      seasons[bed] = longest_season(sea, fleet, bed, limit_kg)
    }
  }

  seasons
}

// This tries every season that cuts a boat, since a longer one can land less: one boat's extra
// tow can round down the others' shares by more than it gains.
fn longest_season(sea: Sea, fleet: [Orders], bed: Bed, limit_kg: Value) -> Season {
  require fleet.size <= max_skippers
  claim if grams_at(sea, fleet, bed, none) > 1_000 * limit_kg {
    is_longest(result, sea, fleet, bed, limit_kg)
  }

  biggest_order = fleet.map(orders => orders.tows_on(bed)).max() else 0
  prove every season in biggest_order..max_tows + 1 {
    grams_at(sea, fleet, bed, season) == grams_at(sea, fleet, bed, none)
  } by {
    long_season_cuts_nobody(sea, fleet, bed, season)
  }

  for season in reverse 1..biggest_order {
    invariant if grams_at(sea, fleet, bed, none) > 1_000 * limit_kg {
      every longer in max(season, 1)..max_tows + 1 {
        grams_at(sea, fleet, bed, longer) > 1_000 * limit_kg
      }
    }

    if grams_landed(sea, fleet, bed, season) <= 1_000 * limit_kg { return season }
  }

  0
}

proof fn long_season_cuts_nobody(sea: Sea, fleet: [Orders], bed: Bed, season: Season) {
  require every orders in fleet { orders.tows_on(bed) <= season }

  claim grams_at(sea, fleet, bed, season) == grams_at(sea, fleet, bed, none)

  prove every age in 0..age_count {
    count_at(sea, fleet, bed, age, season) == count_at(sea, fleet, bed, age, none)
  } by {
    prove every orders in fleet {
      effort_at(orders, bed, age, season) == effort_at(orders, bed, age, none)
    }
  }
}

fn cut_to(season: Season?, ordered: Tows) -> Tows { min(ordered, season else ordered) }

fn grams_landed(sea: Sea, fleet: [Orders], bed: Bed, season: Season?) -> Int {
  require fleet.size <= max_skippers
  claim result == grams_at(sea, fleet, bed, season)

  area = larvae.area(bed, sea.fleet_size)
  dredges =
    fleet.map(orders => Dredge { tows: cut_to(season, orders.tows_on(bed)), ring: orders.ring })
  stock.meat_grams(List.filled_by(age_count, age => {
    efforts = dredges.map(dredge => dredge.effort_on(age))
    prove efforts.sum() == fleet.sum(orders => effort_at(orders, bed, age, season))
    landed = Count(dredging.share(sea.stock[Int(bed)][age], area, efforts).sum())
    prove landed == count_at(sea, fleet, bed, age, season)
    landed
  }))
}

// Returns the fleet's orders with the tows that are really made. The referee and the rules both
// start from this list, so only its claims would notice a boat that was cut more than another.
pub fn as_fished(fleet: [Orders], seasons: Seasons) -> List<Orders> {
  claim result.size == fleet.size
  claim every boat, orders in fleet {
    result[boat].ring == orders.ring and every bed: Bed {
      result[boat].tows_on(bed) == tows_at(orders, bed, seasons.get(bed))
    }
  }

  // No boat is left fewer tows than it ordered while another makes more than it on that bed.
  claim every boat, orders in fleet {
    every bed: Bed {
      if result[boat].tows_on(bed) < orders.tows_on(bed) {
        every other in result { other.tows_on(bed) <= result[boat].tows_on(bed) }
      }
    }
  }

  fleet.map(orders => Orders {
    ..orders,
    tows: Map.of(Bed.all, bed => (bed, cut_to(seasons.get(bed), orders.tows_on(bed)))),
  })
}

// The catch that a season was chosen by is the one that's then landed.
pub proof fn catch_is_as_foreseen(
  sea: Sea,
  closed: Set<Bed>,
  fleet: [Orders],
  fished: [Orders],
  by_boat: [Count],
  bed: Bed,
  age: Age,
  season: Season?,
) {
  require fished.size == fleet.size, simulation.is_fair(by_boat, sea, closed, fished, bed, age)
  require every boat, orders in fleet {
    fished[boat].ring == orders.ring and fished[boat].tows_on(bed) == tows_at(orders, bed, season)
  }

  claim closed.has(bed) or by_boat.sum() == count_at(sea, fleet, bed, age, season)

  prove every boat, orders in fleet {
    simulation.effort(fished[boat], bed, age) == effort_at(orders, bed, age, season)
  }

  prove fished.sum(orders => simulation.effort(orders, bed, age))
    == fleet.sum(orders => effort_at(orders, bed, age, season))
}
