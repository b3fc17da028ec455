// A catch limit shortens the season on its bed: no boat makes more than so many tows there.
import ./bay { Age, Bed, age_count, age_groups }
import ./dredging { Count, Dredge, Tows, max_skippers, max_tows }
import ./larvae
import ./measures { Measures, Seasons, Value }
import ./season { Orders, Sea }
import ./stock

pub spec fn effort_at(orders: Orders, bed: Bed, age: Age, length: Int) -> Int {
  min(orders.tows_on(bed), length) * bay.percent_kept(orders.ring, age)
}

// This and the next are what the fleet would land from an open bed in a season of this many tows.
// One of `max_tows` cuts nobody.
pub spec fn count_at(sea: Sea, fleet: [Orders], bed: Bed, age: Age, length: Int) -> Int {
  (held, area) = (sea.stock[Int(bed)][age], bed.size * sea.fleet_size)
  fleet_effort = fleet.sum(orders => effort_at(orders, bed, age, length))
  fleet.sum(orders => dredging.due(held, area, effort_at(orders, bed, age, length), fleet_effort))
}

pub spec fn grams_at(sea: Sea, fleet: [Orders], bed: Bed, length: Int) -> Int {
  range_list(0, age_count)
    .sum(age => count_at(sea, fleet, bed, age, length) * age_groups[age].meat_grams)
}

pub spec fn is_longest(length: Int, sea: Sea, fleet: [Orders], bed: Bed, limit_kg: Int) -> Bool {
  grams_at(sea, fleet, bed, length) <= 1_000 * limit_kg
    and every longer in length + 1..max_tows + 1 {
      grams_at(sea, fleet, bed, longer) > 1_000 * limit_kg
    }
}

// A bed has a set season just if the tows as ordered would go over its catch limit.
pub spec fn is_set_right(
  set: Tows?,
  sea: Sea,
  closed: Set<Bed>,
  in_force: Measures,
  fleet: [Orders],
  bed: Bed,
) -> Bool {
  limit_kg = in_force.get(:catch_limit(bed))?.value else return set is none
  if closed.has(bed) or grams_at(sea, fleet, bed, max_tows) <= 1_000 * limit_kg {
    return set is none
  }

  set is some(length) and is_longest(length, sea, fleet, bed, limit_kg)
}

pub fn seasons(sea: Sea, closed: Set<Bed>, in_force: Measures, fleet: [Orders]) -> Seasons {
  require fleet.size <= max_skippers
  claim every bed: Bed {
    is_set_right(result.get(bed), sea, closed, in_force, fleet, bed)
  }

  var lengths = Seasons()
  for at, bed in Bed.all {
    invariant every other: Bed {
      if Int(other) < at {
        is_set_right(lengths.get(other), sea, closed, in_force, fleet, other)
      } else {
        not lengths.has(other)
      }
    }

    limit_kg = in_force.get(:catch_limit(bed))?.value else continue
    if not closed.has(bed) and grams_landed(sea, fleet, bed, max_tows) > 1_000 * limit_kg {
      lengths[bed] = longest_season(sea, fleet, bed, limit_kg)
    }
  }

  lengths
}

// This tries every length that cuts a boat, since a longer season can land less: one boat's extra
// tow can round down the others' shares by more than it gains.
fn longest_season(sea: Sea, fleet: [Orders], bed: Bed, limit_kg: Value) -> Tows {
  require fleet.size <= max_skippers
  claim if grams_at(sea, fleet, bed, max_tows) > 1_000 * limit_kg {
    is_longest(result, sea, fleet, bed, limit_kg)
  }

  biggest_order = fleet.map(orders => orders.tows_on(bed)).max() else 0
  prove every length in biggest_order..max_tows + 1 {
    grams_at(sea, fleet, bed, length) == grams_at(sea, fleet, bed, max_tows)
  } by {
    long_season_cuts_nobody(sea, fleet, bed, length)
  }

  for length in reverse 1..biggest_order {
    if grams_landed(sea, fleet, bed, length) <= 1_000 * limit_kg { return length }
  }

  0
}

proof fn long_season_cuts_nobody(sea: Sea, fleet: [Orders], bed: Bed, length: Tows) {
  require every orders in fleet { orders.tows_on(bed) <= length }

  claim grams_at(sea, fleet, bed, length) == grams_at(sea, fleet, bed, max_tows)

  prove every age in 0..age_count {
    count_at(sea, fleet, bed, age, length) == count_at(sea, fleet, bed, age, max_tows)
  } by {
    prove every orders in fleet {
      effort_at(orders, bed, age, length) == effort_at(orders, bed, age, max_tows)
    }
  }
}

fn grams_landed(sea: Sea, fleet: [Orders], bed: Bed, length: Tows) -> Int {
  require fleet.size <= max_skippers
  claim result == grams_at(sea, fleet, bed, length)

  area = larvae.area(bed, sea.fleet_size)
  dredges =
    fleet.map(orders => Dredge { tows: min(orders.tows_on(bed), length), ring: orders.ring })
  stock.meat_grams(List.filled_by(age_count, age => {
    efforts = dredges.map(dredge => dredge.effort_on(age))
    prove efforts.sum() == fleet.sum(orders => effort_at(orders, bed, age, length))
    landed = Count(dredging.share(sea.stock[Int(bed)][age], area, efforts).sum())
    prove landed == count_at(sea, fleet, bed, age, length)
    landed
  }))
}

// Returns the fleet's orders with the tows that are really made. The referee and the rules both
// start from this list, so only its claims would notice a boat that was cut more than another.
pub fn as_fished(fleet: [Orders], lengths: Seasons) -> List<Orders> {
  claim result.size == fleet.size
  claim every boat, orders in fleet {
    result[boat].ring == orders.ring and every bed: Bed {
      result[boat].tows_on(bed) == min(orders.tows_on(bed), lengths.get(bed) else max_tows)
    }
  }

  // No boat is left fewer tows than it ordered while another makes more than it on that bed.
  claim every boat, orders in fleet {
    every bed: Bed {
      if result[boat].tows_on(bed) < orders.tows_on(bed) {
        every other in result { other.tows_on(bed) <= result[boat].tows_on(bed) }
      }
    }
  }

  fleet.map(orders => Orders {
    ..orders,
    tows: Map.of(Bed.all, bed => (bed, min(orders.tows_on(bed), lengths.get(bed) else max_tows))),
  })
}

// The catch that a season was chosen by is the one that's then landed.
pub proof fn catch_is_as_foreseen(
  sea: Sea,
  closed: Set<Bed>,
  fleet: [Orders],
  fished: [Orders],
  by_boat: [Count],
  bed: Bed,
  age: Age,
  length: Tows,
) {
  require fished.size == fleet.size, season.is_fair(by_boat, sea, closed, fished, bed, age)
  require every boat, orders in fleet {
    fished[boat].ring == orders.ring
      and fished[boat].tows_on(bed) == min(orders.tows_on(bed), length)
  }

  claim closed.has(bed) or by_boat.sum() == count_at(sea, fleet, bed, age, length)

  prove every boat, orders in fleet {
    season.effort(fished[boat], bed, age) == effort_at(orders, bed, age, length)
  }

  prove fished.sum(orders => season.effort(orders, bed, age))
    == fleet.sum(orders => effort_at(orders, bed, age, length))
}
