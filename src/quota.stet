// A catch limit shortens the season on its bed, for all boats alike.
import ./bay { Age, Bed, Percent, age_count, age_groups }
import ./dredging { Count, Dredge, Tows, max_skippers }
import ./larvae
import ./measures { Measures, Seasons, Value }
import ./season { Orders, Sea }
import ./stock

pub spec fn effort_at(orders: Orders, bed: Bed, age: Age, percent: Int) -> Int {
  orders.tows_on(bed) * percent / 100 * bay.percent_kept(orders.ring, age)
}

// This and the next are what the fleet would land from an open bed in a season of this percent.
pub spec fn count_at(sea: Sea, fleet: [Orders], bed: Bed, age: Age, percent: Int) -> Int {
  (held, area) = (sea.stock[Int(bed)][age], bed.size * sea.fleet_size)
  fleet_effort = fleet.sum(orders => effort_at(orders, bed, age, percent))
  fleet.sum(orders => dredging.due(held, area, effort_at(orders, bed, age, percent), fleet_effort))
}

pub spec fn grams_at(sea: Sea, fleet: [Orders], bed: Bed, percent: Int) -> Int {
  range_list(0, age_count)
    .sum(age => count_at(sea, fleet, bed, age, percent) * age_groups[age].meat_grams)
}

pub spec fn is_longest(percent: Int, sea: Sea, fleet: [Orders], bed: Bed, limit_kg: Int) -> Bool {
  grams_at(sea, fleet, bed, percent) <= 1_000 * limit_kg
    and every longer in percent + 1..101 { grams_at(sea, fleet, bed, longer) > 1_000 * limit_kg }
}

// A bed has a set season just if it has a catch limit.
pub spec fn is_set_right(
  set: Percent?,
  sea: Sea,
  closed: Set<Bed>,
  in_force: Measures,
  fleet: [Orders],
  bed: Bed,
) -> Bool {
  limit_kg = in_force.get(:catch_limit(bed))?.value else return set is none
  percent = set else return false
  if closed.has(bed) { percent == 100 } else { is_longest(percent, sea, fleet, bed, limit_kg) }
}

pub fn seasons(sea: Sea, closed: Set<Bed>, in_force: Measures, fleet: [Orders]) -> Seasons {
  require fleet.size <= max_skippers
  claim every bed: Bed {
    is_set_right(result.get(bed), sea, closed, in_force, fleet, bed)
  }

  var percents = Seasons()
  for at, bed in Bed.all {
    invariant every other: Bed {
      if Int(other) < at {
        is_set_right(percents.get(other), sea, closed, in_force, fleet, other)
      } else {
        not percents.has(other)
      }
    }

    limit_kg = in_force.get(:catch_limit(bed))?.value else continue
    percents[bed] = if closed.has(bed) { 100 } else { longest_season(sea, fleet, bed, limit_kg) }
  }

  percents
}

// This tries every percent, since a longer season can land less: one boat's extra tow can round
// down the others' shares by more than it gains.
fn longest_season(sea: Sea, fleet: [Orders], bed: Bed, limit_kg: Value) -> Percent {
  require fleet.size <= max_skippers
  claim is_longest(result, sea, fleet, bed, limit_kg)

  for percent in reverse 1..101 {
    if grams_landed(sea, fleet, bed, percent) <= 1_000 * limit_kg { return percent }
  }

  0
}

fn grams_landed(sea: Sea, fleet: [Orders], bed: Bed, percent: Percent) -> Int {
  require fleet.size <= max_skippers
  claim result == grams_at(sea, fleet, bed, percent)

  stock.meat_grams(List.filled_by(age_count, age => count_landed(sea, fleet, bed, age, percent)))
}

fn count_landed(sea: Sea, fleet: [Orders], bed: Bed, age: Age, percent: Percent) -> Count {
  require fleet.size <= max_skippers
  claim result == count_at(sea, fleet, bed, age, percent)

  efforts = fleet.map(
    orders => Dredge { tows: cut(orders.tows_on(bed), percent), ring: orders.ring }.effort_on(age)
  )
  prove efforts.sum() == fleet.sum(orders => effort_at(orders, bed, age, percent))
  dredging.share(sea.stock[Int(bed)][age], larvae.area(bed, sea.fleet_size), efforts).sum()
}

fn cut(tows: Tows, percent: Percent) -> Tows { tows * percent / 100 }

// Returns the fleet's orders with the tows that are really made. The referee and the rules both
// start from this list, so only its claims would notice a boat that was cut more than another.
pub fn as_fished(fleet: [Orders], percents: Seasons) -> List<Orders> {
  claim result.size == fleet.size
  claim every boat, orders in fleet {
    result[boat].ring == orders.ring and every bed: Bed {
      result[boat].tows_on(bed) == orders.tows_on(bed) * (percents.get(bed) else 100) / 100
    }
  }

  // No boat is left fewer tows than it ordered while another makes more than it on that bed.
  claim every boat, orders in fleet {
    every bed: Bed {
      if result[boat].tows_on(bed) < orders.tows_on(bed) {
        every other in result { other.tows_on(bed) <= result[boat].tows_on(bed) }
      }
    }
  }

  fleet.map(orders => Orders {
    ..orders,
    tows: Map.of(Bed.all, bed => (bed, cut(orders.tows_on(bed), percents.get(bed) else 100))),
  })
}

// The catch that a season was chosen by is the one that's then landed.
pub proof fn catch_is_as_foreseen(
  sea: Sea,
  closed: Set<Bed>,
  fleet: [Orders],
  fished: [Orders],
  by_boat: [Count],
  bed: Bed,
  age: Age,
  percent: Percent,
) {
  require fished.size == fleet.size, season.is_fair(by_boat, sea, closed, fished, bed, age)
  require every boat, orders in fleet {
    fished[boat].ring == orders.ring
      and fished[boat].tows_on(bed) == orders.tows_on(bed) * percent / 100
  }

  claim closed.has(bed) or by_boat.sum() == count_at(sea, fleet, bed, age, percent)

  prove every boat, orders in fleet {
    season.effort(fished[boat], bed, age) == effort_at(orders, bed, age, percent)
  }

  prove fished.sum(orders => season.effort(orders, bed, age))
    == fleet.sum(orders => effort_at(orders, bed, age, percent))
}
