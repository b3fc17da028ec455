// A catch limit shortens the season on its bed, for all boats alike.
import ./bay { Bed, Percent, age_count }
import ./dredging { Dredge, Tows, max_skippers }
import ./larvae
import ./measures { Measures, Seasons, Value }
import ./season { Orders, Sea }
import ./stock

pub fn seasons(sea: Sea, closed: Set<Bed>, in_force: Measures, fleet: [Orders]) -> Seasons {
  require fleet.size <= max_skippers

  var percents = Seasons()
  for bed in Bed.all {
    limit_kg = in_force.get(:catch_limit(bed))?.value else continue
    percents[bed] = if closed.has(bed) { 100 } else { longest_season(sea, fleet, bed, limit_kg) }
  }

  percents
}

// This tries every percent, since a longer season can land less: one boat's extra tow can round
// down the others' shares by more than it gains.
fn longest_season(sea: Sea, fleet: [Orders], bed: Bed, limit_kg: Value) -> Percent {
  require fleet.size <= max_skippers

  for percent in reverse 1..101 {
    if grams_landed(sea, fleet, bed, percent) <= 1_000 * limit_kg { return percent }
  }

  0
}

fn grams_landed(sea: Sea, fleet: [Orders], bed: Bed, percent: Percent) -> Int {
  require fleet.size <= max_skippers

  dredges =
    fleet.map(orders => Dredge { tows: cut(orders.tows_on(bed), percent), ring: orders.ring })
  stock.meat_grams(List.filled_by(age_count, age => {
    efforts = dredges.map(dredge => dredge.effort_on(age))
    dredging.share(sea.stock[Int(bed)][age], larvae.area(bed, sea.fleet_size), efforts).sum()
  }))
}

fn cut(tows: Tows, percent: Percent) -> Tows { tows * percent / 100 }

// Returns the fleet's orders with the tows that are really made.
pub fn as_fished(fleet: [Orders], percents: Seasons) -> List<Orders> {
  fleet.map(orders => Orders {
    ..orders,
    tows: Map.of(Bed.all, bed => (bed, cut(orders.tows_on(bed), percents.get(bed) else 100))),
  })
}
