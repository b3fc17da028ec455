import ./bay { bed_count }
import ./larvae { FleetSize }

// The audit accepts any deaths and spat that add up. `stock.toll` and `larvae.settle` have their
// own worked examples, and this checks that a year gives them the right figures.
test "deaths follow the whole fleet's tows, and spat the survivors and that year's weather" (
  seed: u64,
  fleet_size: FleetSize,
  year: state.Year,
  closed: Set<Bed>,
  fleet: [Orders; 3],
) {
  ledger = write_up(Sea(seed, fleet_size), year, closed, Map(), fleet, []).ledger
  for at, bed in Bed.all {
    tows = if closed.has(bed) { 0 } else { fleet.sum(orders => orders.tows.get(bed) else 0) }
    for age, line in ledger[at] {
      toll = stock.toll(line.opening, line.caught, age, u32(tows), bed.size * fleet_size)
      expect line.died == toll.died and line.aged_out == toll.survivors()
    }
  }

  survivors: Stock = ledger.map(lines => lines.map(line => line.aged_out))
  expect ledger.map(lines => lines[0].settled)
    == larvae.settle(survivors, larvae.weather(seed, year), fleet_size)
}

test "the larvae go the way of the wind that's reported" {
  var sea = Sea { seed: 7, fleet_size: 1, stock: List.filled(bed_count, List.filled(age_count, 0)) }
  sea.stock[Int(Bed.gull_ledge)][5] = 400_000
  for year in 1..=40 {
    Books { ledger, report, .. } = write_up(sea, year, Set(), Map(), [], [])
    expect (ledger[Int(Bed.outer_bank)][0].settled > 0) == (report.wind is :easterly)
    expect (ledger[Int(Bed.south_gut)][0].settled > 0) == (report.wind is :westerly)
  }
}
