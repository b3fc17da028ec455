import ./logbook
import ./simulation { Orders, Sea }
import ./stock

test "the books of any run of years pass" (seed: u64, years: [(Set<Bed>, Orders, Orders)]) {
  var sea = Sea(seed, 2)
  for year, (closed, first, second) in years {
    outcome = simulation.play(sea, year + 1, closed, [first, second])
    entries = [logbook.entry(outcome, 0, first), logbook.entry(outcome, 1, second)]
    after = stock.closing_stock(outcome.ledger)
    expect explains(outcome.ledger, sea.stock, after)
    expect matches_landings(outcome.ledger, entries, closed)
    expect gives_each_their_share(sea, closed, [first, second], entries)
    sea.stock = after
  }
}

test "a ledger fails if any one figure is off by one" {
  sea = Sea(1, 2)
  var ledger = simulation.play(sea, 1, Set(), []).ledger
  after = stock.closing_stock(ledger)
  edit line = ledger[2][each(0, 4, 9)]
  match each(0..7) {
    0 => line.opening += 1
    1 => line.caught += 1
    2 => line.died += 1
    3 => line.aged_out += 1
    4 => line.aged_in += 1
    5 => line.settled += 1
    else => line.closing += 1
  }

  expect not explains(ledger, sea.stock, after)
}

test "a ledger that balances still fails if scallops age into nowhere, or settle full-grown" {
  sea = Sea(1, 2)
  var ledger = simulation.play(sea, 1, Set(), []).ledger
  edit line = ledger[2][each(4, 9)]
  if each(true, false) {
    line.died -= 1
    line.aged_out += 1
  } else {
    line.settled += 1
    line.closing += 1
  }

  expect not explains(ledger, sea.stock, stock.closing_stock(ledger))
}
