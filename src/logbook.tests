import ./bay { age_count, bed_count }
import ./simulation { Sea }

test "a trip's profit is its sales less its fuel" {
  var sea = Sea { seed: 1, fleet_size: 1, stock: List.filled(bed_count, List.filled(age_count, 0)) }
  sea.stock[Int(Bed.the_eddy)][5] = 100_000
  orders = Orders {
    ring: 90,
    tows: Map.of_pairs([(Bed.the_eddy, 25), (Bed.outer_bank, 0)]),
    close: Set(),
  }

  written = entry(simulation.play(sea, 1, Set(), [orders]), 0, orders)

  // Half of them are caught, at 27 g each and $26 a kilogram. Fuel is for 25 tows and 20 miles.
  caught_by_age: ByAge<Count> = [0, 0, 0, 0, 0, 50_000, 0, 0, 0, 0]
  expect written.trips == [
    Trip { bed: :the_eddy, tows: 25, caught_by_age, meat_kg: 1_350, sales: 35_100, fuel: 9_500 },
  ]
  expect written.profit() == 25_600
}

// The rest of this file checks that the game is worth playing.

data Habit { ring: RingMm, tows: Int }

const greedy = Habit { ring: 60, tows: 150 }
const careful = Habit { ring: 95, tows: 60 }

fn spread(habit: Habit, closed: Set<Bed>) -> Orders {
  open = Bed.all.filter(bed => not closed.has(bed))
  ground = open.sum(bed => bed.size)
  Orders {
    ring: habit.ring,
    tows: Map.of(open, bed => (bed, Tows(habit.tows * bed.size / ground))),
    close: Set(),
  }
}

// One boat's profit in each of 15 years, beside three others. A rotation opens each bed one year in
// three.
fn profits(seed: u64, mine: Habit, theirs: Habit, rotates: Bool = false) -> List<Int> {
  var sea = Sea(seed, 4), years = List<Int>()
  for year in 1..=15 {
    closed = Set.of(Bed.all.filter(bed => rotates and Int(bed) % 3 != year % 3))
    fleet = [mine, theirs, theirs, theirs].map(habit => spread(habit, closed))
    outcome = simulation.play(sea, year, closed, fleet)
    years.push(entry(outcome, 0, fleet[0]).profit())
    sea.stock = stock.closing_stock(outcome.ledger)
  }

  years
}

test "a greedy fleet earns more at first, and much less in the end" {
  seed = u64(each(0..5))
  (rush, restraint) = (profits(seed, greedy, greedy), profits(seed, careful, careful))
  expect rush[0] > restraint[0]
  expect 2 * rush.sum() < restraint.sum()
  expect restraint[14] > 0
}

test "one greedy boat profits from the others' care, so the fleet needs rules" {
  seed = u64(each(0..5))
  expect profits(seed, greedy, careful).sum() > profits(seed, careful, careful).sum()
}

test "rotating closures pay, even in a greedy fleet" {
  seed = u64(each(0..5))
  expect profits(seed, greedy, greedy, rotates: true).sum() > profits(seed, greedy, greedy).sum()
}
