// One year in the bay: the fleet fishes, scallops die, and the survivors spawn and age.
import server/store
import ./bay { Age, Bed, RingMm, age_count, bed_count }
import ./dredging { Count, Dredge, Tows, max_skippers }
import ./larvae { FleetSize }
import ./measures { Edition, Votes }
import ./stock { ByAge, ByBed, Ledger, Stock, Toll }

// All that the players can't see. `fleet_size` is the number of skippers that the bay was made for.
pub data Sea { seed: u64, fleet_size: FleetSize, stock: Stock }

pub fn Sea.new(seed: u64, fleet_size: FleetSize) -> Sea {
  claim result.seed == seed and result.fleet_size == fleet_size
  claim result.stock == larvae.first_stock(seed, fleet_size)

  Sea { seed, fleet_size, stock: larvae.first_stock(seed, fleet_size) }
}

// A skipper's choices for one year. `close` has the beds that they vote to close for the next.
pub data Orders {
  ring: RingMm,
  tows: Map<Bed, Tows>,
  close: Set<Bed>,
  vote_for: Votes = [],
  edition: Edition = 0,  // of the motions, as the skipper read them
}

// The edition was first stored under this name.
pub Orders is store.Row { edition as "corrections_seen" }

pub fn Orders.tows_on(self, bed: Bed) -> Tows { @tows.get(bed) else 0 }

// What one age group on one bed gave each boat, and what it lost in all.
pub data Take { by_boat: List<Count>, toll: Toll }

pub data Outcome { takes: ByBed<ByAge<Take>>, ledger: Ledger }

pub spec fn effort(orders: Orders, bed: Bed, age: Age) -> Int {
  (orders.tows.get(bed) else 0) * bay.percent_kept(orders.ring, age)
}

// The fleet takes no more than is there, and nothing from a closed bed. On an open one, each boat
// gets the share that its effort is due.
pub spec fn is_fair(
  by_boat: [Count],
  sea: Sea,
  closed: Set<Bed>,
  fleet: [Orders],
  bed: Bed,
  age: Age,
) -> Bool {
  held = sea.stock[Int(bed)][age]
  fleet_effort = fleet.sum(orders => effort(orders, bed, age))
  by_boat.size == fleet.size and by_boat.sum() <= held and every boat, orders in fleet {
    by_boat[boat]
      == if closed.has(bed) {
        0
      } else {
        dredging.due(held, bed.size * sea.fleet_size, effort(orders, bed, age), fleet_effort)
      }
  }
}

fn fish(sea: Sea, closed: Set<Bed>, fleet: [Orders], bed: Bed, age: Age) -> Take {
  require fleet.size <= max_skippers
  claim is_fair(result.by_boat, sea, closed, fleet, bed, age)
  claim result.toll.opening == sea.stock[Int(bed)][age]
    and result.toll.caught == result.by_boat.sum()

  (held, area) = (sea.stock[Int(bed)][age], larvae.area(bed, sea.fleet_size))
  if closed.has(bed) {
    return Take { by_boat: List.filled(fleet.size, 0), toll: stock.toll(held, 0, age, 0, area) }
  }

  efforts =
    fleet.map(orders => Dredge { tows: orders.tows_on(bed), ring: orders.ring }.effort_on(age))
  by_boat = dredging.share(held, area, efforts)
  tows = u32(fleet.sum(orders => orders.tows_on(bed)))
  Take { by_boat, toll: stock.toll(held, by_boat.sum(), age, tows, area) }
}

// Boats are numbered by their place in `fleet`. Nobody dredges a closed bed, whatever they ordered.
pub fn play(sea: Sea, year: Int, closed: Set<Bed>, fleet: [Orders]) -> Outcome {
  require fleet.size <= max_skippers
  claim every at, bed in Bed.all {
    every age in 0..age_count {
      is_fair(result.takes[at][age].by_boat, sea, closed, fleet, bed, age)
    }
  }

  // The ledger starts from the stock, records what the boats landed, and adds up.
  claim every at, lines in result.ledger {
    every age, line in lines {
      line.opening == sea.stock[at][age] and line.caught == result.takes[at][age].by_boat.sum()
    }
  }

  claim every lines in result.ledger { stock.adds_up(lines) }

  takes: ByBed<ByAge<Take>> =
    Bed.all.map(bed => List.filled_by(age_count, age => fish(sea, closed, fleet, bed, age)))
  parents: Stock = takes.map(on_bed => on_bed.map(each => each.toll.survivors()))
  spat = larvae.settle(parents, larvae.weather(sea.seed, year), sea.fleet_size)
  ledger =
    List.filled_by(bed_count, at => stock.turn_over(takes[at].map(each => each.toll), spat[at]))
  Outcome { takes, ledger }
}

// One boat's catch from one bed.
pub fn Outcome.landed(self, bed: Bed, boat: Size) -> ByAge<Count> {
  @takes[Int(bed)].map(each => each.by_boat[boat])
}
