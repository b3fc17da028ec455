// How the boats on one bed share its catch.
import ./bay { Age, RingMm }

pub const max_skippers = 100
pub const max_tows = 1_000

// A number of scallops.
pub type Count = Int where 0 <= it <= 1_000_000_000_000

pub type Tows = Int where 0 <= it <= max_tows

// A bed's area, as the number of tows that would catch half of the scallops that the rings keep.
pub type Area = Int where 1 <= it <= 100 * max_skippers

// In hundredths of a tow.
pub type Effort = Int where 0 <= it <= 100 * max_tows

// One boat's work on one bed in one year.
pub data Dredge { tows: Tows, ring: RingMm }

pub fn Dredge.effort_on(self, age: Age) -> Effort { @tows * bay.percent_kept(@ring, age) }

// What a boat is due from an age group. The seabed counts as one more boat, whose share is what the
// dredges miss, so each further tow catches less and a bed is never swept bare.
pub spec fn due(held: Int, area: Int, effort: Int, fleet_effort: Int) -> Int {
  held * effort / max(fleet_effort + 100 * area, 1)
}

// Returns each boat's catch from one age group. Shares are rounded down and the odd scallops stay
// on the bed, since handing them out would favor a place in the list.
pub fn share(held: Count, area: Area, efforts: [Effort]) -> List<Count> {
  claim result.size == efforts.size
  claim every boat in 0..efforts.size {
    result[boat] == due(held, area, efforts[boat], efforts.sum())
  }

  claim result.sum() <= held

  whole = efforts.sum() + 100 * area
  var catches = List<Count>()
  for done, effort in efforts {
    invariant catches.sum() * whole <= held * efforts[..done].sum()

    catches.push(held * effort / whole)
  }

  catches
}

// However the fleet's orders are shuffled, a boat lands the same catch.
pub proof fn place_in_line_gains_nothing(
  held: Count,
  area: Area,
  line: [Effort],
  shuffled: [Effort],
  place: Size,
  new_place: Size,
) {
  require is_permutation(line, shuffled)
  require place < line.size, new_place < shuffled.size, line[place] == shuffled[new_place]

  claim share(held, area, line)[place] == share(held, area, shuffled)[new_place]
}

// Nobody lands less than a boat that worked less, and nobody lands anything without working.
pub proof fn work_is_never_punished(
  held: Count,
  area: Area,
  efforts: [Effort],
  idler: Size,
  worker: Size,
) {
  require idler < efforts.size, worker < efforts.size, efforts[idler] <= efforts[worker]

  claim share(held, area, efforts)[idler] <= share(held, area, efforts)[worker]
  claim if efforts[idler] == 0 { share(held, area, efforts)[idler] == 0 }
}
