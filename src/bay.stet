// The imaginary bay and its scallops. Everything here is common knowledge among the players.
import json { Json }

// `size` is a bed's area for each boat in the fleet, so that the bay is as crowded for three
// skippers as for thirty. Stored counts are in the order of these rows, so don't move one.
pub table Bed   | size: BedSize | miles_out: Miles | about: Str {
  outer_bank    | 70            | 60               | "Wide and far out. Its larvae seed the whole bay."
  gull_ledge    | 40            | 35               | "Halfway along the current, fed by the Outer Bank."
  middle_ground | 55            | 25               | "Where the currents cross. It gets spat in any weather."
  the_eddy      | 25            | 20               | "A small gyre that keeps most of its own larvae."
  harbor_flats  | 35            | 5                | "Next to the quay. Its larvae mostly die in the shallows."
  south_gut     | 35            | 40               | "The bay's way out. In an easterly year it's the way in."
}

pub Bed is Json

pub const bed_count = 6

pub type BedSize = Int where 1 <= it <= 100
pub type Miles = Int where 0 <= it <= 100
pub type Percent = Int where 0 <= it <= 100

pub type Wind = westerly | easterly
pub Wind is Json

// The percent of a bed's larvae that reach each bed, in the order of `Bed`. The rest are lost.
pub table drift(wind: Wind, source: Bed) -> [Percent; bed_count] {
  :westerly | :outer_bank    => [20, 25, 25, 5, 10, 5]
  :westerly | :gull_ledge    => [0, 10, 25, 10, 25, 10]
  :westerly | :middle_ground => [5, 0, 15, 10, 20, 20]
  :westerly | :the_eddy      => [0, 0, 10, 60, 10, 5]
  :westerly | :harbor_flats  => [0, 0, 0, 0, 5, 10]
  :westerly | :south_gut     => [5, 0, 0, 0, 0, 10]
  :easterly | :outer_bank    => [30, 5, 5, 0, 0, 0]
  :easterly | :gull_ledge    => [30, 15, 5, 0, 0, 0]
  :easterly | :middle_ground => [20, 25, 15, 5, 0, 0]
  :easterly | :the_eddy      => [0, 10, 15, 60, 0, 0]
  :easterly | :harbor_flats  => [0, 5, 5, 0, 5, 0]
  :easterly | :south_gut     => [5, 10, 30, 10, 20, 15]
}

pub const age_count = 10

// In years. Age 0 is the spat that settled at the end of last year.
pub type Age = Int where 0 <= it < age_count

pub data AgeGroup is Json {
  shell_mm: u8,
  meat_grams: u8,
  dollars_per_kg: u8,
  natural_death_percent: Percent,
  spawns: Bool,
}

fn group(
  shell_mm: u8,
  meat_grams: u8,
  dollars_per_kg: u8,
  natural_death_percent: Percent,
  spawns: Bool,
) -> AgeGroup {
  AgeGroup { shell_mm, meat_grams, dollars_per_kg, natural_death_percent, spawns }
}

// Large meats fetch more for each kilogram, so a scallop that's left to grow gains twice over.
pub const age_groups: [AgeGroup; age_count] = [
  group(10, 0, 0, 50, false),
  group(40, 1, 0, 25, false),
  group(65, 5, 14, 12, false),
  group(85, 11, 18, 10, true),
  group(102, 19, 22, 10, true),
  group(115, 27, 26, 10, true),
  group(124, 33, 28, 12, true),
  group(131, 38, 30, 18, true),
  group(136, 42, 30, 35, true),
  group(139, 44, 30, 100, true),
]

// The inside width of a dredge's rings.
pub type RingMm = Int where 60 <= it <= 120

// The percent of an age group that these rings hold back. Shells of one age vary by 20 mm either
// way, so half are kept when the ring is as wide as the average shell.
pub fn percent_kept(ring: RingMm, age: Age) -> Percent {
  ((Int(age_groups[age].shell_mm) - ring + 20) * 100 / 40).clamp(0, 100)
}

pub proof fn wider_rings_let_more_through(narrow: RingMm, wide: RingMm, age: Age) {
  require narrow <= wide

  claim percent_kept(wide, age) <= percent_kept(narrow, age)
}

pub proof fn the_young_are_never_landed(ring: RingMm) {
  claim percent_kept(ring, 0) == 0 and percent_kept(ring, 1) == 0
}
