// The lasting measures that the fleet can vote in, and the motions that propose them.
import json { Json }
import ./bay { Bed, Percent, RingMm }
import ./dredging { Tows }

pub type Kind = closure | catch_limit | smallest_ring | tow_limit
pub Kind is Json

// What a measure is about. Each subject has at most one in force.
pub type Subject = closure(Bed) | catch_limit(Bed) | smallest_ring | tow_limit

// In the order that measures are listed.
pub fn subjects() -> List<Subject> {
  claim every subject: Subject { result.has(subject) }

  Bed.all.map(bed => Subject.closure(bed))
    + Bed.all.map(bed => Subject.catch_limit(bed))
    + [Subject.smallest_ring, Subject.tow_limit]
}

pub fn subject_of(kind: Kind, bed: Bed?) -> Subject? {
  match (kind, bed) {
    (:closure, some(named)) => :closure(named)
    (:catch_limit, some(named)) => :catch_limit(named)
    (:smallest_ring, none) => :smallest_ring
    (:tow_limit, none) => :tow_limit
    else => none
  }
}

pub fn Subject.parts(self) -> (Kind, Bed?) {
  claim subject_of(result.0, result.1) == self

  match self {
    :closure(bed) => (:closure, bed)
    :catch_limit(bed) => (:catch_limit, bed)
    :smallest_ring => (:smallest_ring, none)
    :tow_limit => (:tow_limit, none)
  }
}

// In kilograms of meat, millimeters or tows, as the subject has it.
pub type Value = Int where 0 <= it <= 10_000_000

// How long a measure is to run. A motion for 0 years lifts its subject's measure.
pub type Years = Int where 0 <= it <= 10

pub fn value_suits(subject: Subject, value: Value?, years: Years) -> Bool {
  number = value else return years == 0 or subject is :closure(_)
  years > 0 and match subject {
    :closure(_) => false
    :catch_limit(_) => number >= 1
    :smallest_ring => RingMm.of(number) is not none
    :tow_limit => Tows.of(number) is not none
  }
}

// `mover` is a member's id.
pub data Motion { mover: Text, subject: Subject, value: Value?, years: Years }
  where value_suits(subject, value, years)

// A year's list of motions, as it stood after this many corrections. See editions.stet.
pub type Edition = Int

// The numbers of the year's motions that one skipper votes for. It's a list because orders are kept
// for good, and a Set of hundreds takes over five times the memory.
pub type Votes = List<Int>

// How a motion fared at the year's end.
pub data Verdict { votes_for: Int, is_adopted: Bool }

pub data Measure { value: Value?, last_year: Int }

// Those that are in force in one year.
pub type Measures = Map<Subject, Measure>

// The most tows that a catch limit lets a boat make on its bed in one year.
pub type Season = Tows

// Only a bed whose catch limit cut a boat has one.
pub type Seasons = Map<Bed, Season>

// Years that ended before seasons were set in tows have these instead. For each bed with a catch
// limit, it's the percent of their ordered tows that the boats made.
pub type SeasonPercents = Map<Bed, Percent>

pub data MeasureView is Json {
  measure: Kind,
  bed: Bed?,
  value: Value?,
  last_year: Int,
  season_tows: Season?,
  season_percent: Percent?,
}

// A year has no seasons until it has ended.
pub fn views(
  in_force: Measures,
  seasons: Seasons = Map(),
  percents: SeasonPercents = Map(),
) -> List<MeasureView> {
  in_force.map((subject, rule) => {
    (measure, bed) = subject.parts()
    (season_tows, season_percent) = match subject {
      :catch_limit(limited) => (seasons.get(limited), percents.get(limited))
      else => (none, none)
    }

    MeasureView {
      measure,
      bed,
      value: rule.value,
      last_year: rule.last_year,
      season_tows,
      season_percent,
    }
  })
}
