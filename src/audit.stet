// Checks a year's books before they're saved. It shares only the bay's figures with the
// simulation, so that a slip there, or in a route that's added later, can't pass unseen.
import ./bay { Age, Bed, age_count, age_groups, bed_count }
import ./dredging { Count, Effort, max_skippers }
import ./logbook { Entry }
import ./measures { Measure, Measures, Motion, Seasons, Subject, Verdict, Votes }
import ./simulation { Orders, Sea }
import ./state { Report, Tally, Year }
import ./stock { ByAge, Ledger, Movement, Stock }

// Whether the ledger accounts for every scallop by which the two stocks differ.
pub fn explains(ledger: Ledger, before: Stock, after: Stock) -> Bool {
  every bed, lines in ledger {
    lines[age_count - 1].aged_out == 0 and every age, line in lines {
      (gained, lost) = (line.settled + line.aged_in, line.caught + line.died + line.aged_out)
      (line.opening, line.closing) == (before[bed][age], after[bed][age])
        and lost <= line.opening
        and line.closing == line.opening + gained - lost
        and if age == 0 {
          line.aged_in == 0
        } else {
          line.aged_in == lines[age - 1].aged_out and line.settled == 0
        }
    }
  }
}

// An entry that `follows_orders` has at most one trip to a bed.
pub fn landed(entry: Entry, bed: Bed, age: Age) -> Count {
  if entry.trips.first_where(trip => trip.bed == bed) is some(trip) {
    trip.caught_by_age[age]
  } else {
    0
  }
}

pub fn total_landed(entries: [Entry], bed: Bed, age: Age) -> Int {
  require entries.size <= max_skippers
  claim never panics

  entries.sum(entry => landed(entry, bed, age))
}

// Whether the logbooks have just the ledger's catch, and none of it is from a closed bed.
pub fn matches_landings(ledger: Ledger, entries: [Entry], closed: Set<Bed>) -> Bool {
  every at, bed in Bed.all {
    every age in 0..age_count {
      total = total_landed(entries, bed, age)
      total == ledger[at][age].caught and (total == 0 or not closed.has(bed))
    }
  }
}

// Whether each entry is for the orders at its place in `fleet`, and has the part of every open bed
// that their effort earned.
pub fn gives_each_their_share(
  sea: Sea,
  closed: Set<Bed>,
  fleet: [Orders],
  entries: [Entry],
) -> Bool {
  entries.size == fleet.size
    and (every boat, orders in fleet { follows_orders(entries[boat], orders) })
    and every _, bed in Bed.all {
      every age in 0..age_count {
        closed.has(bed) or is_shared_by_effort(sea, fleet, entries, bed, age)
      }
    }
}

pub fn is_shared_by_effort(
  sea: Sea,
  fleet: [Orders],
  entries: [Entry],
  bed: Bed,
  age: Age,
) -> Bool {
  require fleet.size == entries.size, fleet.size <= max_skippers

  whole = fleet.sum(orders => effort(orders, bed, age)) + 100 * bed.size * sea.fleet_size
  every boat, orders in fleet {
    landed(entries[boat], bed, age) == sea.stock[Int(bed)][age] * effort(orders, bed, age) / whole
  }
}

fn effort(orders: Orders, bed: Bed, age: Age) -> Effort {
  (orders.tows.get(bed) else 0) * bay.percent_kept(orders.ring, age)
}

// Whether the entry has the ordered ring, and one trip for each bed that was to be worked.
pub fn follows_orders(entry: Entry, orders: Orders) -> Bool {
  worked = Bed.all.filter(bed => orders.tows_on(bed) > 0)
  entry.ring == orders.ring and entry.trips.size == worked.size and every at, trip in entry.trips {
    trip.bed == worked[at] and trip.tows == orders.tows_on(trip.bed)
  }
}

// Whether each bed's catch is within its limit, and only a bed with a limit has a season.
pub fn keeps_catch_limits(ledger: Ledger, in_force: Measures, seasons: Seasons) -> Bool {
  every at, bed in Bed.all {
    if in_force.get(:catch_limit(bed))?.value is some(limit_kg) {
      caught_grams(ledger[at]) <= 1_000 * limit_kg
    } else {
      not seasons.has(bed)
    }
  }
}

// Whether the closed beds are just those that more than half of the fleet voted to close, and
// those that a measure closes.
pub fn follows_vote(closed: Set<Bed>, fleet: [Orders], in_force: Measures) -> Bool {
  Bed.all.all(bed => {
    is_voted = fleet.count(orders => orders.close.has(bed)) > fleet.size / 2
    closed.has(bed) == (is_voted or in_force.has(:closure(bed)))
  })
}

// Whether each verdict has its motion's votes, and adopts it just if more than half of all the
// skippers voted for it and it comes before every other on its subject.
pub fn judges_motions(
  verdicts: [Verdict],
  motions: [Motion],
  cast: [Votes],
  skippers: Size,
) -> Bool {
  verdicts.size == motions.size and every at, verdict in verdicts {
    verdict.votes_for == cast.count(votes => votes.has(at + 1))
      and verdict.is_adopted
        == (verdict.votes_for > skippers / 2 and comes_first(verdicts, motions, at))
  }
}

pub fn comes_first(verdicts: [Verdict], motions: [Motion], at: Size) -> Bool {
  require verdicts.size == motions.size, at < motions.size
  claim never panics

  every other, rival in motions {
    rival.subject != motions[at].subject or not comes_before(verdicts, motions, other, at)
  }
}

// Most votes, then strictest, then most years, then lowest number.
pub fn comes_before(verdicts: [Verdict], motions: [Motion], one: Size, other: Size) -> Bool {
  (mine, theirs) = (motions[one], motions[other])
  if verdicts[one].votes_for != verdicts[other].votes_for {
    verdicts[one].votes_for > verdicts[other].votes_for
  } else if (mine.years == 0) != (theirs.years == 0) {
    theirs.years == 0
  } else if mine.value is some(my_value)
      and theirs.value is some(their_value)
      and my_value != their_value {
    if mine.subject is :smallest_ring { my_value > their_value } else { my_value < their_value }
  } else if mine.years != theirs.years {
    mine.years > theirs.years
  } else {
    one < other
  }
}

// Whether each subject's measure after this year is what its adopted motion says. If it has no such
// motion, the old measure has to run on through its last year, and no longer.
pub fn follows_motions(
  before: Measures,
  after: Measures,
  year: Year,
  motions: [Motion],
  verdicts: [Verdict],
) -> Bool {
  verdicts.size == motions.size and measures.subjects().all(subject => {
    may_follow(before.get(subject), after.get(subject), subject, year, motions, verdicts)
  })
}

pub fn may_follow(
  was: Measure?,
  now: Measure?,
  subject: Subject,
  year: Year,
  motions: [Motion],
  verdicts: [Verdict],
) -> Bool {
  require verdicts.size == motions.size
  claim never panics

  if any at, motion in motions { verdicts[at].is_adopted and motion.subject == subject } {
    any at, motion in motions {
      verdicts[at].is_adopted and motion.subject == subject and is_as_moved(now, motion, year)
    }
  } else if was is some(running) and year < running.last_year {
    now == was
  } else {
    now is none
  }
}

pub fn is_as_moved(next: Measure?, motion: Motion, year: Year) -> Bool {
  measure = next else return motion.years == 0
  motion.years > 0 and measure.value == motion.value and measure.last_year == year + motion.years
}

// Whether the report has the ledger's catch, the year's closures and the fleet's votes.
pub fn reports_truly(report: Report, ledger: Ledger, closed: Set<Bed>, fleet: [Orders]) -> Bool {
  report.fleet_meat_kg == ledger.sum(lines => caught_grams(lines)) / 1_000
    and Bed.all.all(bed => report.closed_beds.has(bed) == closed.has(bed))
    and report.voters == fleet.size
    and report.votes.size == bed_count
    and every at, bed in Bed.all {
      report.votes[at]
        == Tally { bed, votes_to_close: fleet.count(orders => orders.close.has(bed)) }
    }
}

pub fn caught_grams(lines: ByAge<Movement>) -> Int {
  // So the sum over the beds can't overflow.
  claim never panics
  claim 0 <= result <= 1 << 52

  List.filled_by(age_count, age => lines[age].caught * Int(age_groups[age].meat_grams)).sum()
}

// Whatever the ranking of motions, books that pass never let a few bind the fleet. A measure runs
// on or runs out, unless it's set just as more skippers voted for than didn't.
pub proof fn only_a_majority_changes_a_measure(
  before: Measures,
  after: Measures,
  year: Year,
  motions: [Motion],
  verdicts: [Verdict],
  cast: [Votes],
  skippers: Size,
  subject: Subject,
) {
  require judges_motions(verdicts, motions, cast, skippers)
  require follows_motions(before, after, year, motions, verdicts)

  spec was = before.get(subject)
  spec left = if was is some(running) and running.last_year >= year + 1 { was } else { none }
  claim after.get(subject) == left or any at, motion in motions {
    backers = cast.count(votes => votes.has(at + 1))
    backers > skippers - backers
      and motion.subject == subject
      and is_as_moved(after.get(subject), motion, year)
  }

  prove may_follow(was, after.get(subject), subject, year, motions, verdicts)
}
