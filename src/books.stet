// Everything that's written down about a year, and the proof that it passes the audit.
import ./audit
import ./ballot
import ./bay { Age, Bed, Wind, age_count }
import ./dredging { Count, max_skippers }
import ./larvae
import ./logbook { Entry }
import ./measures { Measures, Verdict }
import ./quota
import ./simulation { Orders, Sea }
import ./state { Report, Tally }
import ./stock { Ledger, Stock }

// `stock` is what the year leaves, and `entries` are in the order of the fleet.
pub data Books { stock: Stock, ledger: Ledger, entries: List<Entry>, report: Report }

pub fn write_up(
  sea: Sea,
  year: Int,
  closed: Set<Bed>,
  in_force: Measures,
  fleet: [Orders],
  verdicts: [Verdict],
) -> Books {
  require fleet.size <= max_skippers
  claim result.entries.size == fleet.size
  claim audit.explains(result.ledger, sea.stock, result.stock)
  claim audit.matches_landings(result.ledger, result.entries, closed)
  claim audit.gives_each_their_share(
    sea,
    closed,
    quota.as_fished(fleet, result.report.season_tows),
    result.entries,
  )
  claim audit.keeps_catch_limits(result.ledger, in_force, result.report.season_tows)
  claim audit.reports_truly(result.report, result.ledger, closed, fleet)
  claim every bed: Bed {
    quota.is_right_season(result.report.season_tows.get(bed), sea, closed, in_force, fleet, bed)
  }

  claim result.report.verdicts == verdicts
  claim result.report.measures == in_force
  claim result.report.wind == larvae.weather(sea.seed, year).wind

  seasons = quota.choose_seasons(sea, closed, in_force, fleet)
  fished = quota.as_fished(fleet, seasons)
  outcome = simulation.play(sea, year, closed, fished)
  ledger = outcome.ledger
  entries = List.filled_by(fleet.size, boat => logbook.entry(outcome, boat, fished[boat]))
  prove every at, bed in Bed.all {
    every age in 0..age_count {
      audit.total_landed(entries, bed, age) == ledger[at][age].caught
        and if closed.has(bed) {
          ledger[at][age].caught == 0
        } else {
          audit.is_shared_by_effort(sea, fished, entries, bed, age)
        }
    }
  } by {
    fair_catch_passes(sea, closed, fished, entries, outcome.takes[at][age].by_boat, bed, age)
  }

  prove every at, bed in Bed.all {
    closed.has(bed)
      or audit.caught_grams(ledger[at]) == quota.grams_at(sea, fleet, bed, seasons.get(bed))
  } by {
    prove every age in 0..age_count {
      closed.has(bed)
        or ledger[at][age].caught == quota.count_at(sea, fleet, bed, age, seasons.get(bed))
    } by {
      quota.catch_is_as_foreseen(
        sea,
        closed,
        fleet,
        fished,
        outcome.takes[at][age].by_boat,
        bed,
        age,
        seasons.get(bed),
      )
    }
  }

  prove every at, bed in Bed.all { not closed.has(bed) or audit.caught_grams(ledger[at]) == 0 }

  report = Report {
    ..report_on(ledger, larvae.weather(sea.seed, year).wind, closed, fleet),
    measures: in_force,
    season_tows: seasons,
    verdicts,
  }

  Books { stock: stock.closing_stock(ledger), ledger, entries, report }
}

fn report_on(ledger: Ledger, wind: Wind, closed: Set<Bed>, fleet: [Orders]) -> Report {
  claim audit.reports_truly(result, ledger, closed, fleet) and result.wind == wind

  grams = ledger.map(lines => stock.meat_grams(lines.map(line => line.caught)))
  prove every at, lines in ledger { grams[at] == audit.caught_grams(lines) }
  prove grams.sum() == ledger.sum(lines => audit.caught_grams(lines))
  Report {
    wind,
    closed_beds: closed.keys(),
    fleet_meat_kg: grams.sum() / 1_000,
    voters: fleet.size,
    votes: Bed.all.map(bed => Tally { bed, votes_to_close: ballot.votes_for(bed, fleet) }),
  }
}

// The step from the simulation's catch of one age group on one bed to the logbooks that have it.
proof fn fair_catch_passes(
  sea: Sea,
  closed: Set<Bed>,
  fleet: [Orders],
  entries: [Entry],
  by_boat: [Count],
  bed: Bed,
  age: Age,
) {
  require fleet.size <= max_skippers, entries.size == fleet.size
  require simulation.is_fair(by_boat, sea, closed, fleet, bed, age)
  require every boat, entry in entries {
    audit.landed(entry, bed, age) == if fleet[boat].tows_on(bed) > 0 { by_boat[boat] } else { 0 }
  }

  claim audit.total_landed(entries, bed, age) == by_boat.sum()
  claim if closed.has(bed) {
    by_boat.sum() == 0
  } else {
    audit.is_shared_by_effort(sea, fleet, entries, bed, age)
  }

  prove every boat, entry in entries { audit.landed(entry, bed, age) == by_boat[boat] }
}
