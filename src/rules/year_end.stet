// The rules on the stock, and on what's written down as a year ends. Some helpers are `pub` too, so
// that the claims of `referee.end_year` can name them.
import server/saved_state { Tx }
import ../audit
import ../editions
import ../larvae
import ../quota
import ../roster
import ../state { State }
import ./hidden { entries_of, fleet_of, opened }

pub fn records_never_change(before: State, after: State, edit tx: Tx) {
  holds = after.logbooks.all_old_rows(before.logbooks, _ => false)
    and after.ledgers.all_old_rows(before.ledgers, _ => false)
    and after.reports.all_old_rows(before.reports, _ => false)
    and after.surveys.all_old_rows(before.surveys, _ => false)

  kept = tx.keeps_rule("a year's records never change", holds)
  proved require kept
}

pub fn stock_changes_with_a_ledger(before: State, after: State, edit tx: Tx) {
  holds = after.seas.all_changes(before.seas, (id, was, now) => {
    was is none
      or (now is not none and before.open_year(id) is some(year) and after.ledgers.has((id, year)))
  })

  kept = tx.keeps_rule("the stock changes only with a new ledger", holds)
  proved require kept
}

pub fn bay_keeps_seed_and_size(before: State, after: State, edit tx: Tx) {
  holds = after.seas.all_changes(before.seas, (id, was, _) => {
    if was is none { has_first_sea(after, id) } else { keeps_its_bay(before, after, id) }
  })

  kept = tx.keeps_rule("a bay is stocked from its seed for its fleet, and keeps both", holds)
  proved require kept
}

// Whether the game has the sea that it should begin with.
fn has_first_sea(state: State, id: Str) -> Bool {
  game = state.games.get(id) else return false
  sea = opened(state.seas.get(id), id) else return false
  if game.replay_of is some(earlier)
      and opened(state.seas.get(earlier), earlier)?.seed != sea.seed {
    return false
  }

  game.phase == :fishing(1)
    and sea.fleet_size == roster.members_with(state, id, :skipper).size
    and sea.stock == larvae.first_stock(sea.seed, sea.fleet_size)
}

pub fn keeps_its_bay(before: State, after: State, id: Str) -> Bool {
  old_sea = opened(before.seas.get(id), id) else return false
  new_sea = opened(after.seas.get(id), id) else return false
  new_sea.seed == old_sea.seed and new_sea.fleet_size == old_sea.fleet_size
}

pub fn ledger_matches_stock_and_logbooks(before: State, after: State, edit tx: Tx) {
  holds = after.ledgers.all_changes(before.ledgers, ((id, year), _, _) => {
    before.open_year(id) == year
      and after.open_year(id) != year
      and books_balance(before, after, id, year)
  })

  kept = tx.keeps_rule("a ledger matches the stock and the logbooks", holds)
  proved require kept
}

pub fn books_balance(before: State, after: State, id: Str, year: Int) -> Bool {
  game = before.games.get(id) else return false
  ledger = opened(after.ledgers.get((id, year)), id) else return false
  old_sea = opened(before.seas.get(id), id) else return false
  new_sea = opened(after.seas.get(id), id) else return false
  entries = entries_of(after, id, year)
  audit.explains(ledger, old_sea.stock, new_sea.stock)
    and audit.matches_landings(ledger, entries, game.closed)
}

pub fn logbook_comes_with_its_ledger(before: State, after: State, edit tx: Tx) {
  holds = after.logbooks.all_changes(before.logbooks, ((id, member, year), _, now) => {
    now?.owner == member
      and after.seats.get((id, member))?.role == :skipper
      and after.orders.has((id, member, year))
      and before.open_year(id) == year
      and after.ledgers.has((id, year))
  })

  kept = tx.keeps_rule("a logbook is written only with its year's ledger", holds)
  proved require kept
}

pub fn report_matches_its_ledger(before: State, after: State, edit tx: Tx) {
  holds = after.ledgers.all_changes(before.ledgers, ((id, year), _, _) => {
    report_is_true(before, after, id, year) and verdicts_are_true(before, after, id, year)
  })
    and after.reports.all_changes(before.reports, (key, _, _) => {
      after.ledgers.has(key) and not before.ledgers.has(key)
    })

  kept = tx.keeps_rule("a year's report comes with its ledger, and matches it", holds)
  proved require kept
}

pub fn report_is_true(before: State, after: State, id: Str, year: Int) -> Bool {
  game = before.games.get(id) else return false
  sea = opened(before.seas.get(id), id) else return false
  ledger = opened(after.ledgers.get((id, year)), id) else return false
  report = after.reports.get((id, year)) else return false
  report.wind == larvae.weather(sea.seed, year).wind
    and report.measures == game.measures
    and audit.reports_truly(report, ledger, game.closed, fleet_of(after, id, year))
}

// The bay was sized for all the skippers, and none has joined or left since.
pub fn verdicts_are_true(before: State, after: State, id: Str, year: Int) -> Bool {
  sea = opened(before.seas.get(id), id) else return false
  report = after.reports.get((id, year)) else return false
  votes = fleet_of(after, id, year).map(orders => editions.counted_votes(after, id, year, orders))
  audit.judges_motions(report.verdicts, after.motions_in(id, year), votes, sea.fleet_size)
}

pub fn logbook_has_its_own_share(before: State, after: State, edit tx: Tx) {
  holds = after.ledgers.all_changes(before.ledgers, ((id, year), _, _) => {
    shares_are_due(before, after, id, year)
  })

  kept = tx.keeps_rule("each logbook has its own skipper's share", holds)
  proved require kept
}

pub fn shares_are_due(before: State, after: State, id: Str, year: Int) -> Bool {
  game = before.games.get(id) else return false
  sea = opened(before.seas.get(id), id) else return false
  report = after.reports.get((id, year)) else return false
  fished = quota.as_fished(fleet_of(after, id, year), report.season_tows)
  audit.gives_each_their_share(sea, game.closed, fished, entries_of(after, id, year))
}

pub fn no_bed_exceeds_its_catch_limit(before: State, after: State, edit tx: Tx) {
  holds = after.ledgers.all_changes(before.ledgers, ((id, year), _, _) => {
    catch_is_within_limits(before, after, id, year)
  })

  kept = tx.keeps_rule("no bed yields more than its catch limit", holds)
  proved require kept
}

pub fn catch_is_within_limits(before: State, after: State, id: Str, year: Int) -> Bool {
  game = before.games.get(id) else return false
  ledger = opened(after.ledgers.get((id, year)), id) else return false
  report = after.reports.get((id, year)) else return false
  audit.keeps_catch_limits(ledger, game.measures, report.season_tows)
}
