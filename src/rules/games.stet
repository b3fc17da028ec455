// The rules on a game's own row: who hosts it, how its years go by, and what's in force in each.
import server/saved_state { Tx }
import ../audit
import ../roster
import ../state { State }
import ./hidden { fleet_of }

const max_games_hosted = 1_000

pub fn host_is_the_maker(before: State, after: State, edit tx: Tx) {
  holds = after.games.all_new_values(before.games, game => game.host, host => host == tx.user_id)

  kept = tx.keeps_rule("a game's host is the member who made it", holds)
  proved require kept
}

pub fn game_keeps_host_and_terms(before: State, after: State, edit tx: Tx) {
  holds = after.games.all_changes(before.games, (_, was, now) => {
    made = was else return true
    now is some(game)
      and (game.host, game.terms, game.replay_of) == (made.host, made.terms, made.replay_of)
  })

  kept = tx.keeps_rule("a game keeps its host and its terms", holds)
  proved require kept
}

// A replay's ledgers would show the true stock of a game that's still being played.
pub fn replay_is_of_a_finished_game(before: State, after: State, edit tx: Tx) {
  holds = after.games.all_changes(before.games, (_, was, now) => {
    earlier = now?.replay_of else return true
    was is not none
      or (before.games.get(earlier)?.phase is some(:finished)
        and before.seats.has((earlier, tx.user_id)))
  })

  kept = tx.keeps_rule("a replay is of a finished game that its host was in", holds)
  proved require kept
}

pub fn game_moves_a_year_at_a_time(before: State, after: State, edit tx: Tx) {
  holds = after.games.all_changes(before.games, (id, was, now) => match (was?.phase, now?.phase) {
    (none, some(:gathering)) => true
    (some(:gathering), some(:fishing(1))) => after.seas.has(id)
    (some(:fishing(year)), some(:fishing(next))) if next == year + 1 =>
      after.ledgers.has((id, year))
    (some(:fishing(year)), some(:finished)) => after.ledgers.has((id, year))
    (old_phase, new_phase) => old_phase == new_phase
  })

  kept = tx.keeps_rule("a game moves on one recorded year at a time", holds)
  proved require kept
}

// A game that finished early would show its true stock while there were years left to fish.
pub fn game_finishes_with_last_year(before: State, after: State, edit tx: Tx) {
  holds = after.games.all_changes(before.games, (_, was, now) => {
    (old_game, game) = (was else return true, now else return true)
    :fishing(year) = old_game.phase else return true
    game.phase == old_game.phase or (game.phase is :finished) == (year >= game.terms.years)
  })

  kept = tx.keeps_rule("a game finishes with its last year", holds)
  proved require kept
}

// Whoever ends a year cuts off the players who aren't ready, and a skipper gains by that.
pub fn year_ends_early_only_with_notice(before: State, after: State, edit tx: Tx) {
  holds = after.games.all_changes(before.games, (id, was, now) => {
    game = was else return true
    :fishing(year) = game.phase else return true
    if now?.phase == game.phase { return true }

    has_had_notice = game.may_end_at is some(time) and time <= tx.now
    is_trusted = tx.user_id == game.host and after.seats.get((id, game.host))?.role != :skipper
    may_run_year(after, id, year, game.host, tx.user_id)
      and roster.players_not_ready(after, id, year)
        .all(player => player == tx.user_id or has_had_notice or is_trusted)
  })

  kept = tx.keeps_rule(
    "a year ends early only by or on its host, and after any notice that's owed",
    holds,
  )
  proved require kept
}

pub fn notice_is_full_and_stands(before: State, after: State, edit tx: Tx) {
  holds = after.games.all_changes(before.games, (id, was, now) => {
    game = now else return true
    old_game = was else return game.may_end_at is none
    if game.phase != old_game.phase { return game.may_end_at is none }

    game.may_end_at == old_game.may_end_at
      or (old_game.may_end_at is none
        and game.phase is :fishing(year)
        and may_run_year(after, id, year, game.host, tx.user_id)
        and game.may_end_at == tx.now + Duration.from_seconds(game.terms.notice_seconds))
  })

  kept =
    tx.keeps_rule("notice is given in full, by or to the host, and stands for just its year", holds)
  proved require kept
}

// Whether the member is the host, or a player in a year that's waiting for nobody but the host.
// The route has `Viewer.permit_ending`. Keep the two apart, so that one slip can't change both.
fn may_run_year(state: State, id: Str, year: Int, host: Str, member: Str) -> Bool {
  member == host
    or (state.seats.get((id, member))?.role is some(:skipper | :scientist)
      and roster.players_not_ready(state, id, year).all(player => player == host))
}

pub fn closed_beds_follow_the_vote(before: State, after: State, edit tx: Tx) {
  holds = after.games.all_changes(before.games, (id, was, now) => {
    game = now else return true
    old_game = was else return game.closed.is_empty()
    match (old_game.phase, game.phase) {
      (:fishing(year), :fishing(next)) if next != year =>
        audit.follows_vote(game.closed, fleet_of(after, id, year), game.measures)
      (:fishing(_), :finished) => game.closed.is_empty()
      else => game.closed == old_game.closed
    }
  })

  kept = tx.keeps_rule("only the vote at a year's end opens or closes a bed", holds)
  proved require kept
}

// A rule in year_end.stet ties the report's verdicts to the votes.
pub fn measures_follow_their_motions(before: State, after: State, edit tx: Tx) {
  holds = after.games.all_changes(before.games, (id, was, now) => {
    game = now else return true
    old_game = was else return game.measures.is_empty()
    match (old_game.phase, game.phase) {
      (:fishing(year), :fishing(next)) if next != year => {
        report = after.reports.get((id, year)) else return false
        moved = after.motions_in(id, year)
        audit.follows_motions(old_game.measures, game.measures, year, moved, report.verdicts)
      }
      (:fishing(_), :finished) => game.measures.is_empty()
      else => game.measures == old_game.measures
    }
  })

  kept = tx.keeps_rule("measures run just as their motions were adopted", holds)
  proved require kept
}

// No route tests this, so it has a message for the caller.
pub fn member_hosts_few_enough_games(after: State, edit tx: Tx) {
  holds = after.games.count_by(it => it.host, tx.user_id) <= max_games_hosted

  tx.guard_rule("a member hosts at most 1,000 games", holds, message: "You host too many games.")
}
