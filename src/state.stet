// The stored data, and the rules that every change to it has to pass.
import error
import json { Json }
import server/private_rows { Private }
import server/saved_state { Tx }
import server/store
import ./audit
import ./bay { Bed, RingMm, Wind }
import ./dredging { Tows }
import ./editions
import ./larvae
import ./logbook { Entry }
import ./measures { Edition, Measures, Motion, SeasonPercents, Seasons, Verdict }
import ./quota
import ./roster
import ./rules/hidden { fleet_of, opened }
import ./rules/motions as motion_rules
import ./rules/orders as order_rules
import ./rules/seats as seat_rules
import ./rules/year_end
import ./simulation { Orders, Sea }
import ./stock { Ledger }
import ./survey { Estimate, Stations, Survey }

pub type Name = Text
  where 1 <= it.char_count() <= 80 and not it.is_blank(), "must have 1 to 80 characters"

// Whoever has a code can join the game in that role.
pub data Codes is Json { skipper: Text, scientist: Text }

pub type Year = Int where 1 <= it <= 100
pub type NoticeSeconds = Int where 30 <= it <= 604_800

// What the host fixes for the whole game. The tow limit is for each boat in each year.
pub data Terms is Json {
  years: Year = 15,
  tow_limit: Tows = 150,
  smallest_ring_mm: RingMm = 60,
  notice_seconds: NoticeSeconds = 300,
}

// A measure can tighten the terms, but never loosen them.
pub fn Terms.have_room_for(self, motion: Motion) -> Bool {
  value = motion.value else return true
  match motion.subject {
    :closure(_) | :catch_limit(_) => true
    :smallest_ring => value >= @smallest_ring_mm
    :tow_limit => value <= @tow_limit
  }
}

pub type Phase = gathering | fishing(Year) | finished

pub data Game {
  title: Name,
  host: Text,
  codes: Codes,
  terms: Terms = Terms {},
  replay_of: Text? = none,  // a finished game, whose first stock and weather this one repeats
  phase: Phase = :gathering,
  closed: Set<Bed> = Set(),    // for the year that's being fished, by its vote or by a measure
  measures: Measures = Map(),  // for that year too
  may_end_at: Moment? = none,  // when the notice runs out, if that year has one
}

pub fn Game.years_begun(self) -> Int {
  match @phase {
    :gathering => 0
    :fishing(year) => year
    :finished => @terms.years
  }
}

// Notice is for one year only.
pub fn Game.move_to(edit self, phase: Phase) {
  @phase = phase
  @may_end_at = none
}

// A move names the year that it's for, so that a late one can't land in the next.
pub fn Game.check_is_open(self, year: Year) {
  if @phase != :fishing(year) {
    fail error.conflict("That year isn't being fished.", code: "wrong_year")
  }
}

pub fn Game.check_is_over(self) {
  if @phase is not :finished {
    fail error.conflict("That has to wait until the game is over.", code: "not_finished")
  }
}

// This and the next are the limits that apply this year, by the terms or by a measure.
pub fn Game.smallest_ring(self) -> Int {
  voted = @measures.get(:smallest_ring)?.value else return @terms.smallest_ring_mm
  max(voted, @terms.smallest_ring_mm)
}

pub fn Game.tow_limit(self) -> Int {
  voted = @measures.get(:tow_limit)?.value else return @terms.tow_limit
  min(voted, @terms.tow_limit)
}

pub data GameIndexes { host: store.Index<Text>, code: store.Index<Text> }

pub GameIndexes is store.Indexes<Text, Game> {
  fn add_keys(edit self, _id: Text, game: Game) {
    @host.add(game.host)
    @code.add_unique(game.codes.skipper)
    @code.add_unique(game.codes.scientist)
  }
}

// Only a host can be an observer, who runs the game without playing.
pub type Role = skipper | scientist | observer
pub Role is Json

// `ready_in` is the last year that the player said they were done with, unless a correction undid
// it.
pub data Seat { name: Text, role: Role, joined: Moment, ready_in: Year? = none }

pub data SeatIndexes { joined: store.Index<(Text, Moment)> }

pub SeatIndexes is store.Indexes<(Text, Text), Seat> {
  fn add_keys(edit self, key: (Text, Text), seat: Seat) { @joined.add((key.1, seat.joined)) }
}

pub data Tally is Json { bed: Bed, votes_to_close: Int }

// What the whole fleet learns about a year. It has only totals, and names nobody.
pub data Report {
  wind: Wind,
  closed_beds: List<Bed>,
  fleet_meat_kg: Int,
  voters: Int,
  votes: List<Tally>,
  measures: Measures = Map(),
  season_percents: SeasonPercents = Map(),
  verdicts: List<Verdict> = [],  // in the order of the year's motions
  season_tows: Seasons = Map(),
}

// The routes show these fields in other forms.
pub Report is Json {
  skip measures
  skip season_percents
  skip verdicts
  skip season_tows
}

// While every season was a percent, this field was called `seasons`. Older reports are stored under
// that name, and couldn't be read without it.
pub Report is store.Row { season_percents as "seasons" }

pub type Note = Text where it.char_count() <= 500, "must have at most 500 characters"

// A survey as the fleet sees it, once the scientist has shared it.
pub data Bulletin is Json {
  year: Int,
  bed: Bed,
  stations: Stations,
  estimate: Estimate,
  note: Note,
}

pub type State {
  pub games: store.Table<Text, Game, store.InMemory, GameIndexes> = store.Table(),

  // By game and member.
  pub seats: store.Table<(Text, Text), Seat, store.InMemory, SeatIndexes> = store.Table(),

  // By game, which is also the row's owner, so that no member can read it.
  pub seas: store.Table<Text, Private<Sea>> = store.Table(),

  // By game, skipper and year.
  pub orders: store.Table<(Text, Text, Int), Private<Orders>> = store.Table(),
  pub logbooks: store.Table<(Text, Text, Int), Private<Entry>> = store.Table(),

  // By game and year. A ledger is owned by its game, as the sea is.
  pub ledgers: store.Table<(Text, Int), Private<Ledger>> = store.Table(),
  pub reports: store.Table<(Text, Int), Report> = store.Table(),

  // By game, scientist and the survey's number, which starts at 1.
  pub surveys: store.Table<(Text, Text, Int), Private<Survey>> = store.Table(),

  // By game and the survey's number.
  pub bulletins: store.Table<(Text, Int), Bulletin> = store.Table(),

  // By game, year and the motion's number, which starts at 1 each year.
  pub motions: store.Table<(Text, Int, Int), Motion> = store.Table(),

  // What each correction replaced. By the motion's key, and the edition that the correction began.
  pub old_forms: store.Table<(Text, Int, Int, Edition), Motion> = store.Table(),
}

pub State is store.Tables

// A motion's number is one more than its place in this list.
pub fn State.motions_in(self, game_id: Str, year: Int) -> List<Motion> {
  @motions.all().under((game_id, year)).values()
}

pub fn State.open_year(self, game_id: Str) -> Int? {
  if @games.get(game_id)?.phase is some(:fishing(year)) { year } else { none }
}

fn is_within_grant(state: State, id: Str, member: Str) -> Bool {
  year = state.open_year(id) else return false
  var spent = 0
  for row in state.surveys.all().under((id, member)) {
    stored = row.value()
    spent += (stored.read(private_rows.read_as(member)) else return false).cost
  }

  state.seats.get((id, member))?.role == :scientist and spent <= year * survey.yearly_grant
}

// Whether the member is the host, or a player in a year that's waiting for nobody but the host.
fn may_run_year(state: State, id: Str, year: Int, host: Str, member: Str) -> Bool {
  member == host
    or (state.seats.get((id, member))?.role is some(:skipper | :scientist)
      and roster.players_not_ready(state, id, year).all(player => player == host))
}

pub const database = saved_state.Database<State>.new()

const max_games_hosted = 1_000

pub State is saved_state.Stored {
  keeps_members = true

  // Every rule is tested on every change. Those with a `proved require` are also proved, for each
  // route.
  fn rules(before: State, after: State, edit tx: Tx) {
    // A new table won't compile until it's listed here.
    State {
      games,
      seats,
      seas,
      orders: _,
      logbooks: _,
      ledgers,
      reports,
      surveys,
      bulletins,
      motions: _,
      old_forms: _,
    } = after

    seat_rules.check(before, after, edit tx)
    motion_rules.check(before, after, edit tx)
    order_rules.check(before, after, edit tx)
    year_end.check(before, after, edit tx)

    own_games = games.all_new_values(before.games, game => game.host, host => host == tx.user_id)
    kept_own_games = tx.keeps_rule("a game's host is the member who made it", own_games)
    proved require kept_own_games

    terms_stand = games.all_changes(before.games, (_, was, now) => {
      made = was else return true
      now is some(game)
        and (game.host, game.terms, game.replay_of) == (made.host, made.terms, made.replay_of)
    })

    kept_terms_stand = tx.keeps_rule("a game keeps its host and its terms", terms_stand)
    proved require kept_terms_stand

    // A replay's ledgers would show the true stock of a game that's still being played.
    replays_the_past = games.all_changes(before.games, (_, was, now) => {
      earlier = now?.replay_of else return true
      was is not none
        or (before.games.get(earlier)?.phase is some(:finished)
          and before.seats.has((earlier, tx.user_id)))
    })

    kept_replays_the_past =
      tx.keeps_rule("a replay is of a finished game that its host was in", replays_the_past)
    proved require kept_replays_the_past

    in_order = games.all_changes(before.games, (id, was, now) => match (was?.phase, now?.phase) {
      (none, some(:gathering)) => true
      (some(:gathering), some(:fishing(1))) => seas.has(id)
      (some(:fishing(year)), some(:fishing(next))) if next == year + 1 => ledgers.has((id, year))
      (some(:fishing(year)), some(:finished)) => ledgers.has((id, year))
      (old_phase, new_phase) => old_phase == new_phase
    })

    kept_in_order = tx.keeps_rule("a game moves on one recorded year at a time", in_order)
    proved require kept_in_order

    // A game that finished early would show its true stock while there were years left to fish.
    runs_its_term = games.all_changes(before.games, (_, was, now) => {
      (old_game, game) = (was else return true, now else return true)
      :fishing(year) = old_game.phase else return true
      game.phase == old_game.phase or (game.phase is :finished) == (year >= game.terms.years)
    })

    kept_runs_its_term = tx.keeps_rule("a game finishes with its last year", runs_its_term)
    proved require kept_runs_its_term

    // Whoever ends a year cuts off the players who aren't ready, and a skipper gains by that.
    cuts_nobody_off = games.all_changes(before.games, (id, was, now) => {
      game = was else return true
      :fishing(year) = game.phase else return true
      if now?.phase == game.phase { return true }

      has_had_notice = game.may_end_at is some(time) and time <= tx.now
      is_trusted = tx.user_id == game.host and seats.get((id, game.host))?.role != :skipper
      may_run_year(after, id, year, game.host, tx.user_id)
        and roster.players_not_ready(after, id, year)
          .all(player => player == tx.user_id or has_had_notice or is_trusted)
    })

    kept_cuts_nobody_off = tx.keeps_rule(
      "a year ends early only by or on its host, and after any notice that's owed",
      cuts_nobody_off,
    )
    proved require kept_cuts_nobody_off

    notice_stands = games.all_changes(before.games, (id, was, now) => {
      game = now else return true
      old_game = was else return game.may_end_at is none
      if game.phase != old_game.phase { return game.may_end_at is none }

      game.may_end_at == old_game.may_end_at
        or (old_game.may_end_at is none
          and game.phase is :fishing(year)
          and may_run_year(after, id, year, game.host, tx.user_id)
          and game.may_end_at == tx.now + Duration.from_seconds(game.terms.notice_seconds))
    })

    kept_notice_stands = tx.keeps_rule(
      "notice is given in full, by or to the host, and stands for just its year",
      notice_stands,
    )
    proved require kept_notice_stands

    by_vote = games.all_changes(before.games, (id, was, now) => {
      game = now else return true
      old_game = was else return game.closed.is_empty()
      match (old_game.phase, game.phase) {
        (:fishing(year), :fishing(next)) if next != year =>
          audit.follows_vote(game.closed, fleet_of(after, id, year), game.measures)
        (:fishing(_), :finished) => game.closed.is_empty()
        else => game.closed == old_game.closed
      }
    })

    kept_by_vote = tx.keeps_rule("only the vote at a year's end opens or closes a bed", by_vote)
    proved require kept_by_vote

    // An earlier rule ties the report's verdicts to the votes.
    by_motion = games.all_changes(before.games, (id, was, now) => {
      game = now else return true
      old_game = was else return game.measures.is_empty()
      match (old_game.phase, game.phase) {
        (:fishing(year), :fishing(next)) if next != year => {
          report = reports.get((id, year)) else return false
          moved = after.motions_in(id, year)
          audit.follows_motions(old_game.measures, game.measures, year, moved, report.verdicts)
        }
        (:fishing(_), :finished) => game.measures.is_empty()
        else => game.measures == old_game.measures
      }
    })

    kept_by_motion = tx.keeps_rule("measures run just as their motions were adopted", by_motion)
    proved require kept_by_motion

    is_priced = surveys.all_changes(before.surveys, ((id, member, _), _, now) => {
      bought = opened(now, member) else return false
      member == tx.user_id
        and seats.get((id, member))?.role == :scientist
        and before.open_year(id) == bought.year
        and bought.cost == survey.cost(bought.bed, bought.stations)
    })

    kept_is_priced =
      tx.keeps_rule("the scientist buys a survey in the open year, at its price", is_priced)
    proved require kept_is_priced

    is_funded = surveys.all_changes(
      before.surveys,
      ((id, member, _), _, _) => is_within_grant(after, id, member),
    )
    tx.guard_rule("only the scientist buys surveys, and within the grant", is_funded)

    by_buyer = bulletins.all_changes(
      before.bulletins,
      ((id, number), _, _) => surveys.has((id, tx.user_id, number)),
    )
    kept_by_buyer = tx.keeps_rule("only its buyer shares a survey", by_buyer)
    proved require kept_by_buyer

    is_faithful = bulletins.all_changes(before.bulletins, ((id, number), was, now) => {
      shown = now else return false
      if was is some(earlier) { return shown == Bulletin { ..earlier, note: shown.note } }
      bought = opened(surveys.get((id, tx.user_id, number)), tx.user_id) else return false
      (shown.year, shown.bed, shown.stations) == (bought.year, bought.bed, bought.stations)
        and shown.estimate == bought.estimate
    })

    kept_is_faithful =
      tx.keeps_rule("a shared survey shows what was found, and only its note changes", is_faithful)
    proved require kept_is_faithful

    within_quota = games.count_by(it => it.host, tx.user_id) <= max_games_hosted
    tx.guard_rule(
      "a member hosts at most 1,000 games",
      within_quota,
      message: "You host too many games.",
    )
  }
}
