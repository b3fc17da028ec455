// The stored data. Every change to it has to pass the rules in rules/.
import error
import json { Json }
import server/private_rows { Private }
import server/saved_state { Tx }
import server/store
import ./bay { Bed, RingMm, Wind }
import ./dredging { Tows }
import ./logbook { Entry }
import ./measures { Edition, Measures, Motion, SeasonPercents, Seasons, Verdict }
import ./rules/games as game_rules
import ./rules/motions as motion_rules
import ./rules/orders as order_rules
import ./rules/seats as seat_rules
import ./rules/surveys as survey_rules
import ./rules/year_end as year_end_rules
import ./simulation { Orders, Sea }
import ./stock { Ledger }
import ./survey { Estimate, Stations, Survey }

pub type Name = Text
  where 1 <= it.char_count() <= 80 and not it.is_blank(), "must have 1 to 80 characters"

// Whoever has a code can join the game in that role.
pub data Codes is Json { skipper: Text, scientist: Text }

pub type Year = Int where 1 <= it <= 100
pub type NoticeSeconds = Int where 30 <= it <= 604_800

// What the host fixes for the whole game. The tow limit is for each boat in each year.
pub data Terms is Json {
  years: Year = 15,
  tow_limit: Tows = 150,
  smallest_ring_mm: RingMm = 60,
  notice_seconds: NoticeSeconds = 300,
}

// A measure can tighten the terms, but never loosen them.
pub fn Terms.have_room_for(self, motion: Motion) -> Bool {
  value = motion.value else return true
  match motion.subject {
    :closure(_) | :catch_limit(_) => true
    :smallest_ring => value >= @smallest_ring_mm
    :tow_limit => value <= @tow_limit
  }
}

pub type Phase = gathering | fishing(Year) | finished

pub data Game {
  title: Name,
  host: Text,
  codes: Codes,
  terms: Terms = Terms {},
  replay_of: Text? = none,  // a finished game, whose first stock and weather this one repeats
  phase: Phase = :gathering,
  closed: Set<Bed> = Set(),    // for the year that's being fished, by its vote or by a measure
  measures: Measures = Map(),  // for that year too
  may_end_at: Moment? = none,  // when the notice runs out, if that year has one
}

pub fn Game.years_begun(self) -> Int {
  match @phase {
    :gathering => 0
    :fishing(year) => year
    :finished => @terms.years
  }
}

// Notice is for one year only.
pub fn Game.move_to(edit self, phase: Phase) {
  @phase = phase
  @may_end_at = none
}

// A move names the year that it's for, so that a late one can't land in the next.
pub fn Game.check_is_open(self, year: Year) {
  if @phase != :fishing(year) {
    fail error.conflict("That year isn't being fished.", code: "wrong_year")
  }
}

pub fn Game.check_is_over(self) {
  if @phase is not :finished {
    fail error.conflict("That has to wait until the game is over.", code: "not_finished")
  }
}

// This and the next are the limits that apply this year, by the terms or by a measure.
pub fn Game.smallest_ring(self) -> Int {
  voted = @measures.get(:smallest_ring)?.value else return @terms.smallest_ring_mm
  max(voted, @terms.smallest_ring_mm)
}

pub fn Game.tow_limit(self) -> Int {
  voted = @measures.get(:tow_limit)?.value else return @terms.tow_limit
  min(voted, @terms.tow_limit)
}

pub data GameIndexes { host: store.Index<Text>, code: store.Index<Text> }

pub GameIndexes is store.Indexes<Text, Game> {
  fn add_keys(edit self, _id: Text, game: Game) {
    @host.add(game.host)
    @code.add_unique(game.codes.skipper)
    @code.add_unique(game.codes.scientist)
  }
}

// Only a host can be an observer, who runs the game without playing.
pub type Role = skipper | scientist | observer
pub Role is Json

// `ready_in` is the last year that the player said they were done with, unless a correction undid
// it.
pub data Seat { name: Text, role: Role, joined: Moment, ready_in: Year? = none }

pub data SeatIndexes { joined: store.Index<(Text, Moment)> }

pub SeatIndexes is store.Indexes<(Text, Text), Seat> {
  fn add_keys(edit self, key: (Text, Text), seat: Seat) { @joined.add((key.1, seat.joined)) }
}

pub data Tally is Json { bed: Bed, votes_to_close: Int }

// What the whole fleet learns about a year. It has only totals, and names nobody.
pub data Report {
  wind: Wind,
  closed_beds: List<Bed>,
  fleet_meat_kg: Int,
  voters: Int,
  votes: List<Tally>,
  measures: Measures = Map(),
  season_percents: SeasonPercents = Map(),
  verdicts: List<Verdict> = [],  // in the order of the year's motions
  season_tows: Seasons = Map(),
}

// The routes show these fields in other forms.
pub Report is Json {
  skip measures
  skip season_percents
  skip verdicts
  skip season_tows
}

// While every season was a percent, this field was called `seasons`. Older reports are stored under
// that name, and couldn't be read without it.
pub Report is store.Row { season_percents as "seasons" }

pub type Note = Text where it.char_count() <= 500, "must have at most 500 characters"

// A survey as the fleet sees it, once the scientist has shared it.
pub data Bulletin is Json {
  year: Int,
  bed: Bed,
  stations: Stations,
  estimate: Estimate,
  note: Note,
}

pub type State {
  pub games: store.Table<Text, Game, store.InMemory, GameIndexes> = store.Table(),

  // By game and member.
  pub seats: store.Table<(Text, Text), Seat, store.InMemory, SeatIndexes> = store.Table(),

  // By game, which is also the row's owner, so that no member can read it.
  pub seas: store.Table<Text, Private<Sea>> = store.Table(),

  // By game, skipper and year.
  pub orders: store.Table<(Text, Text, Int), Private<Orders>> = store.Table(),
  pub logbooks: store.Table<(Text, Text, Int), Private<Entry>> = store.Table(),

  // By game and year. A ledger is owned by its game, as the sea is.
  pub ledgers: store.Table<(Text, Int), Private<Ledger>> = store.Table(),
  pub reports: store.Table<(Text, Int), Report> = store.Table(),

  // By game, scientist and the survey's number, which starts at 1.
  pub surveys: store.Table<(Text, Text, Int), Private<Survey>> = store.Table(),

  // By game and the survey's number.
  pub bulletins: store.Table<(Text, Int), Bulletin> = store.Table(),

  // By game, year and the motion's number, which starts at 1 each year.
  pub motions: store.Table<(Text, Int, Int), Motion> = store.Table(),

  // What each correction replaced. By the motion's key, and the edition that the correction began.
  pub old_forms: store.Table<(Text, Int, Int, Edition), Motion> = store.Table(),
}

pub State is store.Tables

// A motion's number is one more than its place in this list.
pub fn State.motions_in(self, game_id: Str, year: Int) -> List<Motion> {
  @motions.all().under((game_id, year)).values()
}

pub fn State.open_year(self, game_id: Str) -> Int? {
  if @games.get(game_id)?.phase is some(:fishing(year)) { year } else { none }
}

pub const database = saved_state.Database<State>.new()

pub State is saved_state.Stored {
  keeps_members = true

  // Every rule is tested on every change, and the first that's broken is the one that's logged.
  // Those with a `proved require` are also proved, for each route.
  fn rules(before: State, after: State, edit tx: Tx) {
    // A new table won't compile until it's listed here, as a reminder to give it rules.
    State {
      games: _,
      seats: _,
      seas: _,
      orders: _,
      logbooks: _,
      ledgers: _,
      reports: _,
      surveys: _,
      bulletins: _,
      motions: _,
      old_forms: _,
    } = after

    seat_rules.member_takes_own_seat(before, after, edit tx)
    seat_rules.only_corrections_touch_other_seats(before, after, edit tx)
    seat_rules.nobody_joins_late(before, after, edit tx)

    motion_rules.motion_keeps_number_and_mover(before, after, edit tx)
    motion_rules.player_moves_within_terms(before, after, edit tx)
    motion_rules.correction_keeps_old_form(before, after, edit tx)
    motion_rules.correction_leaves_time_to_vote(before, after, edit tx)

    order_rules.skipper_changes_own_orders(before, after, edit tx)
    order_rules.orders_keep_to_limits(before, after, edit tx)
    order_rules.votes_are_for_motions_made(before, after, edit tx)
    order_rules.votes_are_for_current_forms(before, after, edit tx)

    year_end_rules.records_never_change(before, after, edit tx)
    year_end_rules.stock_changes_with_a_ledger(before, after, edit tx)
    year_end_rules.bay_keeps_seed_and_size(before, after, edit tx)
    year_end_rules.ledger_matches_stock_and_logbooks(before, after, edit tx)
    year_end_rules.logbook_comes_with_its_ledger(before, after, edit tx)
    year_end_rules.report_matches_its_ledger(before, after, edit tx)
    year_end_rules.logbook_has_its_own_share(before, after, edit tx)
    year_end_rules.no_bed_exceeds_its_catch_limit(before, after, edit tx)

    survey_rules.scientist_pays_the_price(before, after, edit tx)
    survey_rules.surveys_are_within_the_grant(before, after, edit tx)
    survey_rules.only_its_buyer_shares_a_survey(before, after, edit tx)
    survey_rules.shared_survey_shows_what_was_found(before, after, edit tx)

    game_rules.host_is_the_maker(before, after, edit tx)
    game_rules.game_keeps_host_and_terms(before, after, edit tx)
    game_rules.replay_is_of_a_finished_game(before, after, edit tx)
    game_rules.game_moves_a_year_at_a_time(before, after, edit tx)
    game_rules.game_finishes_with_last_year(before, after, edit tx)
    game_rules.year_ends_early_only_with_notice(before, after, edit tx)
    game_rules.notice_is_full_and_stands(before, after, edit tx)
    game_rules.closed_beds_follow_the_vote(before, after, edit tx)
    game_rules.measures_follow_their_motions(before, after, edit tx)
    game_rules.member_hosts_few_enough_games(after, edit tx)

    // A function hands on its callees' `proved require` lines only if it has one too. So this is
    // what makes each route prove the rules above.
    proved require true
  }
}
