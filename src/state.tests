// These tests break each rule in `State.rules` on purpose. The routes never do, so nothing else
// would notice if a rule were weakened or removed.

import ./referee
import ./rules/hidden { opened }

// Returns the name or the message of the rule that refuses this edit, or none if it's allowed.
fn refusal(before: State, user_id: Str, make_edit: fn(edit State)) -> Text? {
  var after = copy before, tx = saved_state.fake_tx(user_id, Moment.epoch())
  make_edit(edit after)
  saved_state.run_rules(before, after, edit tx)
  tx.broken_rule.map(broken => "{broken.text()}")
}

fn add_game(edit state: State, id: Str) {
  codes = Codes { skipper: "{id} skipper", scientist: "{id} scientist" }
  state.games.put(id, Game { title: "Bay", host: "ann", codes })
}

fn seat(edit state: State, member: Str, role: Role) {
  state.seats.put(("g", member), Seat { name: member, role, joined: Moment.epoch() })
}

// Ann hosts the game "g". She and Bo are its skippers, and Sue is its scientist.
fn gathered() -> State {
  var state = State {}
  add_game(edit state, "g")
  for skipper in ["ann", "bo"] { seat(edit state, skipper, :skipper) }
  seat(edit state, "sue", :scientist)
  state
}

test "a game's host is the member who made it" {
  expect refusal(State {}, "ann", state => add_game(edit state, "g")) is none
  expect refusal(State {}, "bo", state => add_game(edit state, "g"))
    == "a game's host is the member who made it"
}

fn amend(edit state: State, change: fn(edit Game)) {
  _ = state.games.update("g", game => change(edit game))
}

test "a game keeps its host and its terms" {
  rule = "a game keeps its host and its terms"
  expect refusal(gathered(), "bo", state => amend(edit state, game => { game.host = "bo" })) == rule
  expect refusal(gathered(), "ann", state => state.games.remove("g")) == rule
  expect refusal(started(), "ann", state => amend(edit state, game => match each(0..5) {
    0 => game.terms.years = 1
    1 => game.terms.tow_limit = 1_000
    2 => game.terms.smallest_ring_mm = 120
    3 => game.terms.notice_seconds = 30
    else => game.replay_of = "another"
  })) == rule
}

test "a replay is of a finished game that its host was in" {
  (phase, host) = (each(Phase.gathering, Phase.fishing(1), Phase.finished), each("bo", "cy"))
  var before = started()
  amend(edit before, game => { game.phase = phase })
  codes = Codes { skipper: "one", scientist: "another" }
  replay = Game { title: "Again", host, codes, replay_of: "g" }
  is_allowed = phase is :finished and host == "bo"
  expect refusal(before, host, state => state.games.put("replay", replay))
    == if is_allowed { none } else { "a replay is of a finished game that its host was in" }
}

test "a member hosts at most 1,000 games" {
  var full = State {}
  for i in 0..999 { add_game(edit full, "{i}") }
  expect refusal(full, "ann", state => add_game(edit state, "last")) is none
  add_game(edit full, "last")
  expect refusal(full, "ann", state => add_game(edit state, "extra")) == "You host too many games."
}

test "a member takes their own seat, and keeps its role" {
  rule = "a member takes their own seat, and keeps its role"
  expect refusal(gathered(), "cy", state => seat(edit state, "cy", :skipper)) is none
  expect refusal(gathered(), "ann", state => seat(edit state, "cy", :skipper)) == rule
  expect refusal(gathered(), "bo", state => seat(edit state, "bo", :scientist)) == rule
  expect refusal(gathered(), "bo", state => state.seats.remove(("g", "bo"))) == rule
}

fn start_with(edit state: State, sea: Sea) {
  state.seas.put("g", Private("g", sea))
  amend(edit state, game => { game.phase = :fishing(1) })
}

fn set_ready_in(edit state: State, member: Str, year: Year?) {
  _ = state.seats.update(("g", member), seat => { seat.ready_in = year })
}

// Bo and Sue are ready, so Ann may end the first year.
fn started() -> State {
  var state = gathered()
  start_with(edit state, Sea(1, 2))
  for player in ["bo", "sue"] { set_ready_in(edit state, player, 1) }
  state
}

test "nobody joins after the start" {
  expect refusal(started(), "cy", state => seat(edit state, "cy", each(Role.all)))
    == "nobody joins after the start"
}

fn give_orders(edit state: State, skipper: Str, year: Int, close: [Bed] = []) {
  orders = Orders { ring: 90, tows: Map.of_pairs([(Bed.the_eddy, 30)]), close: Set.of(close) }
  state.orders.put(("g", skipper, year), Private(skipper, orders))
}

test "only a skipper changes their orders, and only for the open year" {
  rule = "only a skipper changes their orders, and only for the open year"
  expect refusal(started(), "bo", state => give_orders(edit state, "bo", 1)) is none
  expect refusal(started(), "ann", state => give_orders(edit state, "bo", 1)) == rule
  expect refusal(started(), "bo", state => give_orders(edit state, "bo", 2)) == rule
  expect refusal(started(), "sue", state => give_orders(edit state, "sue", 1)) == rule
}

fn limit_of(value: measures.Value, last_year: Int = 5) -> measures.Measure {
  measures.Measure { value, last_year }
}

// Bo orders 30 tows on the Eddy, with rings of 90 mm, in a game that's been set up this way.
fn refusal_of_orders(set_up: fn(edit Game)) -> Text? {
  var before = started()
  amend(edit before, set_up)
  refusal(before, "bo", state => give_orders(edit state, "bo", 1))
}

test "orders keep to the terms and measures, and off closed beds" {
  expect refusal_of_orders(game => {
    game.terms = Terms { tow_limit: 30, smallest_ring_mm: 90 }
    game.closed.add(:south_gut)
    game.measures[:tow_limit] = limit_of(30)
    game.measures[:smallest_ring] = limit_of(90)
  }) is none

  rule = "orders keep to the terms and measures, and off closed beds"
  expect refusal_of_orders(game => { game.terms.tow_limit = 29 }) == rule
  expect refusal_of_orders(game => { game.terms.smallest_ring_mm = 91 }) == rule
  expect refusal_of_orders(game => game.closed.add(:the_eddy)) == rule
  expect refusal_of_orders(game => { game.measures[:tow_limit] = limit_of(29) }) == rule
  expect refusal_of_orders(game => { game.measures[:smallest_ring] = limit_of(91) }) == rule
}

fn put_motion(edit state: State, number: Int, motion: Motion, year: Int = 1) {
  state.motions.put(("g", year, number), motion)
}

fn tow_motion(mover: Str, tows: Tows = 50) -> Motion {
  Motion { mover, subject: :tow_limit, value: tows, years: 2 }
}

// Bo has moved a limit of 50 tows.
fn moved() -> State {
  var state = started()
  put_motion(edit state, 1, tow_motion("bo"))
  state
}

fn correct(edit state: State, motion: Motion) {
  editions.correct_motion(edit state, "g", 1, 1, motion)
}

test "a motion takes the next number, and keeps it and its mover" {
  rule = "a motion takes the next number, and keeps it and its mover"
  number = each(0, 2, 3)
  expect refusal(moved(), "bo", state => put_motion(edit state, number, tow_motion("bo", 10)))
    == if number == 2 { none } else { rule }
  expect refusal(moved(), "bo", state => state.motions.remove(("g", 1, 1))) == rule
  expect refusal(moved(), each("bo", "sue"), state => correct(edit state, tow_motion("sue")))
    == rule
}

test "a player moves in the open year, and within the terms" {
  rule = "a player moves in the open year, and within the terms"
  var before = started()
  seat(edit before, "ann", :observer)
  mover = each("bo", "sue", "ann", "cy")
  expect refusal(before, mover, state => put_motion(edit state, 1, tow_motion(mover, 150)))
    == if mover is "bo" | "sue" { none } else { rule }
  expect refusal(before, "bo", state => put_motion(edit state, 1, tow_motion("sue"))) == rule
  expect refusal(before, "bo", state => put_motion(edit state, 1, tow_motion("bo"), year: 2))
    == rule
  expect refusal(before, "bo", state => put_motion(edit state, 1, tow_motion("bo", 151))) == rule
}

test "only its mover corrects a motion, in the open year and within the terms" {
  rule = "a player moves in the open year, and within the terms"
  good = tow_motion("bo", 150)
  expect refusal(moved(), "bo", state => correct(edit state, good)) is none
  expect refusal(moved(), each("ann", "sue"), state => correct(edit state, good)) == rule
  expect refusal(moved(), "bo", state => correct(edit state, tow_motion("bo", 151))) == rule

  var ended = moved()
  end_first_year(edit ended)
  expect refusal(ended, "bo", state => correct(edit state, good)) == rule
}

test "a correction keeps the form that it replaced" {
  var before = moved()
  correct(edit before, tow_motion("bo", 60))
  (was, now) = (tow_motion("bo", 60), tow_motion("bo", 70))
  expect refusal(before, "bo", state => correct(edit state, now)) is none

  rule = "a correction keeps the form that it replaced"
  expect refusal(before, "bo", state => put_motion(edit state, 1, now)) == rule
  expect refusal(before, "bo", state => state.old_forms.put(("g", 1, 1, 2), was)) == rule
  expect refusal(before, "bo", state => {
    correct(edit state, now)
    match each(0..4) {
      0 => state.old_forms.remove(("g", 1, 1, 1))
      1 => state.old_forms.put(("g", 1, 1, 1), was)
      2 => state.old_forms.put(("g", 1, 1, 2), now)
      else => state.old_forms.put(("g", 1, 1, 3), was)
    }
  }) == rule
}

test "a correction leaves every skipper time to vote again" {
  var before = moved()
  amend(edit before, game => { game.terms.years = each(1, 2) })
  set_ready_in(edit before, "ann", 1)
  expect refusal(before, "bo", state => correct(edit state, tow_motion("bo", 60))) is none
  expect refusal(before, "bo", state => {
    correct(edit state, tow_motion("bo", 60))
    match each(0..3) {
      0 => set_ready_in(edit state, each("ann", "bo"), 1)
      1 => set_notice(edit state, from_now(300s))
      else => end_first_year(edit state)
    }
  }) == "a correction leaves every skipper time to vote again"
}

test "only a correction touches someone else's seat, and only to make a skipper not ready" {
  rule = "only a correction touches someone else's seat, and only to make a skipper not ready"
  expect refusal(moved(), "ann", state => set_ready_in(edit state, "bo", none)) == rule
  expect refusal(moved(), "bo", state => {
    correct(edit state, tow_motion("bo", 60))
    match each(0..3) {
      0 => set_ready_in(edit state, "sue", none)
      1 => set_ready_in(edit state, "ann", 2)
      else => _ = state.seats.update(("g", "ann"), seat => { seat.name = "bo" })
    }
  }) == rule

  expect refusal(moved(), "bo", state => {
    correct(edit state, tow_motion("bo", 60))
    seat(edit state, "ann", :observer)
  }) == "a member takes their own seat, and keeps its role"
}

fn give_votes(edit state: State, skipper: Str, numbers: [Int], edition: Int = 0) {
  orders = Orders { ring: 90, tows: Map(), close: Set(), vote_for: numbers, edition }
  state.orders.put(("g", skipper, 1), Private(skipper, orders))
}

test "orders vote only for motions that were made" {
  number = each(0..=2)
  expect refusal(moved(), "bo", state => give_votes(edit state, "bo", [1, number]))
    == if number == 1 { none } else { "orders vote only for motions that were made" }
}

test "orders vote for motions as they stand" {
  var before = moved()
  put_motion(edit before, 2, tow_motion("bo"))
  correct(edit before, tow_motion("bo", 60))
  (number, seen) = (each(1, 2), each(0..=2))
  expect refusal(before, "bo", state => give_votes(edit state, "bo", [number], seen))
    == if (number, seen) is (_, 1) | (2, 0) {
      none
    } else {
      "orders vote for motions as they stand"
    }
}

// Both skippers have their orders in for the first year.
fn at_sea() -> State {
  var state = started()
  for skipper in ["ann", "bo"] { give_orders(edit state, skipper, 1) }
  state
}

fn end_first_year(edit state: State) {
  referee.end_year(edit state, "g", 1) catch e { panic("{e}") }
}

test "a year's records never change" {
  expect refusal(at_sea(), "ann", state => end_first_year(edit state)) is none

  var ended = at_sea()
  end_first_year(edit ended)
  rule = "a year's records never change"
  expect refusal(ended, "bo", state => state.logbooks.remove(("g", "bo", 1))) == rule
  expect refusal(ended, "ann", state => state.ledgers.remove(("g", 1))) == rule
  expect refusal(ended, "ann", state => state.reports.remove(("g", 1))) == rule
}

test "a game moves on one recorded year at a time" {
  rule = "a game moves on one recorded year at a time"
  phase: Phase = each(:gathering, :fishing(2), :finished)
  expect refusal(at_sea(), "ann", state => _ =
      state.games.update("g", game => { game.phase = phase }))
    == rule
  expect refusal(gathered(), "ann", state => _ =
      state.games.update("g", game => { game.phase = :fishing(1) }))
    == rule
}

test "a game finishes with its last year" {
  var short = at_sea()
  amend(edit short, game => { game.terms.years = 1 })
  expect refusal(short, "ann", state => end_first_year(edit state)) is none

  (before, phase) = each((at_sea(), Phase.finished), (short, Phase.fishing(2)))
  expect refusal(before, "ann", state => {
    end_first_year(edit state)
    amend(edit state, game => { game.phase = phase })
  }) == "a game finishes with its last year"
}

const early_rule = "a year ends early only by or on its host, and after any notice that's owed"

// The time that's this long after the change that `refusal` makes.
fn from_now(time: Duration) -> Moment { Moment.epoch() + time }

fn set_notice(edit state: State, may_end_at: Moment?) {
  amend(edit state, game => { game.may_end_at = may_end_at })
}

test "a skipper ends a year on a player who isn't ready only after notice" {
  var before = at_sea()
  amend(edit before, game => { game.terms.years = each(1, 2) })
  set_ready_in(edit before, each("bo", "sue"), each(none, some(2)))
  expect refusal(before, "ann", state => end_first_year(edit state)) == early_rule

  left = each(1ms, 0s, -1ms)
  set_notice(edit before, from_now(left))
  expect refusal(before, "ann", state => end_first_year(edit state))
    == if left > 0s { early_rule } else { none }
}

test "a host with no boat needs no notice, and nobody else cuts off a player but the host" {
  var before = started()
  role = each(Role.all)
  seat(edit before, "ann", role)
  set_ready_in(edit before, "bo", none)
  expect refusal(before, "ann", state => end_first_year(edit state))
    == if role is :skipper { early_rule } else { none }

  set_notice(edit before, from_now(0s))
  expect refusal(before, each("bo", "sue"), state => end_first_year(edit state)) == early_rule

  for player in ["ann", "bo"] { set_ready_in(edit before, player, 1) }
  expect refusal(before, "bo", state => end_first_year(edit state)) is none
}

test "another player ends a year on the host only after notice" {
  var before = started()
  seat(edit before, "ann", each(Role.skipper, Role.scientist))
  ender = each("bo", "sue", "cy")
  expect refusal(before, ender, state => end_first_year(edit state)) == early_rule

  left = each(1ms, 0s)
  set_notice(edit before, from_now(left))
  expect refusal(before, ender, state => end_first_year(edit state))
    == if left > 0s or ender == "cy" { early_rule } else { none }
}

const notice_rule = "notice is given in full, by or to the host, and stands for just its year"

test "the host gives notice in full, and in an open year" {
  seconds = each(299, 300, 301)
  may_end_at = from_now(Duration.from_seconds(seconds))
  expect refusal(started(), "ann", state => set_notice(edit state, may_end_at))
    == if seconds == 300 { none } else { notice_rule }
  expect refusal(gathered(), "ann", state => set_notice(edit state, may_end_at)) == notice_rule
  expect refusal(State {}, "ann", state => {
    add_game(edit state, "g")
    set_notice(edit state, may_end_at)
  }) == notice_rule
}

test "another player gives notice in full, and only while nobody but the host is waited for" {
  (giver, waiting, seconds) = (each("bo", "sue", "cy"), each("ann", "bo", "sue"), each(299, 300))
  var before = started()
  set_ready_in(edit before, waiting, none)
  expect refusal(
    before,
    giver,
    state => set_notice(edit state, from_now(Duration.from_seconds(seconds))),
  ) == if giver != "cy" and waiting == "ann" and seconds == 300 { none } else { notice_rule }
}

test "notice is never moved, withdrawn or carried into the next year" {
  var given = at_sea()
  set_notice(edit given, from_now(10s))
  moved = each(none, some(from_now(9s)), some(from_now(300s)))
  expect refusal(given, "ann", state => set_notice(edit state, moved)) == notice_rule
  expect refusal(given, "ann", state => {
    end_first_year(edit state)
    set_notice(edit state, from_now(each(10s, 300s)))
  }) == notice_rule
}

const vote_rule = "only the vote at a year's end opens or closes a bed"

fn set_closed(edit state: State, beds: [Bed]) {
  amend(edit state, game => { game.closed = Set.of(beds) })
}

test "a year's end closes just the beds that won the vote" {
  // The Eddy wins, and South Gut ties.
  var voted = started()
  give_orders(edit voted, "ann", 1, close: [:the_eddy, :south_gut])
  give_orders(edit voted, "bo", 1, close: [:the_eddy])
  beds = each(List<Bed>(), [:the_eddy], [:the_eddy, :south_gut])
  expect refusal(voted, "ann", state => {
    end_first_year(edit state)
    set_closed(edit state, beds)
  }) == if beds == [:the_eddy] { none } else { vote_rule }
}

test "no bed opens or closes at any other time" {
  var closed = at_sea()
  set_closed(edit closed, [:south_gut])
  expect refusal(closed, "ann", state => set_closed(edit state, [])) == vote_rule
  expect refusal(each(gathered(), at_sea()), "ann", state => set_closed(edit state, [:south_gut]))
    == vote_rule
  expect refusal(State {}, "ann", state => {
    add_game(edit state, "g")
    set_closed(edit state, [:south_gut])
  }) == vote_rule
}

fn alter_sea(edit state: State, change: fn(edit Sea)) {
  var sea = opened(state.seas.get("g"), "g") else panic("the game has started")
  change(edit sea)
  state.seas.put("g", Private("g", sea))
}

fn restock(edit state: State) {
  alter_sea(edit state, sea => { sea.stock[3][5] += 1 })
}

test "the stock changes only with a new ledger" {
  expect refusal(at_sea(), "ann", state => restock(edit state))
    == "the stock changes only with a new ledger"
}

const bay_rule = "a bay is stocked from its seed for its fleet, and keeps both"

test "a game starts with the stock that its seed gives its fleet" {
  expect refusal(gathered(), "ann", state => start_with(edit state, Sea(1, 2))) is none
  wrong = each(Sea(1, 3), Sea { ..Sea(1, 2), seed: 2 })
  expect refusal(gathered(), "ann", state => start_with(edit state, wrong)) == bay_rule
  expect refusal(gathered(), "ann", state => state.seas.put("g", Private("g", Sea(1, 2))))
    == bay_rule
}

test "a replay starts from the seed of the game that it repeats" {
  var replay = gathered()
  replay.seas.put("earlier", Private("earlier", Sea(7, 5)))
  amend(edit replay, game => { game.replay_of = "earlier" })
  expect refusal(replay, "ann", state => start_with(edit state, Sea(7, 2))) is none
  expect refusal(replay, "ann", state => start_with(edit state, Sea(1, 2))) == bay_rule
}

test "a year's end leaves the seed and the fleet's size alone" {
  expect refusal(at_sea(), "ann", state => {
    end_first_year(edit state)
    alter_sea(edit state, sea => if each(true, false) { sea.seed = 2 } else { sea.fleet_size = 3 })
  }) == bay_rule
}

test "a ledger matches the stock and the logbooks" {
  rule = "a ledger matches the stock and the logbooks"
  expect refusal(at_sea(), "ann", state => {
    end_first_year(edit state)
    restock(edit state)
  }) == rule

  expect refusal(at_sea(), "ann", state => {
    end_first_year(edit state)
    state.logbooks.remove(("g", "bo", 1))
  }) == rule

  // Only a bed's first trip is added up, so the next rule has to refuse a second.
  expect refusal(at_sea(), "ann", state => {
    end_first_year(edit state)
    bos = entry_of(state, "bo")
    write_entry(edit state, "bo", Entry { ..bos, trips: bos.trips + bos.trips })
  }) == "each logbook has its own skipper's share"

  // The year is fished as if the bed were open.
  var closed = at_sea()
  _ = closed.games.update("g", game => game.closed.add(:the_eddy))
  expect refusal(closed, "ann", state => end_first_year(edit state)) is none
  expect refusal(closed, "ann", state => {
    state = at_sea()
    end_first_year(edit state)
  }) == rule
}

fn entry_of(state: State, skipper: Str) -> Entry {
  opened(state.logbooks.get(("g", skipper, 1)), skipper) else panic("the skipper sailed")
}

fn write_entry(edit state: State, skipper: Str, entry: Entry) {
  state.logbooks.put(("g", skipper, 1), Private(skipper, entry))
}

test "each logbook has its own skipper's share" {
  var before = at_sea()
  wider = Orders { ring: 110, tows: Map.of_pairs([(Bed.the_eddy, 30)]), close: Set() }
  before.orders.put(("g", "bo", 1), Private("bo", wider))
  expect refusal(before, "ann", state => end_first_year(edit state)) is none

  // None of these changes what the logbooks add up to.
  expect refusal(before, "ann", state => {
    end_first_year(edit state)
    var anns = entry_of(state, "ann"), bos = entry_of(state, "bo")
    match each(0..5) {
      0 => swap(edit anns, edit bos)
      1 => swap(edit anns.trips, edit bos.trips)
      2 => {
        anns.trips[0].caught_by_age[5] += 1
        bos.trips[0].caught_by_age[5] -= 1
      }
      3 => anns.ring = 91
      else => anns.trips[0].tows = 29
    }

    write_entry(edit state, "ann", anns)
    write_entry(edit state, "bo", bos)
  }) == "each logbook has its own skipper's share"
}

test "a logbook is written only with its year's ledger" {
  (rule, entry) =
    ("a logbook is written only with its year's ledger", Entry { ring: 90, trips: [] })
  expect refusal(at_sea(), "bo", state => write_entry(edit state, "bo", entry)) == rule

  // Neither of these went to sea, so the audit wouldn't count their entry.
  expect refusal(started(), "ann", state => {
    end_first_year(edit state)
    write_entry(edit state, each("bo", "sue"), entry)
  }) == rule
}

test "a year's report comes with its ledger, and matches it" {
  rule = "a year's report comes with its ledger, and matches it"
  var ended = at_sea()
  end_first_year(edit ended)
  var report = ended.reports.get(("g", 1)) else panic("the year has ended")
  expect refusal(at_sea(), "ann", state => state.reports.put(("g", 1), report)) == rule
  expect refusal(at_sea(), "ann", state => {
    end_first_year(edit state)
    state.reports.remove(("g", 1))
  }) == rule

  match each(0..7) {
    0 => report.fleet_meat_kg += 1
    1 => report.wind = if report.wind is :westerly { :easterly } else { :westerly }
    2 => report.closed_beds.push(:south_gut)
    3 => report.voters += 1
    4 => report.votes[5].votes_to_close += 1
    5 => report.measures[:tow_limit] = limit_of(30)
    else => report.votes.truncate(5)
  }

  expect refusal(at_sea(), "ann", state => {
    end_first_year(edit state)
    state.reports.put(("g", 1), report)
  }) == rule
}

// Motions 1 and 2 pass, and 1 is the stricter. Only Bo votes for motion 3.
fn divided() -> State {
  var state = started()
  put_motion(edit state, 1, tow_motion("bo", 50))
  put_motion(edit state, 2, tow_motion("bo", 60))
  put_motion(edit state, 3, Motion { mover: "bo", subject: :smallest_ring, value: 100, years: 1 })
  give_votes(edit state, "ann", [1, 2])
  give_votes(edit state, "bo", [1, 2, 3])
  state
}

test "a year's report has the true verdict on each motion" {
  expect refusal(divided(), "ann", state => end_first_year(edit state)) is none
  expect refusal(divided(), "ann", state => {
    end_first_year(edit state)
    _ = state.reports.update(("g", 1), report => match each(0..5) {
      0 => report.verdicts[0].is_adopted = false
      1 => report.verdicts[1].is_adopted = true
      2 => report.verdicts[2].is_adopted = true
      3 => report.verdicts[2].votes_for = 0
      else => report.verdicts.truncate(2)
    })
  }) == "a year's report comes with its ledger, and matches it"
}

test "a vote isn't counted for a form that its motion was given later" {
  var before = divided()
  correct(edit before, tow_motion("bo", 5))
  set_ready_in(edit before, "bo", 1)
  expect refusal(before, "ann", state => end_first_year(edit state)) is none

  var ended = copy before
  end_first_year(edit ended)
  expect ended.reports.get(("g", 1))?.verdicts.map(it => it.votes_for) == [0, 2, 1]
  expect ended.games.get("g")?.tow_limit() == 60

  // The year ends as if the motion had always had its new form.
  expect refusal(before, "ann", state => {
    state.old_forms.remove(("g", 1, 1, 1))
    end_first_year(edit state)
    state.old_forms.put(("g", 1, 1, 1), tow_motion("bo", 50))
  }) == "a year's report comes with its ledger, and matches it"
}

const motion_rule = "measures run just as their motions were adopted"

test "a year's end changes the measures only as its adopted motions say" {
  var before = divided()
  amend(edit before, game => {
    game.measures[:tow_limit] = limit_of(20)
    game.measures[:catch_limit(:the_eddy)] = limit_of(500, last_year: 2)
    game.measures[:catch_limit(:south_gut)] = limit_of(500, last_year: 1)
  })

  expect refusal(before, "ann", state => end_first_year(edit state)) is none
  expect refusal(before, "ann", state => {
    end_first_year(edit state)
    amend(edit state, game => match each(0..8) {
      0 => game.measures[:tow_limit] = limit_of(20)
      1 => game.measures[:tow_limit] = limit_of(60, last_year: 3)
      2 => game.measures[:tow_limit] = limit_of(50, last_year: 2)
      3 => _ = game.measures.swap_remove(:tow_limit)
      4 => game.measures[:smallest_ring] = limit_of(100, last_year: 2)
      5 => _ = game.measures.swap_remove(:catch_limit(:the_eddy))
      6 => game.measures[:catch_limit(:the_eddy)] = limit_of(500, last_year: 3)
      else => game.measures[:catch_limit(:south_gut)] = limit_of(500, last_year: 1)
    })
  }) == motion_rule
}

fn limit_tows(edit state: State) {
  amend(edit state, game => { game.measures[:tow_limit] = limit_of(50) })
}

test "no measure starts or ends at any other time, or outlasts its game" {
  var limited = at_sea()
  limit_tows(edit limited)
  expect refusal(each(gathered(), at_sea()), "ann", state => limit_tows(edit state)) == motion_rule
  expect refusal(limited, "ann", state => amend(edit state, game => game.measures.clear()))
    == motion_rule
  expect refusal(State {}, "ann", state => {
    add_game(edit state, "g")
    limit_tows(edit state)
  }) == motion_rule

  amend(edit limited, game => { game.terms.years = 1 })
  expect refusal(limited, "ann", state => {
    end_first_year(edit state)
    limit_tows(edit state)
  }) == motion_rule
}

test "a bed that a measure closes stays closed" {
  var before = started()
  amend(edit before, game => {
    game.measures[:closure(:south_gut)] = measures.Measure { value: none, last_year: 2 }
  })

  beds = each(List<Bed>(), [:south_gut])
  expect refusal(before, "ann", state => {
    end_first_year(edit state)
    set_closed(edit state, beds)
  }) == if beds.is_empty() { vote_rule } else { none }
}

fn limit_catch(edit state: State, limit_kg: measures.Value) {
  amend(edit state, game => { game.measures[:catch_limit(:the_eddy)] = limit_of(limit_kg) })
}

test "no bed yields more than its catch limit" {
  var before = at_sea()
  limit_catch(edit before, 100)
  expect refusal(before, "ann", state => end_first_year(edit state)) is none

  // The year is fished under a looser limit, and then reported under the true one.
  expect refusal(before, "ann", state => {
    limit_catch(edit state, 1_000)
    end_first_year(edit state)
    limit_catch(edit state, 100)
    _ = state.reports.update(("g", 1), report => {
      report.measures[:catch_limit(:the_eddy)] = limit_of(100)
    })
  }) == "no bed yields more than its catch limit"
}

test "only a catch limit shortens a season, and the logbooks follow the one that's reported" {
  (bed, rule) = each(
    (Bed.south_gut, "no bed yields more than its catch limit"),
    (Bed.the_eddy, "each logbook has its own skipper's share"),
  )
  expect refusal(at_sea(), "ann", state => {
    end_first_year(edit state)
    _ = state.reports.update(("g", 1), report => { report.season_tows[bed] = 15 })
  }) == rule
}

fn nothing_found() -> Estimate {
  Estimate { count_by_age: List.filled(10, 0), meat_kg: 0, margin_percent: 113 }
}

// A survey of the Eddy costs $2,000, and $250 for each station.
fn survey_of(stations: Stations) -> Survey {
  Survey {
    year: 1,
    bed: :the_eddy,
    stations,
    cost: 2_000 + 250 * stations,
    estimate: nothing_found(),
  }
}

fn add_survey(edit state: State, member: Str, number: Int, bought: Survey) {
  state.surveys.put(("g", member, number), Private(member, bought))
}

test "the scientist buys a survey in the open year, at its price" {
  (rule, fair) = ("the scientist buys a survey in the open year, at its price", survey_of(1))
  expect refusal(started(), "sue", state => add_survey(edit state, "sue", 1, fair)) is none
  expect refusal(started(), "bo", state => add_survey(edit state, each("bo", "sue"), 1, fair))
    == rule
  expect refusal(gathered(), "sue", state => add_survey(edit state, "sue", 1, fair)) == rule

  wrong = each(Survey { ..fair, cost: 2_249 }, Survey { ..fair, year: 2 })
  expect refusal(started(), "sue", state => add_survey(edit state, "sue", 1, wrong)) == rule
}

test "only the scientist buys surveys, and within the grant" {
  var spent = started()
  add_survey(edit spent, "sue", 1, survey_of(32))
  expect refusal(spent, "sue", state => add_survey(edit state, "sue", 2, survey_of(12))) is none
  expect refusal(spent, "sue", state => add_survey(edit state, "sue", 1, survey_of(1)))
    == "a year's records never change"

  // This is one dollar over.
  add_survey(edit spent, "sue", 1, Survey { ..survey_of(32), cost: 10_001 })
  expect refusal(spent, "sue", state => add_survey(edit state, "sue", 2, survey_of(12)))
    == "only the scientist buys surveys, and within the grant"
}

fn surveyed() -> State {
  var state = started()
  add_survey(edit state, "sue", 1, survey_of(1))
  state
}

fn true_bulletin() -> Bulletin {
  Bulletin { year: 1, bed: :the_eddy, stations: 1, estimate: nothing_found(), note: "" }
}

fn post(edit state: State, bulletin: Bulletin) { state.bulletins.put(("g", 1), bulletin) }

test "only its buyer shares a survey" {
  expect refusal(surveyed(), "sue", state => post(edit state, true_bulletin())) is none
  expect refusal(surveyed(), "ann", state => post(edit state, true_bulletin()))
    == "only its buyer shares a survey"
}

test "a shared survey shows what was found, and only its note changes" {
  rule = "a shared survey shows what was found, and only its note changes"
  var posted = surveyed(), doctored = true_bulletin()
  post(edit posted, true_bulletin())
  reworded = Bulletin { ..true_bulletin(), note: "Leave it be." }
  expect refusal(posted, "sue", state => post(edit state, reworded)) is none
  expect refusal(posted, "sue", state => state.bulletins.remove(("g", 1))) == rule

  match each(0..5) {
    0 => doctored.year = 2
    1 => doctored.bed = :south_gut
    2 => doctored.stations = 100
    3 => doctored.estimate.count_by_age[4] = 1
    else => doctored.estimate.margin_percent = 1
  }

  expect refusal(surveyed(), "sue", state => post(edit state, doctored)) == rule
  expect refusal(posted, "sue", state => post(edit state, doctored)) == rule
}
