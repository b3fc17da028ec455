import ../bay { Bed }
import ../measures
import ../state { Codes, Game, Phase, Role }
import ./helpers {
  add_game, amend, at_sea, divided, end_first_year, from_now, gathered, give_orders, limit_of,
  refusal, seat, set_notice, set_ready_in, started,
}

test "a game's host is the member who made it" {
  expect refusal(State {}, "ann", state => add_game(edit state, "g")) is none
  expect refusal(State {}, "bo", state => add_game(edit state, "g"))
    == "a game's host is the member who made it"
}

test "a game keeps its host and its terms" {
  rule = "a game keeps its host and its terms"
  expect refusal(gathered(), "bo", state => amend(edit state, game => { game.host = "bo" })) == rule
  expect refusal(gathered(), "ann", state => state.games.remove("g")) == rule
  expect refusal(started(), "ann", state => amend(edit state, game => match each(0..5) {
    0 => game.terms.years = 1
    1 => game.terms.tow_limit = 1_000
    2 => game.terms.smallest_ring_mm = 120
    3 => game.terms.notice_seconds = 30
    else => game.replay_of = "another"
  })) == rule
}

test "a replay is of a finished game that its host was in" {
  (phase, host) = (each(Phase.gathering, Phase.fishing(1), Phase.finished), each("bo", "cy"))
  var before = started()
  amend(edit before, game => { game.phase = phase })
  codes = Codes { skipper: "one", scientist: "another" }
  replay = Game { title: "Again", host, codes, replay_of: "g" }
  is_allowed = phase is :finished and host == "bo"
  expect refusal(before, host, state => state.games.put("replay", replay))
    == if is_allowed { none } else { "a replay is of a finished game that its host was in" }
}

test "a game moves on one recorded year at a time" {
  rule = "a game moves on one recorded year at a time"
  phase: Phase = each(:gathering, :fishing(2), :finished)
  expect refusal(at_sea(), "ann", state => _ =
      state.games.update("g", game => { game.phase = phase }))
    == rule
  expect refusal(gathered(), "ann", state => _ =
      state.games.update("g", game => { game.phase = :fishing(1) }))
    == rule
}

test "a game finishes with its last year" {
  var short = at_sea()
  amend(edit short, game => { game.terms.years = 1 })
  expect refusal(short, "ann", state => end_first_year(edit state)) is none

  (before, phase) = each((at_sea(), Phase.finished), (short, Phase.fishing(2)))
  expect refusal(before, "ann", state => {
    end_first_year(edit state)
    amend(edit state, game => { game.phase = phase })
  }) == "a game finishes with its last year"
}

const early_rule = "a year ends early only by or on its host, and after any notice that's owed"

test "a skipper ends a year on a player who isn't ready only after notice" {
  var before = at_sea()
  amend(edit before, game => { game.terms.years = each(1, 2) })
  set_ready_in(edit before, each("bo", "sue"), each(none, some(2)))
  expect refusal(before, "ann", state => end_first_year(edit state)) == early_rule

  left = each(1ms, 0s, -1ms)
  set_notice(edit before, from_now(left))
  expect refusal(before, "ann", state => end_first_year(edit state))
    == if left > 0s { early_rule } else { none }
}

test "a host with no boat needs no notice, and nobody else cuts off a player but the host" {
  var before = started()
  role = each(Role.all)
  seat(edit before, "ann", role)
  set_ready_in(edit before, "bo", none)
  expect refusal(before, "ann", state => end_first_year(edit state))
    == if role is :skipper { early_rule } else { none }

  set_notice(edit before, from_now(0s))
  expect refusal(before, each("bo", "sue"), state => end_first_year(edit state)) == early_rule

  for player in ["ann", "bo"] { set_ready_in(edit before, player, 1) }
  expect refusal(before, "bo", state => end_first_year(edit state)) is none
}

test "another player ends a year on the host only after notice" {
  var before = started()
  seat(edit before, "ann", each(Role.skipper, Role.scientist))
  ender = each("bo", "sue", "cy")
  expect refusal(before, ender, state => end_first_year(edit state)) == early_rule

  left = each(1ms, 0s)
  set_notice(edit before, from_now(left))
  expect refusal(before, ender, state => end_first_year(edit state))
    == if left > 0s or ender == "cy" { early_rule } else { none }
}

const notice_rule = "notice is given in full, by or to the host, and stands for just its year"

test "the host gives notice in full, and in an open year" {
  seconds = each(299, 300, 301)
  may_end_at = from_now(Duration.from_seconds(seconds))
  expect refusal(started(), "ann", state => set_notice(edit state, may_end_at))
    == if seconds == 300 { none } else { notice_rule }
  expect refusal(gathered(), "ann", state => set_notice(edit state, may_end_at)) == notice_rule
  expect refusal(State {}, "ann", state => {
    add_game(edit state, "g")
    set_notice(edit state, may_end_at)
  }) == notice_rule
}

test "another player gives notice in full, and only while nobody but the host is waited for" {
  (giver, waiting, seconds) = (each("bo", "sue", "cy"), each("ann", "bo", "sue"), each(299, 300))
  var before = started()
  set_ready_in(edit before, waiting, none)
  expect refusal(
    before,
    giver,
    state => set_notice(edit state, from_now(Duration.from_seconds(seconds))),
  ) == if giver != "cy" and waiting == "ann" and seconds == 300 { none } else { notice_rule }
}

test "notice is never moved, withdrawn or carried into the next year" {
  var given = at_sea()
  set_notice(edit given, from_now(10s))
  moved = each(none, some(from_now(9s)), some(from_now(300s)))
  expect refusal(given, "ann", state => set_notice(edit state, moved)) == notice_rule
  expect refusal(given, "ann", state => {
    end_first_year(edit state)
    set_notice(edit state, from_now(each(10s, 300s)))
  }) == notice_rule
}

const vote_rule = "only the vote at a year's end opens or closes a bed"

fn set_closed(edit state: State, beds: [Bed]) {
  amend(edit state, game => { game.closed = Set.of(beds) })
}

test "a year's end closes just the beds that won the vote" {
  // The Eddy wins, and South Gut ties.
  var voted = started()
  give_orders(edit voted, "ann", 1, close: [:the_eddy, :south_gut])
  give_orders(edit voted, "bo", 1, close: [:the_eddy])
  beds = each(List<Bed>(), [:the_eddy], [:the_eddy, :south_gut])
  expect refusal(voted, "ann", state => {
    end_first_year(edit state)
    set_closed(edit state, beds)
  }) == if beds == [:the_eddy] { none } else { vote_rule }
}

test "no bed opens or closes at any other time" {
  var closed = at_sea()
  set_closed(edit closed, [:south_gut])
  expect refusal(closed, "ann", state => set_closed(edit state, [])) == vote_rule
  expect refusal(each(gathered(), at_sea()), "ann", state => set_closed(edit state, [:south_gut]))
    == vote_rule
  expect refusal(State {}, "ann", state => {
    add_game(edit state, "g")
    set_closed(edit state, [:south_gut])
  }) == vote_rule
}

test "a bed that a measure closes stays closed" {
  var before = started()
  amend(edit before, game => {
    game.measures[:closure(:south_gut)] = measures.Measure { value: none, last_year: 2 }
  })

  beds = each(List<Bed>(), [:south_gut])
  expect refusal(before, "ann", state => {
    end_first_year(edit state)
    set_closed(edit state, beds)
  }) == if beds.is_empty() { vote_rule } else { none }
}

const motion_rule = "measures run just as their motions were adopted"

test "a year's end changes the measures only as its adopted motions say" {
  var before = divided()
  amend(edit before, game => {
    game.measures[:tow_limit] = limit_of(20)
    game.measures[:catch_limit(:the_eddy)] = limit_of(500, last_year: 2)
    game.measures[:catch_limit(:south_gut)] = limit_of(500, last_year: 1)
  })

  expect refusal(before, "ann", state => end_first_year(edit state)) is none
  expect refusal(before, "ann", state => {
    end_first_year(edit state)
    amend(edit state, game => match each(0..8) {
      0 => game.measures[:tow_limit] = limit_of(20)
      1 => game.measures[:tow_limit] = limit_of(60, last_year: 3)
      2 => game.measures[:tow_limit] = limit_of(50, last_year: 2)
      3 => _ = game.measures.swap_remove(:tow_limit)
      4 => game.measures[:smallest_ring] = limit_of(100, last_year: 2)
      5 => _ = game.measures.swap_remove(:catch_limit(:the_eddy))
      6 => game.measures[:catch_limit(:the_eddy)] = limit_of(500, last_year: 3)
      else => game.measures[:catch_limit(:south_gut)] = limit_of(500, last_year: 1)
    })
  }) == motion_rule
}

fn limit_tows(edit state: State) {
  amend(edit state, game => { game.measures[:tow_limit] = limit_of(50) })
}

test "no measure starts or ends at any other time, or outlasts its game" {
  var limited = at_sea()
  limit_tows(edit limited)
  expect refusal(each(gathered(), at_sea()), "ann", state => limit_tows(edit state)) == motion_rule
  expect refusal(limited, "ann", state => amend(edit state, game => game.measures.clear()))
    == motion_rule
  expect refusal(State {}, "ann", state => {
    add_game(edit state, "g")
    limit_tows(edit state)
  }) == motion_rule

  amend(edit limited, game => { game.terms.years = 1 })
  expect refusal(limited, "ann", state => {
    end_first_year(edit state)
    limit_tows(edit state)
  }) == motion_rule
}

test "a member hosts at most 1,000 games" {
  var full = State {}
  for i in 0..999 { add_game(edit full, "{i}") }
  expect refusal(full, "ann", state => add_game(edit state, "last")) is none
  add_game(edit full, "last")
  expect refusal(full, "ann", state => add_game(edit state, "extra")) == "You host too many games."
}
