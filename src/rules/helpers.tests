// The tests in this folder break each rule on purpose. The routes never do, so nothing else would
// notice if a rule were weakened or removed. These are the helpers that they share.
import server/private_rows { Private }
import server/saved_state
import ../bay { Bed }
import ../dredging { Tows }
import ../editions
import ../measures { Motion }
import ../referee
import ../simulation { Orders, Sea }
import ../state { Codes, Game, Role, Seat, State, Year }

// Returns the name or the message of the rule that refuses this edit, or none if it's allowed.
pub fn refusal(before: State, user_id: Str, make_edit: fn(edit State)) -> Text? {
  var after = copy before, tx = saved_state.fake_tx(user_id, Moment.epoch())
  make_edit(edit after)
  saved_state.run_rules(before, after, edit tx)
  tx.broken_rule.map(broken => "{broken.text()}")
}

pub fn add_game(edit state: State, id: Str) {
  codes = Codes { skipper: "{id} skipper", scientist: "{id} scientist" }
  state.games.put(id, Game { title: "Bay", host: "ann", codes })
}

pub fn seat(edit state: State, member: Str, role: Role) {
  state.seats.put(("g", member), Seat { name: member, role, joined: Moment.epoch() })
}

// Ann hosts the game "g". She and Bo are its skippers, and Sue is its scientist.
pub fn gathered() -> State {
  var state = State {}
  add_game(edit state, "g")
  for skipper in ["ann", "bo"] { seat(edit state, skipper, :skipper) }
  seat(edit state, "sue", :scientist)
  state
}

pub fn amend(edit state: State, change: fn(edit Game)) {
  _ = state.games.update("g", game => change(edit game))
}

pub fn start_with(edit state: State, sea: Sea) {
  state.seas.put("g", Private("g", sea))
  amend(edit state, game => { game.phase = :fishing(1) })
}

pub fn set_ready_in(edit state: State, member: Str, year: Year?) {
  _ = state.seats.update(("g", member), seat => { seat.ready_in = year })
}

// Bo and Sue are ready, so Ann may end the first year.
pub fn started() -> State {
  var state = gathered()
  start_with(edit state, Sea(1, 2))
  for player in ["bo", "sue"] { set_ready_in(edit state, player, 1) }
  state
}

pub fn give_orders(edit state: State, skipper: Str, year: Int, close: [Bed] = []) {
  orders = Orders { ring: 90, tows: Map.of_pairs([(Bed.the_eddy, 30)]), close: Set.of(close) }
  state.orders.put(("g", skipper, year), Private(skipper, orders))
}

pub fn limit_of(value: measures.Value, last_year: Int = 5) -> measures.Measure {
  measures.Measure { value, last_year }
}

pub fn put_motion(edit state: State, number: Int, motion: Motion, year: Int = 1) {
  state.motions.put(("g", year, number), motion)
}

pub fn tow_motion(mover: Str, tows: Tows = 50) -> Motion {
  Motion { mover, subject: :tow_limit, value: tows, years: 2 }
}

// Bo has moved a limit of 50 tows.
pub fn moved() -> State {
  var state = started()
  put_motion(edit state, 1, tow_motion("bo"))
  state
}

pub fn correct(edit state: State, motion: Motion) {
  editions.correct_motion(edit state, "g", 1, 1, motion)
}

pub fn give_votes(edit state: State, skipper: Str, numbers: [Int], edition: Int = 0) {
  orders = Orders { ring: 90, tows: Map(), close: Set(), vote_for: numbers, edition }
  state.orders.put(("g", skipper, 1), Private(skipper, orders))
}

// Both skippers have their orders in for the first year.
pub fn at_sea() -> State {
  var state = started()
  for skipper in ["ann", "bo"] { give_orders(edit state, skipper, 1) }
  state
}

pub fn end_first_year(edit state: State) {
  referee.end_year(edit state, "g", 1) catch e { panic("{e}") }
}

// The time that's this long after the change that `refusal` makes.
pub fn from_now(time: Duration) -> Moment { Moment.epoch() + time }

pub fn set_notice(edit state: State, may_end_at: Moment?) {
  amend(edit state, game => { game.may_end_at = may_end_at })
}

// Motions 1 and 2 pass, and 1 is the stricter. Only Bo votes for motion 3.
pub fn divided() -> State {
  var state = started()
  put_motion(edit state, 1, tow_motion("bo", 50))
  put_motion(edit state, 2, tow_motion("bo", 60))
  put_motion(edit state, 3, Motion { mover: "bo", subject: :smallest_ring, value: 100, years: 1 })
  give_votes(edit state, "ann", [1, 2])
  give_votes(edit state, "bo", [1, 2, 3])
  state
}
