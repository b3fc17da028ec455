// Proves that reading a game tells a member nothing about the rows that are hidden from them.
// Nothing calls this code. Each GET's handler passes a Viewer to one of the functions in `reply_to`
// and sends the result, so put any new logic in those, and add a case for each new route.
import error
import server/http { Response, SignedIn }
import ./access
import ./debrief
import ./games
import ./motions
import ./orders
import ./records
import ./science
import ./state { State, Year }

// Every GET route under /games/:id.
pub type Get =
  | game
  | orders(Year)
  | logbook
  | years
  | surveys
  | estimates
  | debrief
  | ledger(Year)
  | motions(Year)

// The routes that only read: those of `Get`, and three that aren't about one game. main.stet claims
// that there are no others.
pub spec fn is_considered(route: Str) -> Bool {
  route is "GET /games/:id" | "GET /games/:id/years/:year/orders" | "GET /games/:id/logbook"
    | "GET /games/:id/years" | "GET /games/:id/surveys" | "GET /games/:id/estimates"
    | "GET /games/:id/debrief" | "GET /games/:id/years/:year/ledger"
    | "GET /games/:id/years/:year/motions" | "GET /games" | "GET /bay" | "GET /healthz"
}

fn reply_to(state: State, caller: SignedIn<Text>, id: Str, get: Get) -> Response {
  viewer = access.viewer_for(state, caller, id)
  match get {
    :game => http.json_of(200, games.view(state, viewer))
    :orders(year) => http.json_of(200, orders.orders_for(state, viewer, year))
    :logbook => http.json_of(200, records.logbook_for(state, viewer))
    :years => http.json_of(200, records.reports_for(state, viewer))
    :surveys => http.json_of(200, science.surveys_for(state, viewer))
    :estimates => http.json_of(200, science.estimates_for(state, viewer))
    :debrief => http.json_of(200, debrief.debrief_for(state, viewer))
    :ledger(year) => http.json_of(200, debrief.ledger_for(state, viewer, year))
    :motions(year) => http.json_of(200, motions.motions_for(state, viewer, year))
  }
}

// A refusal could give a secret away too.
type Answer = replied(Response) | refused(error.Error)

fn answer(state: State, caller: SignedIn<Text>, id: Str, get: Get) -> Answer {
  :replied(reply_to(state, caller, id, get) catch refusal { return :refused(refusal) })
}

// Whether two states agree on all that a member of a game is meant to know. They may differ in
// anything else: the seas, the ledgers, others' orders and logbooks, and any table that's added.
spec fn look_alike(one: State, other: State, member: Str, id: Str) -> Bool {
  identical(one.games, other.games)
    and identical(one.seats, other.seats)
    and identical(one.reports, other.reports)
    and identical(one.motions, other.motions)
    and identical(one.old_forms, other.old_forms)
    and identical(one.bulletins, other.bulletins)
    and (one.seats.row((id, member))?.role != :scientist or identical(one.surveys, other.surveys))
    and every year: Int {
      identical(one.orders.row((id, member, year)), other.orders.row((id, member, year)))
        and identical(one.logbooks.row((id, member, year)), other.logbooks.row((id, member, year)))
    }
}

pub proof fn hidden_rows_change_no_answer(
  one: State,
  other: State,
  caller: SignedIn<Text>,
  id: Str,
  get: Get,
) {
  require look_alike(one, other, caller.id, id)

  // These two are meant to tell, once the game is over.
  require not (get is :debrief | :ledger(_) and one.games.row(id)?.phase is some(:finished))

  claim if answer(one, caller, id, get) returns first
      and answer(other, caller, id, get) returns second {
    identical(first, second)
  }
}

// The proof above takes the games, seats, reports, motions and shared surveys as known to the
// caller. This one says that they're shown only to those in the game.
pub proof fn strangers_are_refused(state: State, caller: SignedIn<Text>, id: Str, get: Get) {
  require state.seats.row((id, caller.id)) is none

  claim if answer(state, caller, id, get) returns given { given is :refused(_) }
}
