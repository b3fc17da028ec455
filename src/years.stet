// Starting a game, and moving it on from one year to the next.
import error
import json { Json }
import server/http { Request, Response, SignedIn }
import server/verbs { Verbs }
import ./access { Viewer }
import ./allowance
import ./referee
import ./roster
import ./state { database, State, Year }

pub fn add_routes(edit router: http.Router<Text>) {
  router.write("POST /games/:id/start", start)
  router.write("POST /games/:id/years/:year/ready", declare_ready)
  router.write("POST /games/:id/years/:year/end", end)
}

fn start(caller: SignedIn<Text>, request: Request, id: Str) -> Response {
  seed = Random.bytes(8).load_le64(0)
  allowance.spend(caller, request)
  database.write(request, caller, (state, tx) => {
    host = access.writer_for(state, tx, id)
    referee.start(edit state, host, seed)
    http.empty(204)
  })
}

// The year ends once every player is ready. That includes the scientist, so that a quick fleet
// can't leave them no time to survey.
fn declare_ready(caller: SignedIn<Text>, request: Request, id: Str, year: Year) -> Response {
  allowance.spend(caller, request)
  database.write(request, caller, (state, tx) => {
    viewer = access.writer_for(state, tx, id)
    viewer.permit(:play)
    viewer.game.check_is_open(year)
    _ = state.seats.update(viewer.own_rows(), seat => { seat.ready_in = year })
    if roster.players_not_ready(state, id, year).is_empty() {
      referee.end_year(edit state, id, year)
    }

    http.empty(204)
  })
}

// Ends a year without waiting for everyone. If the caller owes notice, the year's first call gives
// it, and they call again once it has run.
fn end(caller: SignedIn<Text>, request: Request, id: Str, year: Year) -> Response {
  allowance.spend(caller, request)
  database.write(request, caller, (state, tx) => {
    viewer = access.writer_for(state, tx, id)
    ending = viewer.permit_ending(state)
    viewer.game.check_is_open(year)
    if ending is :after_notice {
      may_end_at = viewer.game.may_end_at else return give_notice(edit state, viewer, tx.now)
      check_has_run(may_end_at, tx.now)
    }

    referee.end_year(edit state, id, year)
    http.empty(204)
  })
}

data Notice is Json { may_end_at: Moment }

fn give_notice(edit state: State, viewer: Viewer, now: Moment) -> Response {
  may_end_at = now + Duration.from_seconds(viewer.game.terms.notice_seconds)
  _ = state.games.update(viewer.game_id, game => { game.may_end_at = may_end_at })
  http.json_of(202, Notice { may_end_at })
}

fn check_has_run(may_end_at: Moment, now: Moment) {
  if now < may_end_at {
    fail error.conflict("The fleet has until {may_end_at}.", code: "notice_running")
  }
}
