// Starting a game, and moving it on from one year to the next.
import server/http { Request, Response, SignedIn }
import server/verbs { Verbs }
import ./access
import ./allowance
import ./referee
import ./state { database, Year }

pub fn add_routes(edit router: http.Router<Text>) {
  router.write("POST /games/:id/start", start)
  router.write("POST /games/:id/years/:year/ready", declare_ready)
  router.write("POST /games/:id/years/:year/end", end)
}

fn start(caller: SignedIn<Text>, request: Request, id: Str) -> Response {
  seed = Random.bytes(8).load_le64(0)
  allowance.spend(caller, request)
  database.write(request, caller, (state, tx) => {
    host = access.writer_for(state, tx, id)
    referee.start(edit state, host, seed)
    http.empty(204)
  })
}

// The year ends once every player is ready. That includes the scientist, so that a quick fleet
// can't leave them no time to survey.
fn declare_ready(caller: SignedIn<Text>, request: Request, id: Str, year: Year) -> Response {
  allowance.spend(caller, request)
  database.write(request, caller, (state, tx) => {
    viewer = access.writer_for(state, tx, id)
    viewer.permit(:play)
    viewer.game.check_is_open(year)
    _ = state.seats.update(viewer.own_rows(), seat => { seat.ready_in = year })
    if state.players_not_ready(id, year).is_empty() { referee.end_year(edit state, id, year) }

    http.empty(204)
  })
}

// The host needn't wait for a player who has gone missing.
fn end(caller: SignedIn<Text>, request: Request, id: Str, year: Year) -> Response {
  allowance.spend(caller, request)
  database.write(request, caller, (state, tx) => {
    access.writer_for(state, tx, id).permit(:run_game)
    referee.end_year(edit state, id, year)
    http.empty(204)
  })
}
