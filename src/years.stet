// Starting a game, and moving it on from one year to the next.
import server/http { Request, Response, SignedIn }
import server/verbs { Verbs }
import ./access
import ./referee
import ./state { database, Year }

pub fn add_routes(edit router: http.Router<Text>) {
  router.write("POST /games/:id/start", start)
  router.write("POST /games/:id/years/:year/end", end)
}

fn start(caller: SignedIn<Text>, request: Request, id: Str) -> Response {
  seed = Random.bytes(8).load_le64(0)
  database.write(request, caller, (state, tx) => {
    host = access.writer_for(state, tx, id)
    referee.start(edit state, host, seed)
    http.empty(204)
  })
}

fn end(caller: SignedIn<Text>, request: Request, id: Str, year: Year) -> Response {
  database.write(request, caller, (state, tx) => {
    access.writer_for(state, tx, id).permit(:run_game)
    referee.end_year(edit state, id, year)
    http.empty(204)
  })
}
