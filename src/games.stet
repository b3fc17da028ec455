// Setting up a game.
import codec
import json { Json }
import server/http { Created, Reply, Request, Response, SignedIn }
import server/verbs { Verbs }
import ./state { database, Game, Name }

pub fn add_routes(edit router: http.Router<Text>) { router.write("POST /games", create) }

data GameView is Json { id: Text, title: Text }

data NewGame is Json { title: Name }

fn create(caller: SignedIn<Text>, request: Request, new: NewGame) -> Response {
  database.write(request, caller, (state, tx) => {
    id = codec.hex(Random.bytes(12))
    state.games.insert(id, Game { title: new.title, host: tx.user_id })
    Created(GameView { id, title: new.title }).respond()
  })
}
