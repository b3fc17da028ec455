// Who may do what. Handlers reach a game only through a Viewer, and don't test the caller
// themselves.
import error
import server/http
import server/saved_state { Tx }
import ./state { Codes, Game, Seat, State }

// Someone who has a seat in a game.
pub check Viewer { pub game_id: Text, pub game: Game, pub member: Text, pub seat: Seat }

// A game that the member isn't in gets 404, as if it didn't exist.
fn seated(state: State, member: Str, game_id: Str) -> Viewer {
  seat = error.found(state.seats.get((game_id, member)))
  game = state.games.get(game_id) else panic("a seat's game exists")
  Viewer { game_id, game, member, seat }
}

pub fn viewer_for(state: State, caller: http.SignedIn<Text>, game_id: Str) -> Viewer {
  seated(state, caller.id, game_id)
}

// The same, for the member that a change is made for.
pub fn writer_for(state: State, tx: Tx, game_id: Str) -> Viewer {
  seated(state, tx.user_id, game_id)
}

pub fn Viewer.is_host(self) -> Bool { @game.host == @member }

// The host decides who gets to join, and in which role.
pub fn Viewer.codes(self) -> Codes? {
  if @is_host() { @game.codes } else { none }
}
