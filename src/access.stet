// Who may do what. Handlers reach a game only through a Viewer, and don't test the caller
// themselves.
import error
import server/http
import server/private_rows { Private, Reader }
import server/saved_state { Tx }
import ./measures { Motion }
import ./roster
import ./state { Codes, Game, Seat, State }

// Someone who has a seat in a game.
pub check Viewer { pub game_id: Text, pub game: Game, pub seat: Seat, reader: Reader }

// A game that the member isn't in gets 404, as if it didn't exist.
fn seated(state: State, take reader: Reader, game_id: Str) -> Viewer {
  seat = error.found(state.seats.get((game_id, reader.owner)))
  game = state.games.get(game_id) else panic("a seat's game exists")
  Viewer { game_id, game, seat, reader }
}

pub fn viewer_for(state: State, caller: http.SignedIn<Text>, game_id: Str) -> Viewer {
  claim if succeeds { result.reader.owner == caller.id }

  seated(state, private_rows.read_as(caller.id), game_id)
}

// The same, for the member that a change is made for.
pub fn writer_for(state: State, tx: Tx, game_id: Str) -> Viewer {
  claim if succeeds { result.reader.owner == tx.user_id }

  seated(state, private_rows.read_as(tx.user_id), game_id)
}

pub type Action = run_game | play | fish | survey

pub fn Viewer.permit(self, action: Action) {
  is_allowed = match action {
    :run_game => @is_host()
    :play => @seat.role is not :observer
    :fish => @seat.role is :skipper
    :survey => @seat.role is :scientist
  }

  if not is_allowed { fail not_your_role() }
}

fn not_your_role() -> error.Error {
  error.forbidden("That isn't your part in this game.", code: "not_your_role")
}

pub fn Viewer.permit_correction(self, motion: Motion) {
  if motion.mover != @reader.owner {
    fail error.forbidden("Only its mover may correct a motion.", code: "not_your_motion")
  }
}

fn Viewer.is_host(self) -> Bool { @game.host == @reader.owner }

pub type Ending = at_once | after_notice

// Says how the viewer may end the open year, or refuses them. It doesn't test that there is one, so
// the host always gets an answer.
pub fn Viewer.permit_ending(self, state: State) -> Ending {
  // A host who doesn't fish is trusted to cut off the players who aren't ready.
  if @is_host() and @seat.role is not :skipper { return :at_once }

  not_ready: List<Text> = if @game.phase is :fishing(year) {
    roster.players_not_ready(state, @game_id, year)
  } else {
    []
  }

  if @is_host() {
    return if not_ready.all(player => player == @game.host) { :at_once } else { :after_notice }
  }

  // Another player may stand in for a host who is the only one that the year is waiting for.
  if @seat.role is not :observer and not_ready == [@game.host] { return :after_notice }

  fail not_your_role()
}

// The host decides who gets to join, and in which role.
pub fn Viewer.codes(self) -> Codes? {
  if @is_host() { @game.codes } else { none }
}

// What the keys of the viewer's own rows in this game begin with.
pub fn Viewer.own_rows(self) -> (Text, Text) { (@game_id, @reader.owner) }

// The key of one of those rows.
pub fn Viewer.key(self, number: Int) -> (Text, Text, Int) { (@game_id, @reader.owner, number) }

pub fn Viewer.own<T: Copy>(self, stored: Private<T>) -> T {
  stored.read(@reader) else panic("a row belongs to the member in its key")
}
