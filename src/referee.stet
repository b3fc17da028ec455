// The one part of the server that sees the whole game: the true stock and everyone's orders. No
// function here returns those, only what the players are meant to learn from them.
import error
import server/private_rows { Private }
import ./access { Viewer }
import ./larvae { FleetSize }
import ./season { Sea }
import ./state { State }

// Stocks a bay to suit the fleet that has gathered, and opens the first year.
pub fn start(edit state: State, host: Viewer, seed: u64) {
  host.permit(:run_game)
  if host.game.phase is not :gathering {
    fail error.conflict("The game has already started.", code: "started")
  }

  skippers = state.members_with(host.game_id, :skipper).size
  if skippers == 0 {
    fail error.conflict("A game needs a skipper.", code: "no_skippers")
  }

  state.seas.insert(host.game_id, Private(host.game_id, Sea(seed, FleetSize(skippers))))
  _ = state.games.update(host.game_id, game => { game.phase = :fishing(1) })
}
