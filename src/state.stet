// The stored data, and the rules that every change to it has to pass.
import server/saved_state { Tx }
import server/store

pub type Name = Text
  where 1 <= it.char_count() <= 80 and not it.is_blank(), "must have 1 to 80 characters"

pub data Game { title: Name, host: Text }

pub data GameIndexes { host: store.Index<Text> }

pub GameIndexes is store.Indexes<Text, Game> {
  fn add_keys(edit self, _id: Text, game: Game) { @host.add(game.host) }
}

pub type State { pub games: store.Table<Text, Game, store.InMemory, GameIndexes> = store.Table() }
pub State is store.Tables

pub const database = saved_state.Database<State>.new()

const max_games_hosted = 1_000

pub State is saved_state.Stored {
  keeps_members = true

  fn rules(before: State, after: State, edit tx: Tx) {
    State { games } = after  // A new table won't compile until it's listed here.

    own_games = games.all_new_values(before.games, game => game.host, host => host == tx.user_id)
    tx.guard_rule("a game's host is the member who made it", own_games)

    within_quota = games.count_by(it => it.host, tx.user_id) <= max_games_hosted
    tx.guard_rule(
      "a member hosts at most 1,000 games",
      within_quota,
      message: "You host too many games.",
    )
  }
}
