// A finished game's debrief, and replaying it.
import json
import server/scenarios { TestClient }
import ../main { with_server }
import ./helpers { Party, Terms, game_json, open_game, orders_json, set_sail, sign_up }

test "the true stock and the standings come out when the game is over" with scenarios {
  with_server(() => {
    Party { ann, bob, sue, game, .. } = set_sail(host: :ann, skippers: 2, terms: Terms { years: 2 })
    for year in 1..=2 {
      expect ann.get("{game}/debrief").contains("not_finished")
      expect ann.get("{game}/years/1/ledger").contains("not_finished")
      game.hand_in([bob], year, orders_json([("the_eddy", 10)]))
      game.end_after_notice(year)
    }

    (debrief, log) = (sue.get("{game}/debrief"), bob.get("{game}/logbook"))
    expect debrief.text_at("standings.0.skipper") == "bob"
    expect debrief.int_at("standings.0.balance") == log.int_at("balance")
    expect debrief.json_at("standings.1") == `{"skipper":"ann","balance":0}`
    expect debrief.int_at("beds.3.meat_kg.size") == 3

    (first, second) = (sue.get("{game}/years/1/ledger"), sue.get("{game}/years/2/ledger"))
    expect debrief.int_at("beds.3.spat.1") == second.int_at("beds.3.ages.0.settled")
    for age in 0..10 {
      line = "beds.3.ages.{age}"
      expect first.int_at("{line}.caught") == log.int_at("entries.0.trips.0.caught_by_age.{age}")
      expect first.int_at("{line}.closing") == second.int_at("{line}.opening")
    }

    expect sue.get("{game}/years/3/ledger").status() == 404
  })
}

// Plays a one-year game alone, and returns its id and its ledger.
fn play_alone(host: TestClient, replay_of: Text? = none) -> (Text, Text) {
  game = open_game(host, [host], terms: Terms { years: 1 }, replay_of: replay_of)
  game.start()
  game.end(1)
  (game.id, host.get("{game}/years/1/ledger").json_at("beds"))
}

test "a replay has the same bay and weather as a finished game of the host's" with scenarios {
  with_server(() => {
    Party { ann, bob, game, .. } = set_sail(host: :ann, skippers: 2)
    (id, ledger) = play_alone(ann)
    expect play_alone(ann, id).1 == ledger
    expect play_alone(ann).1 != ledger

    expect bob.post("/games", game_json(replay_of: id)).status() == 404
    expect ann.post("/games", game_json(replay_of: game.id)).contains("not_finished")
  })
}

test "skippers with the same balance stand in the order of their names" with scenarios {
  with_server(() => {
    skippers: List<TestClient> = ["dan", "cara", "bob", "ann"].map(name => sign_up(name))
    game = open_game(sign_up("hal"), skippers, sign_up("sue"), terms: Terms { years: 2 })
    game.start()
    game.hand_in([skippers[3]], 1, orders_json([("the_eddy", 20)]))
    for year in 1..=2 { game.end(year) }

    standings = game.host.get("{game}/debrief").json_at("standings")
    tied = ["bob", "cara", "dan"].map(name => {
      json.object().put("skipper", name).put("balance", 0).finish()
    })

    expect standings.contains(tied.join(","))
  })
}
