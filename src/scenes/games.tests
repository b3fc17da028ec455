// Making a game, joining it and starting it.
import tasks
import server/scenarios { anonymous, kill, start, wait }
import ../main { with_server }
import ./helpers { Party, Terms, game_json, gather, join, open_game, orders_json, sign_up }

test "anyone can read the chart" with scenarios {
  with_server(() => {
    chart = anonymous().get("/bay")
    expect chart.int_at("beds.size") == 6
    expect chart.text_at("beds.0.bed") == "outer_bank"
    expect chart.int_at("beds.0.westerly_drift_percent.gull_ledge") == 25
    expect chart.int_at("ages.4.shell_mm") == 102
    expect chart.int_at("dollars.fuel_per_tow") == 300
  })
}

test "a game is made once for each idempotency key, even across a crash" with scenarios {
  with_server(() => {
    ann = sign_up("ann").with_header("idempotency-key", "k")
    id = ann.post("/games", game_json()).text_at("id")
    kill()
    start([])
    expect ann.post("/games", game_json()).text_at("id") == id
    expect anonymous().post("/games", game_json()).status() == 401
  })
}

test "a game's notice is from 30 seconds to a week, and by default 300" with scenarios {
  with_server(() => {
    ann = sign_up("ann")
    expect ann.post("/games", game_json()).int_at("terms.notice_seconds") == 300
    for (seconds, status) in [(29, 400), (30, 201), (604_800, 201), (604_801, 400)] {
      made = ann.post("/games", game_json(terms: Terms { notice_seconds: seconds }))
      expect made.status() == status
      if status == 201 {
        expect ann.get("/games/{made.text_at("id")}").int_at("terms.notice_seconds") == seconds
      }
    }
  })
}

test "the host is a skipper unless they ask for another role" with scenarios {
  with_server(() => {
    expect sign_up("ann").post("/games", game_json()).text_at("your_role") == "skipper"
  })
}

test "a code seats a member in its role, and only the host sees the codes" with scenarios {
  with_server(() => {
    Party { ann, bob, sue, game, .. } = gather(host: :ann, skippers: 2)
    expect bob.get(game.path).text_at("your_role") == "skipper"
    expect sue.get(game.path).text_at("your_role") == "scientist"
    expect bob.get(game.path).text_at("players.2.name") == "sue"
    expect not bob.get(game.path).contains("codes")

    eve = sign_up("eve")
    expect eve.get(game.path).status() == 404
    expect join(eve, each("", "guess", "x".repeat(40_000))).status() == 404
    expect join(eve, ann.get(game.path).text_at("codes.scientist")).contains("role_full")
    expect join(sue, ann.get(game.path).text_at("codes.skipper")).contains("already_seated")
  })
}

test "when two members ask for the scientist's seat, one gets it" with scenarios {
  with_server(() => {
    code = sign_up("ann").post("/games", game_json()).text_at("codes.scientist")
    rivals = [sign_up("bob"), sign_up("cara")]
    statuses = simulate(only: [], () => tasks.map_index(2, i => join(rivals[i], code).status()))
    expect statuses.sorted() == [201, 409]
  })
}

test "a member's games are listed in pages, newest first" with scenarios {
  with_server(() => {
    Party { bob, .. } = gather(host: :ann, skippers: 2)
    wait(1s)
    _ = bob.post("/games", game_json("Fall", "observer"))
    first = bob.get("/games?limit=1")
    expect first.text_at("games.0.title") == "Fall"
      and first.text_at("games.0.your_role") == "observer"
    expect bob.get("/games?from={first.text_at("next")}").text_at("games.0.title") == "Spring"
  })
}

test "the host starts a game once, and then nobody can join" with scenarios {
  with_server(() => {
    Party { ann, bob, game, .. } = gather(host: :ann, skippers: 2)
    expect bob.put("{game}/years/1/orders", orders_json([("the_eddy", 10)])).contains("wrong_year")
    expect bob.post("{game}/start", "").status() == 403
    expect ann.post("{game}/start", "").status() == 204
    expect bob.get(game.path).text_at("status") == "fishing"
      and bob.get(game.path).int_at("year") == 1
    expect ann.post("{game}/start", "").status() == 409
    expect join(sign_up("eve"), ann.get(game.path).text_at("codes.skipper")).contains("started")

    empty = open_game(ann, skippers: [])
    expect ann.post("{empty}/start", "").contains("no_skippers")
  })
}
