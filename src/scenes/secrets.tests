// Each of these scenes is played in two worlds that differ only in one secret, and no route may
// tell them apart. They end their years by saying ready. The generated writes try each value that's
// been seen in a reply, and with a notice's time as well, an outsider would run out of writes.
import server/scenarios { TestClient, anonymous }
import server/two_worlds
import ../main { with_server }
import ./helpers { Game, Party, gather, motion_json, orders_json, set_sail }

// This is meant to tell: it publishes the wind, the fleet's total landings and the count of votes.
const end_of_year = "POST /games/:id/years/:year/end"

// The generated writes would try every pair of numbers that they've seen in this path, which is far
// more than a member may send. So each scene has its outsiders call `try_corrections` instead.
const correction = "PUT /games/:id/years/:year/motions/:number"

fn closure_json() -> Text { motion_json("closure", "south_gut") }

// The first outsider has moved `closure_json`. Each tries to correct that, and reads the list. The
// last try puts the first form back, so that any vote for it stands for the rest of the test.
fn try_corrections(outsiders: [TestClient], game: Game, year: Int) {
  path = "{game}/years/{year}/motions"
  forms = [
    motion_json("tow_limit", value: 151),
    motion_json("catch_limit", "the_eddy", 1),
    closure_json(),
  ]
  for form in forms {
    statuses = outsiders.map(outsider => outsider.put("{path}/1", form).status())
    expect statuses[0] == if form == forms[0] { 409 } else { 200 }
    for outsider in outsiders { _ = outsider.get(path) }
  }
}

test "nobody else can tell a skipper's orders and votes, or whether there are any" with scenarios {
  set_time_limit(5m)
  two_worlds.run(
    with_server,
    worlds => {
      Party { ann, bob, sue, game, .. } = set_sail(host: :ann, skippers: 2)
      game.propose(ann, 1, closure_json())
      orders = orders_json([("the_eddy", 50)], close: ["south_gut"], vote_for: [1])
      _ = worlds.secretly(
        owner: bob,
        outsiders: [ann, sue, anonymous()],
        () => bob.put("{game}/years/1/orders", orders),
      )
      _ = sue.post("{game}/years/1/surveys", `{"bed":"the_eddy","stations":4}`)
      try_corrections([ann, sue, anonymous()], game, 1)
      worlds.also_get(["{game}/years/1/orders", "{game}/years/1/motions"])
    },
    except: [end_of_year, correction],
  )
}

// Bob and Cara trade orders between the two worlds, so the fleet's totals are the same in both.
test "nobody else can tell what's in a skipper's logbook" with scenarios {
  set_time_limit(5m)
  two_worlds.run(
    with_server,
    worlds => {
      Party { ann, bob, cara, sue, game, .. } = set_sail(host: :ann, skippers: 3)
      path = "{game}/years/1/orders"
      game.hand_in([ann], 1, orders_json([("the_eddy", 20)]))

      (hard, light) = (
        orders_json([("the_eddy", 90)], close: ["south_gut"], ring_mm: 60),
        orders_json([("outer_bank", 5)]),
      )
      _ = worlds.secretly_either(
        owner: bob,
        outsiders: [ann, sue],
        () => {
          _ = bob.put(path, hard)
          cara.put(path, light)
        },
        () => {
          _ = bob.put(path, light)
          cara.put(path, hard)
        },
      )

      game.say_ready([ann, bob, cara, sue], 1)
      game.propose(ann, 2, closure_json())
      try_corrections([ann, sue], game, 2)
      worlds.also_get([path, "{game}/years/1/ledger"])
    },
    except: [correction],
  )
}

test "the fleet can't tell that a survey was made" with scenarios {
  set_time_limit(5m)
  two_worlds.run(
    with_server,
    worlds => {
      Party { ann, bob, sue, game, .. } = set_sail(host: :ann, skippers: 2)
      _ = worlds.secretly(
        owner: sue,
        outsiders: [ann, bob],
        () => sue.post("{game}/years/1/surveys", `{"bed":"the_eddy","stations":4}`),
      )
      game.propose(ann, 1, closure_json())
      try_corrections([ann, bob], game, 1)
    },
    except: [correction],
  )
}

// A refused start draws a seed too, so the two worlds get different bays. If they didn't, Sue's
// survey would be the same in both, and the test would fail. Nobody fishes, since a catch is meant
// to say something about the stock.
test "the fleet can't tell the true stock, or last year's ledger" with scenarios {
  set_time_limit(5m)
  two_worlds.run(
    with_server,
    worlds => {
      Party { ann, bob, sue, game, .. } = gather(host: :ann, skippers: 2)
      _ = worlds.secretly_either(
        owner: sue,
        outsiders: [ann, bob],
        () => ann.post("{game}/start", ""),
        () => {
          _ = sue.post("{game}/start", "")
          ann.post("{game}/start", "")
        },
      )

      // The wind is public, so the bays have to share it. If they don't, refuse another start.
      game.say_ready([ann, bob, sue], 1)
      expect sue.get("{game}/years").text_at("years.0.wind") == "westerly"

      _ = sue.post("{game}/years/2/surveys", `{"bed":"the_eddy","stations":4}`)
      game.propose(ann, 2, closure_json())
      try_corrections([ann, bob], game, 2)
      worlds.also_get(["{game}/years/1/ledger"])
    },
    except: [end_of_year, correction],
  )
}
