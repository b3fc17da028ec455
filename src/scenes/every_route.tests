// Generated tests, which find each route by themselves.
import json
import server/access_test { Customer }
import server/request_search
import server/scenarios
import ../bay { Bed }
import ../main { with_server }
import ./helpers { Terms, log_in, motion_json, open_game, orders_json, sign_up }

// One customer has a game in its second year, a finished game, and a replay of that.
fn set_up_customer(name: Str) -> Customer {
  (host, spare) = (sign_up(name), log_in(name))
  (skipper, scientist) = (sign_up("{name}-skipper"), sign_up("{name}-scientist"))
  game = open_game(host, [host, skipper], scientist, title: "{name}'s bay")
  game.start()
  game.propose(scientist, 1, motion_json("catch_limit", "the_eddy", 100, 3))
  _ = scientist.put("{game}/years/1/motions/1", motion_json("catch_limit", "the_eddy", 200, 3))
  game.hand_in(game.skippers, 1, orders_json([("the_eddy", 20)], vote_for: [1], edition: 1))

  _ = scientist.post("{game}/years/1/surveys", `{"bed":"the_eddy","stations":4}`)
  advice = json.object().put("note", "{name}'s advice")
  _ = scientist.post("{game}/surveys/1/share", advice.finish())
  game.end_after_notice(1)
  for at, bed in Bed.all {
    game.propose(skipper, 2, motion_json("closure", "{bed.name}"))
    longer = motion_json("closure", "{bed.name}", years: 2)
    _ = skipper.put("{game}/years/2/motions/{at + 1}", longer)
  }

  for measure in ["smallest_ring", "tow_limit"] {
    game.propose(scientist, 2, motion_json(measure, value: 100))
    _ = scientist.put("{game}/years/2/motions/7", motion_json(measure, value: 90))
  }

  game.run_out_notice(host, 2)  // so that a generated request can end this year

  finished = open_game(host, [host], title: "{name}'s cove", terms: Terms { years: 1 })
  finished.start()
  finished.end(1)
  for page in ["debrief", "years/1/ledger"] { _ = host.get("{finished}/{page}") }
  _ = open_game(host, [host], title: "{name}'s replay", replay_of: finished.id)
  Customer {
    people: [host, skipper, scientist],
    leavers: [(spare, spare.new_request("POST", "/logout", ""))],
  }
}

test "each route keeps games apart" with scenarios {
  set_time_limit(5m)
  access_test.run(with_server, set_up_customer, [
    :shared("/bay"),
    :shared_input("POST /seats", "code"),  // A code works for whoever the host gives it to.
  ])
}

test "no sequence of requests breaks a rule" (seed: request_search.Seed) with scenarios {
  set_time_limit(120s)
  request_search.run(with_server, seed, set_up_customer)
}
