// Handing in orders, and what they land and close.
import server/scenarios { wait }
import ../main { with_server }
import ./helpers { Party, Terms, expect_refusal, orders_json, set_sail }

test "orders have to keep to the game's terms, and the last good ones stand" with scenarios {
  with_server(() => {
    Party { ann, bob, sue, game, .. } =
      set_sail(host: :ann, skippers: 2, terms: Terms { tow_limit: 50, smallest_ring_mm: 90 })
    path = "{game}/years/1/orders"
    last_good = orders_json([("the_eddy", 50)], close: ["south_gut"], ring_mm: 90)
    expect bob.put(path, orders_json([("outer_bank", 1)])).status() == 200
    expect bob.put(path, last_good).status() == 200

    expect bob.put(path, orders_json([("the_eddy", 50)], ring_mm: 89)).contains("ring_too_small")
    expect bob.put(path, orders_json([("the_eddy", 50), ("south_gut", 1)]))
      .contains("too_many_tows")
    expect bob.put(path, orders_json([("the_eddy", 1), ("the_eddy", 1)])).contains("bed_repeated")
    expect bob.put(path, orders_json([("the_eddy", -1)])).status() == 400
    expect bob.put(path, orders_json([("atlantis", 1)])).status() == 400
    expect bob.put("{game}/years/2/orders", orders_json([("the_eddy", 1)])).contains("wrong_year")
    expect sue.put(path, orders_json([("the_eddy", 1)])).status() == 403

    expect bob.get(path).body == last_good
    expect ann.get(path).status() == 404
  })
}

test "a member who has used up their writes can still read, and soon write again" with scenarios {
  set_time_limit(120s)
  with_server(() => {
    Party { ann, bob, game, .. } = set_sail(host: :ann, skippers: 2)
    (path, orders) = ("{game}/years/1/orders", orders_json([("the_eddy", 10)]))

    // Bob has made one write, to take his seat. A few more come back while the loop runs.
    var made = 1
    while made < 6_000 and bob.put(path, orders).status() == 200 { made += 1 }
    expect 5_000 <= made <= 5_005

    expect bob.post("{game}/years/1/ready", "").status() == 429
    expect bob.get(path).body == orders and ann.put(path, orders).status() == 200
    wait(18s)
    expect bob.post("{game}/years/1/ready", "").status() == 204
  })
}

test "boats on one bed share its catch by their tows, whoever was first" with scenarios {
  with_server(() => {
    Party { ann, bob, sue, game, .. } = set_sail(host: :ann, skippers: 2)
    boats = [(ann, 10), (bob, 30)]
    for (boat, tows) in each(boats[..].sorted_by(it => it.1), boats.reversed()) {
      game.hand_in([boat], 1, orders_json([("the_eddy", tows)]))
    }

    expect bob.post("{game}/years/1/end", "").status() == 403
    game.end_after_notice(1)

    (anns, bobs) = (ann.get("{game}/logbook"), bob.get("{game}/logbook"))
    for age in 0..10 {
      caught = "entries.0.trips.0.caught_by_age.{age}"
      expect bobs.int_at(caught) / 3 == anns.int_at(caught)
    }

    expect bobs.int_at("entries.0.trips.0.sales") > 0
    expect bobs.int_at("balance") == bobs.int_at("entries.0.trips.0.sales") - 11_000
    landed = anns.int_at("entries.0.trips.0.meat_kg") + bobs.int_at("entries.0.trips.0.meat_kg")
    expect landed <= sue.get("{game}/years").int_at("years.0.fleet_meat_kg") <= landed + 1
    expect sue.get("{game}/logbook").status() == 403
  })
}

test "a vote closes a bed for the next year only" with scenarios {
  with_server(() => {
    Party { ann, bob, game, .. } = set_sail(host: :ann, skippers: 2, terms: Terms { years: 3 })
    game.hand_in([ann], 1, orders_json([("the_eddy", 10)], close: ["the_eddy", "south_gut"]))
    game.hand_in([bob], 1, orders_json([("the_eddy", 10)], close: ["the_eddy"]))
    game.end_after_notice(1)
    expect bob.get(game.path).json_at("closed_beds") == `["the_eddy"]`
    expect bob.get("{game}/years").json_at("years.0.votes.5")
      == `{"bed":"south_gut","votes_to_close":1}`
    expect bob.put("{game}/years/2/orders", orders_json([("the_eddy", 1)])).contains("bed_closed")

    // Nobody sails or votes in the second year.
    game.end_after_notice(2)
    expect bob.get("{game}/logbook").int_at("entries.size") == 1
    expect bob.put("{game}/years/3/orders", orders_json([("the_eddy", 1)])).status() == 200

    game.end_after_notice(3)
    expect bob.get(game.path).text_at("status") == "finished"
    expect ann.post("{game}/years/{each(3, 4)}/end", "").contains("wrong_year")
  })
}

test "orders with several faults are refused for one at a time" with scenarios {
  with_server(() => {
    Party { ann, game, .. } = set_sail(terms: Terms { smallest_ring_mm: 90 })
    game.hand_in([ann], 1, orders_json(close: ["the_eddy"]))
    game.end(1)

    tries: List<(Int, Int, List<Int>, Str)> = [
      (89, 151, [1], "ring_too_small"),
      (90, 151, [1], "too_many_tows"),
      (90, 150, [1], "bed_closed"),
      (90, 0, [1], "no_such_motion"),
      (90, 0, [], "motion_changed"),
    ]
    for (ring, tows, votes, code) in tries {
      orders = orders_json([("the_eddy", tows)], vote_for: votes, edition: 1, ring_mm: ring)
      expect_refusal(ann.put("{game}/years/2/orders", orders), 409, code)
    }

    game.hand_in([ann], 2, orders_json([("the_eddy", 0)], vote_for: [], ring_mm: 90))
    game.end(2)
    expect ann.get("{game}/logbook").json_at("entries.1")
      == `{"year":2,"ring_mm":90,"trips":[],"profit":0}`
  })
}

test "orders can be replaced after saying ready, and don't carry over" with scenarios {
  with_server(() => {
    Party { ann, game, .. } = set_sail(terms: Terms { years: 2 })
    game.hand_in([ann], 1, orders_json([("middle_ground", 10)]))
    game.say_ready([ann], 1)
    game.hand_in([ann], 1, orders_json([("the_eddy", 20)]))
    expect game.ready_players() == ["ann"]

    game.end(1)
    expect ann.get("{game}/years/2/orders").status() == 404
    game.end(2)
    log = ann.get("{game}/logbook")
    expect log.int_at("entries.size") == 1 and log.int_at("entries.0.trips.size") == 1
    expect log.text_at("entries.0.trips.0.bed") == "the_eddy"
      and log.int_at("entries.0.trips.0.tows") == 20
  })
}
