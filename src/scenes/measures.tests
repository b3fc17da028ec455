// The measures that motions bring into force. Catch limits have a file of their own.
import json
import server/scenarios { TestClient, power_loss, start }
import ../main { with_server }
import ./helpers {
  Game, Party, Terms, expect_refusal, game_json, motion_json, orders_json, set_sail,
}

test "a smallest ring applies from the next year, for as long as was voted" with scenarios {
  with_server(() => {
    Party { ann, bob, cara, dan, sue, game, .. } = set_sail()
    game.propose(sue, 1, motion_json("smallest_ring", value: 100, years: 2))
    game.hand_in([ann, bob, cara], 1, orders_json(vote_for: [1]))
    game.hand_in([dan], 1, orders_json([("the_eddy", 10)], ring_mm: 60))
    expect game.shows("measures") == "[]"
    game.end(1)
    expect game.verdicts(1) == [(3, true)]

    in_force = `[{"measure":"smallest_ring","value":100,"last_year":3}]`
    for year in 2..=3 {
      expect game.shows("measures") == in_force and game.shows("terms.smallest_ring_mm") == "60"
      refused = dan.put("{game}/years/{year}/orders", orders_json([("the_eddy", 10)], ring_mm: 99))
      expect_refusal(refused, 409, "ring_too_small")
      expect refused.text_at("message") == "Rings must be at least 100 mm."
      game.hand_in([dan], year, orders_json([("the_eddy", 10)], ring_mm: 100))
      game.end(year)
    }

    expect game.shows("measures") == "[]"
    game.hand_in([dan], 4, orders_json([("the_eddy", 10)], ring_mm: 60))
    game.end(4)
    reports = dan.get("{game}/years")
    expect List.filled_by(4, at => reports.json_at("years.{at}.measures"))
      == ["[]", in_force, in_force, "[]"]
  })
}

test "two skippers of four can close a bed for a year, but it takes three to close it for five"
    with scenarios {
  with_server(() => {
    Party { ann, bob, cara, dan, game, .. } = set_sail()
    is_backed = each(false, true)
    game.propose(ann, 1, motion_json("closure", "the_eddy", years: 5))
    game.hand_in([ann, bob], 1, orders_json(close: ["south_gut"], vote_for: [1, 1]))
    if is_backed { game.hand_in([cara], 1, orders_json(vote_for: [1])) }
    game.end(1)
    if not is_backed {
      expect game.verdicts(1) == [(2, false)] and game.shows("closed_beds") == `["south_gut"]`
      return
    }

    expect game.shows("closed_beds") == `["the_eddy","south_gut"]`
    for year in 2..=6 {
      refused = dan.put("{game}/years/{year}/orders", orders_json([("the_eddy", 1)]))
      expect_refusal(refused, 409, "bed_closed")
      game.end(year)
      expect game.shows("closed_beds") == if year < 6 { `["the_eddy"]` } else { "[]" }
    }

    expect ann.get("{game}/years").json_at("years.5.closed_beds") == `["the_eddy"]`
  })
}

// The tows are spread over two beds, since the limit is on their sum.
fn expect_tow_limit(skipper: TestClient, game: Game, year: Int, limit: Int) {
  replies = [limit, limit + 1].map(total => {
    orders = orders_json([("the_eddy", 1), ("south_gut", total - 1)])
    skipper.put("{game}/years/{year}/orders", orders)
  })

  expect replies[0].status() == 200
  expect_refusal(replies[1], 409, "too_many_tows")
  expect replies[1].text_at("message") == "A boat may make {limit} tows a year."
}

test "one motion on a subject is adopted, and replaces even a stricter and longer measure"
    with scenarios {
  with_server(() => {
    Party { ann, bob, cara, dan, game, .. } = set_sail()
    for (tows, years) in [(60, 3), (80, 2), (80, 4), (80, 4)] {
      game.propose(ann, 1, motion_json("tow_limit", value: tows, years: years))
    }

    game.propose(ann, 1, motion_json("tow_limit", years: 0))
    game.hand_in([ann, bob, cara], 1, orders_json(vote_for: [1, 2, 3, 4, 5]))
    game.hand_in([dan], 1, orders_json(vote_for: [2, 3, 4, 5]))
    game.end(1)
    expect game.verdicts(1) == [(3, false), (4, false), (4, true), (4, false), (4, false)]
    expect game.shows("measures") == `[{"measure":"tow_limit","value":80,"last_year":5}]`
    expect_tow_limit(ann, game, 2, 80)

    game.propose(ann, 2, motion_json("tow_limit", value: 120))
    game.hand_in(game.skippers, 2, orders_json(vote_for: [1]))
    game.end(2)
    expect_tow_limit(ann, game, 3, 120)
    game.end(3)
    expect_tow_limit(ann, game, 4, 150)
  })
}

test "a lift ends a closure, but doesn't undo the vote to close for a year" with scenarios {
  with_server(() => {
    Party { ann, bob, cara, game, .. } = set_sail()
    game.propose(ann, 1, motion_json("closure", "outer_bank", years: 5))
    game.hand_in(game.skippers, 1, orders_json(vote_for: [1]))
    game.end(1)
    expect game.shows("measures") == `[{"measure":"closure","bed":"outer_bank","last_year":6}]`

    // The second lift has nothing to end.
    close = each(List<Text>(), ["outer_bank"])
    game.propose(ann, 2, motion_json("closure", "outer_bank", years: 0))
    game.propose(ann, 2, motion_json("tow_limit", years: 0))
    game.hand_in([ann, bob, cara], 2, orders_json(close: close, vote_for: [1, 2]))
    game.end(2)
    expect game.verdicts(2) == [(3, true), (3, true)]
    expect game.shows("measures") == "[]" and game.shows("closed_beds") == json.encode(close)
    game.end(3)
    expect game.shows("closed_beds") == "[]"
  })
}

test "motions, votes and measures last through restarts, but not past the game or into a replay"
    with scenarios {
  with_server(() => {
    Party { ann, game, .. } = set_sail(terms: Terms { years: 2 })
    for year in 1..=2 {
      game.propose(ann, year, motion_json("closure", "the_eddy", years: 10))
      game.hand_in(game.skippers, year, orders_json(vote_for: [1]))
      power_loss()
      start([])
      if year == 2 { expect game.shows("measures.0.last_year") == "11" }
      game.end(year)
      expect game.verdicts(year) == [(4, true)]
    }

    expect game.shows("measures") == "[]" and game.shows("closed_beds") == "[]"
    made = ann.post("/games", game_json("Again", replay_of: game.id))
    replay = "/games/{made.text_at("id")}"
    expect ann.post("{replay}/years/1/motions", motion_json("closure", "the_eddy"))
      .contains("wrong_year")
    expect ann.post("{replay}/start", "").status() == 204
    expect made.json_at("measures") == "[]" and ann.get(replay).json_at("measures") == "[]"
  })
}
