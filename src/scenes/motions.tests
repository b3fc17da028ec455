// Making motions, and voting on them.
import tasks
import server/scenarios
import ../main { with_server }
import ./helpers { Party, Terms, expect_refusal, motion_json, orders_json, set_sail, sign_up }

test "players' motions are numbered from 1 each year, and the whole game can read them"
    with scenarios {
  with_server(() => {
    Party { ann, sue, hal, game, .. } = set_sail()
    path = "{game}/years/1/motions"
    first = sue.post(path, `{"measure":"smallest_ring","value":100,"years":2}`)
    second = ann.post(path, `{"measure":"closure","bed":"the_eddy","years":0}`)
    expect first.status() == 201
    expect first.body == `{"number":1,"by":"sue","measure":"smallest_ring","value":100,"years":2}`
    expect second.body == `{"number":2,"by":"ann","measure":"closure","bed":"the_eddy","years":0}`
    for reader in [ann, sue, hal] {
      expect reader.get(path).json_at("motions") == "[{first.body},{second.body}]"
    }

    (motion, next_year, stranger) =
      (motion_json("tow_limit", value: 10), "{game}/years/2/motions", sign_up("eve"))
    expect_refusal(ann.post(next_year, motion), 409, "wrong_year")
    expect_refusal(hal.post(path, motion), 403, "not_your_role")
    expect stranger.post(path, motion).status() == 404 and stranger.get(path).status() == 404
    expect ann.get(next_year).json_at("motions") == "[]"

    game.end(1)
    expect_refusal(ann.post(path, motion), 409, "wrong_year")
    expect ann.post(next_year, motion).int_at("number") == 1
  })
}

test "a motion needs the bed and the value that its measure takes, and no others" with scenarios {
  with_server(() => {
    Party { ann, bob, game, .. } = set_sail(terms: Terms { tow_limit: 1000 })
    path = "{game}/years/1/motions"
    malformed = [
      motion_json("catch_limit", value: 500),
      motion_json("closure"),
      motion_json("closure", years: 0),
      motion_json("closure", "atlantis"),
      motion_json("tow_limit", "the_eddy", 10),
      motion_json("smallest_ring", "the_eddy", years: 0),
      motion_json("closure", "the_eddy", 1),
      motion_json("catch_limit", "the_eddy"),
      motion_json("smallest_ring", years: 2),
      motion_json("tow_limit", value: 0, years: 0),
      motion_json("tow_limit", value: 10, years: 11),
      motion_json("tow_limit", value: 10, years: -1),
      motion_json("quota", value: 10),
      `{"measure":"tow_limit","value":10}`,
    ]
    _ = bob.post(path, motion_json("closure", "the_eddy"))
    for motion in malformed {
      expect ann.post(path, motion).status() == 400
      expect bob.put("{path}/1", motion).status() == 400
    }

    ranges: List<(Str, Text?, Int, Int)> = [
      ("catch_limit", "the_eddy", 1, 10_000_000),
      ("smallest_ring", none, 60, 120),
      ("tow_limit", none, 0, 1_000),
    ]
    for (measure, bed, least, most) in ranges {
      for (value, status) in [(least - 1, 400), (least, 201), (most, 201), (most + 1, 400)] {
        expect ann.post(path, motion_json(measure, bed, value, 10)).status() == status
      }
    }
  })
}

test "a motion can't loosen the terms" with scenarios {
  with_server(() => {
    Party { sue, game, .. } = set_sail(terms: Terms { smallest_ring_mm: 90 })
    path = "{game}/years/1/motions"
    for (measure, loosest, looser) in [("tow_limit", 150, 151), ("smallest_ring", 90, 89)] {
      expect_refusal(sue.post(path, motion_json(measure, value: looser)), 409, "beyond_terms")
      expect sue.post(path, motion_json(measure, value: loosest)).status() == 201
    }
  })
}

test "each player has six motions a year" with scenarios {
  with_server(() => {
    Party { ann, bob, game, .. } = set_sail()
    (path, motion) = ("{game}/years/1/motions", motion_json("tow_limit", value: 150))
    for _ in 0..6 { expect ann.post(path, motion).status() == 201 }
    expect_refusal(ann.post(path, motion), 409, "too_many_motions")
    expect bob.post(path, motion).int_at("number") == 7

    game.end(1)
    expect ann.post("{game}/years/2/motions", motion).status() == 201
  })
}

test "motions that are sent together get their own numbers, and nobody gets a seventh"
    with scenarios {
  with_server(() => {
    Party { ann, game, .. } = set_sail()
    (path, motion) = ("{game}/years/1/motions", motion_json("tow_limit", value: 150))
    for _ in 0..5 { _ = ann.post(path, motion) }
    replies =
      simulate(only: [], () => tasks.map_index(4, i => game.skippers[i % 2].post(path, motion)))
    made = replies.filter(reply => reply.status() == 201)
    expect made.map(reply => reply.int_at("number")).sorted() == [6, 7, 8]
    expect made.count(reply => reply.text_at("by") == "ann") == 1
  })
}

test "a motion's votes are counted as the year ends, and moving isn't voting" with scenarios {
  with_server(() => {
    Party { ann, bob, cara, dan, game, .. } = set_sail()
    path = "{game}/years/1/motions"
    for bed in ["the_eddy", "south_gut"] { _ = dan.post(path, motion_json("closure", bed)) }
    game.hand_in([ann, bob], 1, orders_json(vote_for: [1, 2, 2]))
    game.hand_in([cara], 1, orders_json(vote_for: [1]))
    expect not ann.get(path).contains("votes_for")
    expect not ann.get(path).contains("adopted")

    game.end(1)
    expect game.verdicts(1) == [(3, true), (2, false)]
    expect ann.get(path).json_at("motions.1.adopted") == "false"
  })
}

test "orders that vote for an unknown motion are refused, and the earlier ones stand"
    with scenarios {
  with_server(() => {
    Party { ann, game, .. } = set_sail()
    path = "{game}/years/1/orders"
    for at in 0..7 {
      game.propose(game.skippers[at / 6], 1, motion_json("tow_limit", value: 150))
    }

    expect ann.put(path, orders_json(vote_for: [7, 1, 7])).body == orders_json(vote_for: [7, 1])
    for unknown in [8, 0, -1, Int.max_value()] {
      expect_refusal(ann.put(path, orders_json(vote_for: [2, unknown])), 409, "no_such_motion")
    }

    expect ann.get(path).body == orders_json(vote_for: [7, 1])
    game.end(1)
    expect_refusal(
      ann.put("{game}/years/2/orders", orders_json(vote_for: [1])),
      409,
      "no_such_motion",
    )
  })
}

test "a vote that races the end of the year is either counted or refused" with scenarios {
  with_server(() => {
    Party { ann, bob, cara, hal, game, .. } = set_sail()
    game.propose(ann, 1, motion_json("closure", "the_eddy"))
    game.hand_in([ann, bob], 1, orders_json(vote_for: [1]))
    replies = simulate(only: [], () => tasks.map_index(2, i => match i {
      0 => cara.put("{game}/years/1/orders", orders_json(vote_for: [1]))
      else => hal.post("{game}/years/1/end", "")
    }))

    outcome = (replies[0].status(), game.verdicts(1)[0], game.shows("closed_beds"))
    expect outcome == (200, (3, true), `["the_eddy"]`) or outcome == (409, (2, false), "[]")
  })
}
