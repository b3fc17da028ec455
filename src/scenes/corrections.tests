// Correcting a motion, and what that does to the votes on it and to who is ready.
import tasks
import server/scenarios { Reply, TestClient, power_loss, start, wait }
import ../main { with_server }
import ./helpers {
  Game, Party, Terms, catch_limit_json, expect_refusal, motion_json, orders_json, set_sail, sign_up,
}

// Sue has moved a catch limit of 500 kg and a tow limit, and Ann, Bob and Cara have voted for both.
fn set_sail_and_vote() -> Party {
  party = set_sail()
  Party { ann, bob, cara, sue, game, .. } = party
  game.propose(sue, 1, catch_limit_json(500))
  game.propose(sue, 1, motion_json("tow_limit", value: 100))
  game.hand_in([ann, bob, cara], 1, orders_json(close: ["south_gut"], vote_for: [1, 2]))
  party
}

// Corrects year 1's first motion to a catch limit of this many kilograms.
fn correct_limit(mover: TestClient, game: Game, limit_kg: Int) -> Reply {
  mover.put("{game}/years/1/motions/1", catch_limit_json(limit_kg))
}

test "a corrected motion keeps its number, its mover and its place, and is adopted in its new form"
    with scenarios {
  with_server(() => {
    Party { ann, bob, cara, sue, hal, game, .. } = set_sail()
    path = "{game}/years/1/motions"
    _ = sue.post(path, catch_limit_json(50))
    anns = ann.post(path, motion_json("closure", "the_eddy"))
    corrected = sue.put("{path}/1", catch_limit_json(500))
    limit = `"measure":"catch_limit","bed":"middle_ground","value":500`
    shown = `{"number":1,"by":"sue",` + limit + `,"years":3,"corrections":1`
    expect corrected.status() == 200 and corrected.body == shown + "}"
    expect hal.get(path).json_at("motions") == "[{corrected.body},{anns.body}]"
    expect not hal.get(path).json_at("motions.1").contains("corrections")

    game.hand_in([ann, bob, cara], 1, orders_json(vote_for: [1], edition: 1))
    game.end(1)
    expect hal.get(path).json_at("motions.0") == shown + `,"votes_for":3,"adopted":true}`
    expect game.shows("measures") == "[\{" + limit + `,"last_year":4}]`
  })
}

test "a correction replaces the whole form, and is counted only if it changes it" with scenarios {
  with_server(() => {
    Party { ann, game, .. } = set_sail()
    path = "{game}/years/1/motions"
    form = motion_json("closure", "the_eddy", years: 5)
    made = ann.post(path, form)
    expect ann.put("{path}/1", form).body == made.body

    for _ in 0..2 {
      reply = ann.put("{path}/1", motion_json("tow_limit", value: 80, years: 2))
      expect reply.status() == 200
      expect reply.body
        == `{"number":1,"by":"ann","measure":"tow_limit","value":80,"years":2,"corrections":1}`
    }

    expect ann.put("{path}/1", motion_json("tow_limit", years: 0)).body
      == `{"number":1,"by":"ann","measure":"tow_limit","years":0,"corrections":2}`
    expect ann.put("{path}/1", form).int_at("corrections") == 3
  })
}

test "a correction isn't one of the six motions, and works after saying ready" with scenarios {
  with_server(() => {
    Party { ann, bob, game, .. } = set_sail()
    (path, motion) = ("{game}/years/1/motions", motion_json("tow_limit", value: 150))
    for _ in 0..5 { _ = ann.post(path, motion) }
    for tows in 1..=3 {
      expect ann.put("{path}/1", motion_json("tow_limit", value: tows)).int_at("corrections")
        == tows
    }

    sixth = ann.post(path, motion)
    expect sixth.status() == 201 and sixth.int_at("number") == 6
    expect_refusal(ann.post(path, motion), 409, "too_many_motions")
    game.say_ready([ann], 1)
    expect ann.put("{path}/6", motion_json("tow_limit", value: 9)).int_at("corrections") == 1
    expect bob.post(path, motion).int_at("number") == 7
  })
}

test "a correction is checked as a new motion is, and a refused one changes nothing"
    with scenarios {
  with_server(() => {
    Party { ann, game, .. } = set_sail(terms: each(Terms {}, Terms { smallest_ring_mm: 90 }))
    path = "{game}/years/1/motions"
    made = ann.post(path, motion_json("tow_limit", value: 100, years: 2))
    send = "{path}/1"
    expect_refusal(
      ann.put(send, motion_json("tow_limit", value: 151, years: 2)),
      409,
      "beyond_terms",
    )
    expect ann.put(send, motion_json("tow_limit", "the_eddy", 100, 2)).status() == 400
    expect ann.put(send, motion_json("tow_limit", value: 100, years: 11)).status() == 400
    if game.shows("terms.smallest_ring_mm") == "90" {
      expect_refusal(ann.put(send, motion_json("smallest_ring", value: 89)), 409, "beyond_terms")
    }

    expect ann.get(path).json_at("motions") == "[{made.body}]"
    expect ann.put(send, motion_json("tow_limit", value: 150, years: 2)).status() == 200
  })
}

test "only its mover corrects a motion, and only while its year is open" with scenarios {
  with_server(() => {
    Party { ann, bob, sue, hal, game, .. } = set_sail()
    (path, good) = ("{game}/years/1/motions", motion_json("tow_limit", value: 80))
    made = ann.post(path, motion_json("tow_limit", value: 100))
    for other in [bob, sue] {
      expect_refusal(other.put("{path}/1", good), 403, "not_your_motion")
    }

    expect_refusal(hal.put("{path}/1", good), 403, "not_your_role")
    expect sign_up("eve").put("{path}/1", good).status() == 404
    for number in [0, 2, -1, Int.max_value()] {
      expect ann.put("{path}/{number}", good).status() == 404
    }

    expect_refusal(ann.put("{game}/years/2/motions/1", good), 409, "wrong_year")
    expect ann.get(path).json_at("motions") == "[{made.body}]"

    game.end(1)
    list = ann.get(path)
    expect_refusal(ann.put("{path}/1", good), 409, "wrong_year")
    expect ann.put("{game}/years/2/motions/1", good).status() == 404
    expect ann.get(path).body == list.body
  })
}

test "a correction with several faults is refused for one at a time" with scenarios {
  with_server(() => {
    Party { ann, bob, hal, game, .. } = set_sail()
    game.propose(ann, 1, motion_json("closure", "the_eddy"))
    (eve, unborn) = (sign_up("eve"), "{game}/years/2/motions/2")
    expect eve.put(unborn, motion_json("tow_limit", "the_eddy", 151, 3)).status() == 400

    form = motion_json("tow_limit", value: 151, years: 3)
    expect eve.put(unborn, form).status() == 404
    expect_refusal(hal.put(unborn, form), 403, "not_your_role")
    expect_refusal(bob.put(unborn, form), 409, "wrong_year")
    expect bob.put("{game}/years/1/motions/2", form).status() == 404
    expect_refusal(bob.put("{game}/years/1/motions/1", form), 403, "not_your_motion")
    expect_refusal(ann.put("{game}/years/1/motions/1", form), 409, "beyond_terms")
  })
}

test "a mover can correct only until notice is given, and the host can't do it for them"
    with scenarios {
  with_server(() => {
    Party { ann, bob, game, .. } = set_sail(host: :ann, terms: Terms { notice_seconds: 30 })
    (path, good) = ("{game}/years/1/motions", motion_json("tow_limit", value: 80))
    _ = bob.post(path, motion_json("tow_limit", value: 8))
    expect_refusal(ann.put("{path}/1", good), 403, "not_your_motion")
    expect bob.put("{path}/1", good).int_at("corrections") == 1
    may_end_at = ann.post("{game}/years/1/end", "").text_at("may_end_at")
    expect_refusal(ann.put("{path}/1", good), 403, "not_your_motion")
    expect_refusal(bob.put("{path}/1", motion_json("tow_limit", value: 8)), 409, "notice_given")
    expect bob.get(game.path).text_at("may_end_at") == may_end_at
  })
}

test "a year that has notice takes new motions, but no corrections" with scenarios {
  with_server(() => {
    Party { ann, bob, game, .. } = set_sail(host: :ann, terms: Terms { notice_seconds: 30 })
    (path, other) = ("{game}/years/1/motions", motion_json("tow_limit", value: 80))
    _ = ann.post(path, catch_limit_json(500))
    game.say_ready([bob], 1)
    expect ann.post("{game}/years/1/end", "").status() == 202
    (list, shown) = (bob.get(path), bob.get(game.path))

    wait(each(0s, 30s))
    expect_refusal(ann.put("{path}/1", other), 409, "notice_given")
    expect_refusal(ann.put("{path}/1", catch_limit_json(500)), 409, "notice_given")
    expect_refusal(ann.put("{path}/1", motion_json("tow_limit", value: 151)), 409, "beyond_terms")
    expect_refusal(bob.put("{path}/1", other), 403, "not_your_motion")
    expect ann.put("{path}/2", other).status() == 404
    expect bob.get(path).body == list.body and bob.get(game.path).body == shown.body
    expect ann.post(path, other).status() == 201 and bob.get(game.path).body == shown.body

    wait(30s)
    expect ann.post("{game}/years/1/end", "").status() == 204
    game.propose(ann, 2, catch_limit_json(500))
    expect ann.put("{game}/years/2/motions/1", other).int_at("corrections") == 1
  })
}

test "a mover can't bind the fleet to a form that it didn't vote for" with scenarios {
  with_server(() => {
    Party { ann, sue, game, .. } = set_sail_and_vote()
    game.say_ready(game.skippers, 1)
    swapped = each(
      catch_limit_json(50),
      motion_json("catch_limit", "middle_ground", 500, 10),
      motion_json("catch_limit", "the_eddy", 500, 3),
      motion_json("closure", "middle_ground", years: 3),
    )
    expect sue.put("{game}/years/1/motions/1", swapped).status() == 200
    power_loss()
    start([])
    expect ann.get("{game}/years/1/orders").body == orders_json(close: ["south_gut"], vote_for: [2])

    game.say_ready(game.skippers + [sue], 1)
    expect game.verdicts(1) == [(0, false), (3, true)]
    expect game.shows("measures") == `[{"measure":"tow_limit","value":100,"last_year":2}]`
    expect game.shows("closed_beds") == `["south_gut"]`
  })
}

test "a vote counts just if its motion ends in the form that it was cast for" with scenarios {
  with_server(() => {
    Party { cara, dan, sue, game, .. } = set_sail_and_vote()
    _ = correct_limit(sue, game, 500)
    _ = correct_limit(sue, game, 50)
    game.hand_in([cara, dan], 1, orders_json(vote_for: [1], edition: 1))

    // Ann and Bob are for 500 kg, and Cara and Dan for 50.
    (last_kg, backers) = each((500, [0, 1]), (50, [2, 3]), (5, List<Int>()))
    _ = correct_limit(sue, game, 7)
    _ = correct_limit(sue, game, last_kg)
    for boat, skipper in game.skippers {
      shown = skipper.get("{game}/years/1/orders")
      expect shown.contains(`"vote_for":[1`) == backers.has(boat)
    }

    game.end(1)
    expect game.verdicts(1) == [(backers.size, false), (2, false)]
  })
}

test "orders that vote for a form that has since been corrected are refused" with scenarios {
  with_server(() => {
    Party { ann, bob, cara, dan, game, .. } = set_sail()
    (list, orders) = ("{game}/years/1/motions", "{game}/years/1/orders")
    game.propose(ann, 1, catch_limit_json(500))
    expect bob.get(list).int_at("edition") == 0
    game.hand_in([bob], 1, orders_json([("middle_ground", 10)], vote_for: [1]))
    expect ann.put("{list}/1", motion_json("tow_limit", value: 0, years: 10)).status() == 200
    expect bob.get(list).int_at("edition") == 1
    for skipper in [bob, cara, dan] {
      expect_refusal(
        skipper.put(orders, orders_json([("middle_ground", 20)], vote_for: [1])),
        409,
        "motion_changed",
      )
    }

    expect bob.get(orders).body == orders_json([("middle_ground", 10)])
    for skipper in [cara, dan] { expect skipper.get(orders).status() == 404 }
    game.end(1)
    expect game.verdicts(1) == [(0, false)] and game.shows("measures") == "[]"
    expect bob.get(list).int_at("edition") == 1
    expect bob.get("{game}/years/2/motions").int_at("edition") == 0
  })
}

test "orders name the edition that was read, and a later motion is voted for in its first form"
    with scenarios {
  with_server(() => {
    Party { ann, bob, dan, sue, game, .. } = set_sail()
    (list, orders) = ("{game}/years/1/motions", "{game}/years/1/orders")
    game.propose(ann, 1, motion_json("closure", "the_eddy"))
    _ = sue.post(list, catch_limit_json(500))
    _ = sue.put("{list}/2", motion_json("tow_limit", value: 80))
    _ = dan.post(list, motion_json("closure", "south_gut"))

    expect bob.put(orders, orders_json(vote_for: [1, 3])).status() == 200
    expect_refusal(bob.put(orders, orders_json(vote_for: [1, 2])), 409, "motion_changed")
    informed = orders_json(vote_for: [1, 2], edition: 1)
    expect bob.put(orders, informed).body == informed
    for (numbers, edition) in [([1, 2][..], 2), ([1, 2][..0], 2), ([1, 2][..1], Int.max_value())] {
      expect_refusal(
        bob.put(orders, orders_json(vote_for: numbers, edition: edition)),
        409,
        "motion_changed",
      )
    }

    expect bob.put(orders, orders_json(vote_for: [1, 2], edition: -1)).status() == 400
    expect_refusal(bob.put(orders, orders_json(vote_for: [2, 4])), 409, "no_such_motion")
    expect bob.get(orders).body == informed

    _ = sue.put("{list}/2", catch_limit_json(500))
    expect bob.get(list).int_at("edition") == 2
    for edition in [0, 2] {
      game.hand_in([bob], 1, orders_json(vote_for: [2], edition: edition))
    }

    expect_refusal(bob.put(orders, orders_json(vote_for: [2], edition: 1)), 409, "motion_changed")

    _ = dan.put("{list}/3", catch_limit_json(500))
    expect_refusal(bob.put(orders, orders_json(vote_for: [3])), 409, "motion_changed")
  })
}

// Each list that Ann reads is kept. After each of three corrections, to either motion and to either
// of two values, she votes by every list that she has.
test "a vote is taken just if its motion is as the skipper read it, whenever that was"
    with scenarios {
  with_server(() => {
    Party { ann, sue, game, .. } = set_sail(host: :ann, skippers: 2)
    (path, orders) = ("{game}/years/1/motions", "{game}/years/1/orders")
    for _ in 0..2 { _ = sue.post(path, motion_json("tow_limit", value: 10)) }
    var lists: List<Reply> = [ann.get(path)]
    for _ in 0..3 {
      _ = sue.put("{path}/{each(1, 2)}", motion_json("tow_limit", value: each(10, 20)))
      now = ann.get(path)
      if now.body != lists[lists.size - 1].body { lists.push(now) }
      expect now.int_at("edition") == lists.size - 1
      for edition, list in lists {
        for at in 0..2 {
          sent = orders_json(vote_for: [at + 1], edition: edition)
          reply = ann.put(orders, sent)
          if list.int_at("motions.{at}.value") == now.int_at("motions.{at}.value") {
            expect reply.body == sent and ann.get(orders).body == sent
          } else {
            expect_refusal(reply, 409, "motion_changed")
          }
        }
      }
    }
  })
}

test "votes that race a correction are refused or set aside, and never count for its form"
    with scenarios {
  with_server(() => {
    Party { ann, sue, game, .. } = set_sail_and_vote()
    path = "{game}/years/1/orders"
    replies = simulate(only: [], () => tasks.map_index(3, i => match i {
      0 => correct_limit(sue, game, 50)
      else => game.skippers[i].put(path, orders_json(vote_for: [1]))
    }))

    expect replies[0].status() == 200
    for boat in 1..3 {
      if replies[boat].status() == 200 {
        expect not game.skippers[boat].get(path).contains("vote_for")
      } else {
        expect_refusal(replies[boat], 409, "motion_changed")
        expect game.skippers[boat].get(path).json_at("vote_for") == "[2]"
      }
    }

    expect ann.get(path).json_at("vote_for") == "[2]"
    game.end(1)
    expect game.verdicts(1)[0] == (0, false)
  })
}

test "corrections that race the end of the year either are refused or set the earlier votes aside"
    with scenarios {
  with_server(() => {
    Party { sue, hal, game, .. } = set_sail_and_vote()
    replies = simulate(only: [], () => tasks.map_index(3, i => match i {
      2 => hal.post("{game}/years/1/end", "")
      else => correct_limit(sue, game, 50 + i)
    }))

    made = replies[..2].filter(reply => reply.status() != 409)
    expect made.map(reply => reply.int_at("corrections")).sorted() == [1, 2][..made.size]
    shown = hal.get("{game}/years/1/motions")
    expect shown.int_at("motions.0.value")
      == (made.max_by(reply => reply.int_at("corrections"))?.int_at("value") else 500)
    expect game.verdicts(1)[0] == if made.is_empty() { (3, true) } else { (0, false) }
  })
}

test "after a late correction, the skippers have time to vote again" with scenarios {
  with_server(() => {
    Party { ann, bob, cara, sue, game, .. } = set_sail()
    game.propose(sue, 1, catch_limit_json(500))
    if each(true, false) { game.hand_in(game.skippers, 1, orders_json(vote_for: [1])) }
    game.say_ready(game.skippers, 1)
    expect correct_limit(sue, game, 500).status() == 200
    expect game.ready_players() == ["ann", "bob", "cara", "dan"]

    expect correct_limit(sue, game, 520).status() == 200
    game.say_ready([sue], 1)
    expect game.shows("year") == "1" and game.ready_players() == ["sue"]

    game.hand_in([ann, bob, cara], 1, orders_json(vote_for: [1], edition: 1))
    game.say_ready(game.skippers, 1)
    expect game.verdicts(1) == [(3, true)] and game.shows("measures.0.value") == "520"
  })
}

test "a correction leaves the scientist and the orders alone, and a host owes notice again"
    with scenarios {
  with_server(() => {
    Party { ann, bob, sue, game, .. } = set_sail(host: :ann, skippers: 2)
    (mover, orders) = (each(ann, bob, sue), orders_json([("the_eddy", 10)]))
    game.propose(mover, 1, catch_limit_json(500))
    game.hand_in([bob], 1, orders)
    game.say_ready([bob, sue], 1)
    expect mover.put("{game}/years/1/motions/1", motion_json("closure", "the_eddy")).status() == 200
    power_loss()
    start([])
    expect game.ready_players() == ["sue"] and bob.get("{game}/years/1/orders").body == orders
    expect ann.post("{game}/years/1/end", "").status() == 202
  })
}

test "a correction that races the last ready either is refused or keeps the year open"
    with scenarios {
  with_server(() => {
    Party { ann, bob, cara, dan, sue, game, .. } = set_sail_and_vote()
    game.say_ready([bob, cara, dan, sue], 1)
    replies = simulate(only: [], () => tasks.map_index(2, i => match i {
      0 => correct_limit(sue, game, 520)
      else => ann.post("{game}/years/1/ready", "")
    }))

    if replies[0].status() == 200 {
      expect game.shows("year") == "1"
      expect game.ready_players().filter(name => name != "ann") == ["sue"]
    } else {
      expect_refusal(replies[0], 409, "wrong_year")
      expect game.verdicts(1)[0] == (3, true)
    }
  })
}
