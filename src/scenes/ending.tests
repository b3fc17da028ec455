// Ending a year: by everyone saying ready, by its host, or by the players whose host has gone.
import tasks
import time
import server/scenarios { TestClient, checkpoint, move_clock, power_loss, start, wait }
import ../bay { Bed }
import ../main { with_server }
import ./helpers {
  Game, Host, Party, Terms, catch_limit_json, expect_refusal, gather, motion_json, orders_json,
  set_sail, sign_up,
}

const short_notice = Terms { years: 3, notice_seconds: 30 }

test "the year ends once, when the last of the players is ready" with scenarios {
  with_server(() => {
    Party { ann, bob, sue, game, .. } = set_sail(host: :ann, skippers: 2)
    _ = simulate(
      only: [],
      () => tasks.map_index(4, i => [ann, bob][i % 2].post("{game}/years/1/ready", "")),
    )
    waiting = ann.get(game.path)
    expect waiting.int_at("year") == 1
    expect waiting.json_at("players.1.is_ready") == "true"
      and waiting.json_at("players.2.is_ready") == "false"

    expect sue.post("{game}/years/1/ready", "").status() == 204
    expect ann.get(game.path).int_at("year") == 2
      and ann.get(game.path).json_at("players.1.is_ready") == "false"
    expect sue.post("{game}/years/1/ready", "").contains("wrong_year")
  })
}

test "nobody waits for an observer" with scenarios {
  with_server(() => {
    Party { ann, hal, game, .. } = set_sail(skippers: 1, has_scientist: false)
    expect hal.post("{game}/years/1/ready", "").status() == 403
    game.say_ready([ann], 1)
    expect hal.get(game.path).int_at("year") == 2
  })
}

test "orders that race the end of the year are either fished or refused" with scenarios {
  with_server(() => {
    Party { ann, bob, sue, game, .. } = set_sail(host: :ann, skippers: 2)
    _ = bob.post("{game}/years/1/ready", "")
    replies = simulate(only: [], () => tasks.map_index(3, i => match i {
      0 => ann.post("{game}/years/1/ready", "")
      1 => sue.post("{game}/years/1/ready", "")
      else => bob.put("{game}/years/1/orders", orders_json([("the_eddy", 10)]))
    }))

    expect ann.get(game.path).int_at("year") == 2
    expect (replies[2].status(), bob.get("{game}/logbook").int_at("entries.size")) is (200, 1)
      | (409, 0)
  })
}

test "whatever fails, a year is fished once, with the orders that were acknowledged"
    with scenarios {
  with_server(() => {
    Party { ann, bob, game, .. } = set_sail(host: :ann, skippers: 2)
    game.run_out_notice(ann, 1)
    date = checkpoint().at
    sent = simulate(() => {
      reply = bob.put("{game}/years/1/orders", orders_json([("the_eddy", 10)]))
      _ = tasks.map_index(2, _ => ann.post("{game}/years/1/end", ""))
      reply
    })

    // A fault may have set the date back, to when the notice was still running.
    if checkpoint().at < date { move_clock(Duration.from_ms(date - checkpoint().at)) }
    _ = ann.post("{game}/years/1/end", "")
    expect ann.get(game.path).int_at("year") == 2
      and ann.get("{game}/years").int_at("years.size") == 1
    if sent.end is :status(200) { expect bob.get("{game}/logbook").int_at("entries.size") == 1 }
  })
}

test "a host who has no boat, or plays alone, ends a year at once" with scenarios {
  with_server(() => {
    host = each(Host.all)
    game = set_sail(host, skippers: 1, has_scientist: host is :sue).game
    game.end(1)
    expect game.shows("year") == "2"
  })
}

test "a host who is a skipper can't end a year before the others can fish and vote" with scenarios {
  with_server(() => {
    Party { ann, bob, game, .. } = set_sail(host: :ann, terms: short_notice)
    (orders, end) = ("{game}/years/1/orders", "{game}/years/1/end")
    _ = ann.put(
      orders,
      orders_json([("middle_ground", 100)], close: Bed.all.map(bed => "{bed.name}")),
    )
    notice = ann.post(end, "")
    expect bob.get(game.path).int_at("year") == 1
    expect notice.status() == 202 and notice.is_time_near("may_end_at", 30s)
    may_end_at = notice.text_at("may_end_at")
    expect bob.get(game.path).text_at("may_end_at") == may_end_at
    expect ann.get("{game}/logbook").int_at("entries.size") == 0
    expect ann.get("{game}/years").int_at("years.size") == 0

    wait(10s)
    expect_refusal(ann.post(end, ""), 409, "notice_running")
    expect bob.get(game.path).text_at("may_end_at") == may_end_at
    expect bob.put(orders, orders_json([("middle_ground", 100)])).status() == 200

    wait(20s)
    expect ann.post(end, "").status() == 204
    expect ann.get("{game}/logbook").int_at("balance") > 0
    expect ann.get("{game}/logbook").body == bob.get("{game}/logbook").body
    expect bob.get("{game}/years").int_at("years.0.voters") == 2

    // Each vote was a tie, and the notice was for one year only.
    next = bob.get(game.path)
    expect next.int_at("year") == 2 and next.json_at("closed_beds") == "[]"
    expect not next.contains("may_end_at")
    expect ann.post("{game}/years/2/end", "").status() == 202
  })
}

test "notice lasts through a restart, and ends no year by itself" with scenarios {
  with_server(() => {
    Party { ann, cara, game, .. } = set_sail(host: :ann, terms: short_notice)
    may_end_at = ann.post("{game}/years/1/end", "").text_at("may_end_at")
    power_loss()
    start([])
    expect cara.get(game.path).text_at("may_end_at") == may_end_at
    expect ann.post("{game}/years/1/end", "").contains("notice_running")

    wait(90s)
    expect cara.get(game.path).int_at("year") == 1
      and cara.get(game.path).text_at("may_end_at") == may_end_at
    expect cara.put("{game}/years/1/orders", orders_json([("the_eddy", 10)])).status() == 200
    expect ann.post("{game}/years/1/end", "").status() == 204
    expect cara.get("{game}/logbook").int_at("entries.0.trips.0.meat_kg") > 0
  })
}

// A request arrives up to 1 ms after it's sent, so src/years.tests has the exact moment.
test "notice runs out at the time that it gave" with scenarios {
  with_server(() => {
    seconds = each(30, 604_800)
    Party { ann, game, .. } =
      set_sail(host: :ann, skippers: 2, terms: Terms { years: 1, notice_seconds: seconds })
    due = Moment.from_ms(checkpoint().at) + Duration.from_seconds(seconds)
    notice = ann.post("{game}/years/1/end", "")
    may_end_at = time.parse(notice.text_at("may_end_at")) else panic("it isn't a time")
    expect due <= may_end_at <= due + 1ms

    early = each(2ms, 0s)
    move_clock(may_end_at - Moment.from_ms(checkpoint().at) - early)
    expect ann.post("{game}/years/1/end", "").status() == if early > 0s { 409 } else { 204 }
    expect ann.get(game.path).contains("may_end_at") == (early > 0s)
  })
}

test "if the date is set back, notice keeps its time and runs until then" with scenarios {
  with_server(() => {
    Party { ann, game, .. } = set_sail(host: :ann, terms: short_notice)
    may_end_at = ann.post("{game}/years/1/end", "").text_at("may_end_at")
    wait(30s)
    move_clock(-1h)
    expect_refusal(ann.post("{game}/years/1/end", ""), 409, "notice_running")
    expect ann.get(game.path).text_at("may_end_at") == may_end_at
    move_clock(1h)
    expect ann.post("{game}/years/1/end", "").status() == 204
  })
}

test "the host needs no notice once the other skippers are ready" with scenarios {
  with_server(() => {
    Party { ann, bob, cara, dan, game, .. } =
      set_sail(host: :ann, has_scientist: false, terms: short_notice)
    game.say_ready([bob, cara, dan], 1)
    expect ann.post("{game}/years/1/end", "").status() == 204

    // They were ready for that year only.
    expect ann.post("{game}/years/2/end", "").status() == 202
  })
}

test "the scientist gets notice too, and can survey until they're ready" with scenarios {
  with_server(() => {
    Party { ann, bob, sue, game, .. } =
      set_sail(host: :ann, skippers: 2, terms: Terms { notice_seconds: 30 })
    game.say_ready([bob], 1)
    may_end_at = ann.post("{game}/years/1/end", "").text_at("may_end_at")
    expect sue.get(game.path).text_at("may_end_at") == may_end_at
    expect sue.post("{game}/years/1/surveys", `{"bed":"the_eddy","stations":4}`).status() == 201

    game.say_ready([sue], 1)
    expect ann.post("{game}/years/1/end", "").status() == 204
  })
}

test "a year with notice still ends as soon as every player is ready" with scenarios {
  with_server(() => {
    Party { ann, bob, cara, dan, game, .. } =
      set_sail(host: :ann, has_scientist: false, terms: short_notice)
    expect ann.post("{game}/years/1/end", "").status() == 202
    game.say_ready([ann, bob, cara, dan], 1)
    expect bob.get(game.path).int_at("year") == 2 and not bob.get(game.path).contains("may_end_at")
  })
}

test "while others aren't ready, only the host gives notice or acts on it, for the open year"
    with scenarios {
  with_server(() => {
    Party { ann, bob, game, .. } = set_sail(host: :ann, terms: short_notice)
    end = "{game}/years/1/end"
    expect_refusal(bob.post(end, ""), 403, "not_your_role")
    expect_refusal(ann.post("{game}/years/2/end", ""), 409, "wrong_year")
    expect not ann.get(game.path).contains("may_end_at")

    expect ann.post(end, "").status() == 202
    expect_refusal(bob.post(end, ""), 403, "not_your_role")
    wait(30s)
    expect_refusal(bob.post(end, ""), 403, "not_your_role")
  })
}

test "of several ends that are sent together, one gives notice and none ends the year"
    with scenarios {
  with_server(() => {
    Party { ann, bob, game, .. } = set_sail(host: :ann, has_scientist: false, terms: short_notice)
    statuses = simulate(only: [], () => tasks.map_index(4, i => match i {
      0 => bob.put("{game}/years/1/orders", orders_json([("the_eddy", 10)])).status()
      else => ann.post("{game}/years/1/end", "").status()
    }))

    expect statuses.sorted() == [200, 202, 409, 409] and bob.get(game.path).int_at("year") == 1
  })
}

test "an end that's sent again with its idempotency key only repeats the notice" with scenarios {
  with_server(() => {
    Party { ann, game, .. } = set_sail(host: :ann, terms: short_notice)
    keyed = ann.with_header("idempotency-key", "k")
    notice = keyed.post("{game}/years/1/end", "")
    wait(30s)
    again = keyed.post("{game}/years/1/end", "")
    expect again.status() == 202
      and again.body == notice.body
      and ann.get(game.path).int_at("year") == 1
  })
}

// Starts a game of one year, with 30 seconds' notice. Returns it with its host, and then four other
// players. Those are skippers, but for the last, who is the scientist unless the host is.
fn host_and_others(host: Host) -> (List<TestClient>, Game) {
  terms = Terms { years: 1, notice_seconds: 30 }
  Party { sue, game, .. } = set_sail(host, skippers: if host is :hal { 3 } else { 4 }, terms: terms)
  others = (game.skippers + [sue]).filter(player => player.name != game.host.name)
  ([game.host] + others, game)
}

test "the other players can finish a game whose host has gone" with scenarios {
  with_server(() => {
    (players, game) = host_and_others(each(Host.ann, Host.sue))
    [_, first, second, third, last] = players else panic("there are five")
    end = "{game}/years/1/end"
    game.say_ready([first, second, last], 1)
    expect_refusal(first.post(end, ""), 403, "not_your_role")

    game.say_ready([third], 1)
    notice = first.post(end, "")
    expect notice.status() == 202 and notice.is_time_near("may_end_at", 30s)
    expect third.get(game.path).text_at("may_end_at") == notice.text_at("may_end_at")
    expect_refusal(last.post(end, ""), 409, "notice_running")

    power_loss()
    start([])
    expect_refusal(second.post(end, ""), 409, "notice_running")
    wait(30s)
    expect second.post(end, "").status() == 204
    expect first.get("{game}/debrief").status() == 200
  })
}

test "players stand in for the host one year at a time, and their notice stops corrections"
    with scenarios {
  with_server(() => {
    Party { bob, cara, dan, game, .. } =
      set_sail(host: :ann, has_scientist: false, terms: short_notice)
    (end, motions) = ("{game}/years/1/end", "{game}/years/1/motions")
    _ = bob.post(motions, catch_limit_json(500))
    game.say_ready([bob, cara, dan], 1)
    _ = bob.put("{motions}/1", motion_json("tow_limit", value: 80))
    expect_refusal(bob.post(end, ""), 403, "not_your_role")

    game.say_ready([bob, cara, dan], 1)
    expect sign_up("eve").post(end, "").status() == 404
    expect_refusal(bob.post("{game}/years/2/end", ""), 409, "wrong_year")
    expect cara.post(end, "").status() == 202
    expect_refusal(bob.put("{motions}/1", catch_limit_json(500)), 409, "notice_given")
    wait(30s)
    expect bob.post(end, "").status() == 204

    for year in 1..=2 {
      expect_refusal(bob.post("{game}/years/{year}/end", ""), 403, "not_your_role")
    }

    game.say_ready([bob, cara, dan], 2)
    expect bob.post("{game}/years/2/end", "").status() == 202
  })
}

test "players can act on a notice that the host gave before going" with scenarios {
  with_server(() => {
    Party { ann, bob, cara, dan, game, .. } =
      set_sail(host: :ann, has_scientist: false, terms: short_notice)
    expect ann.post("{game}/years/1/end", "").status() == 202
    wait(30s)
    game.say_ready([bob, cara, dan], 1)
    expect bob.post("{game}/years/1/end", "").status() == 204
  })
}

test "of players who stand in together, one gives notice and one ends the year" with scenarios {
  with_server(() => {
    Party { bob, cara, dan, game, .. } =
      set_sail(host: :ann, has_scientist: false, terms: short_notice)
    rest = [bob, cara, dan]
    game.say_ready(rest, 1)
    is_due = each(false, true)
    if is_due { game.run_out_notice(bob, 1) }
    statuses = simulate(
      only: [],
      () => tasks.map_index(3, i => rest[i].post("{game}/years/1/end", "").status()),
    )
    expect statuses.sorted() == if is_due { [204, 403, 403] } else { [202, 409, 409] }
    expect bob.get(game.path).int_at("year") == if is_due { 2 } else { 1 }
  })
}

test "whichever one member has gone, the rest can finish the game" with scenarios {
  with_server(() => {
    (players, game) = host_and_others(each(Host.all))
    var rest = players
    _ = rest.remove(each(0..5))
    for player in rest { _ = player.post("{game}/years/1/ready", "") }
    for _ in 0..2 {
      for player in rest { _ = player.post("{game}/years/1/end", "") }
      wait(30s)
    }

    for player in rest { expect player.get("{game}/debrief").status() == 200 }
  })
}

// Any two of the host, a skipper and the last player send `end`, and then the second does after 30
// seconds.
test "each end is answered as a plain version of the rules on notice says" with scenarios {
  with_server(() => {
    host = each(Host.all)
    (players, game) = host_and_others(host)
    waiting = each(List<Int>(), [1], [4])
    is_host_waiting = host is not :hal and each(true, false)
    if waiting.is_empty() and not is_host_waiting { return }

    for at in 1..5 {
      if not waiting.has(at) { game.say_ready([players[at]], 1) }
    }

    if host is not :hal and not is_host_waiting { game.say_ready([players[0]], 1) }

    var notice: Text? = none
    (first, second) = (each(0, 1, 4), each(0, 1, 4))
    for (sender, pause) in [(first, 0s), (second, 0s), (second, 30s)] {
      wait(pause)
      has_run = notice is not none and pause > 0s
      reply = players[sender].post("{game}/years/1/end", "")
      owes_notice = sender != 0 or (host is :ann and not waiting.is_empty())
      if sender != 0 and not waiting.is_empty() {
        expect_refusal(reply, 403, "not_your_role")
      } else if not owes_notice or has_run {
        expect reply.status() == 204 and players[2].get(game.path).text_at("status") == "finished"
        return
      } else if notice is none {
        expect reply.status() == 202 and reply.is_time_near("may_end_at", 30s)
        notice = reply.text_at("may_end_at")
      } else {
        expect_refusal(reply, 409, "notice_running")
      }

      shown = players[2].get(game.path)
      expect shown.text_at("status") == "fishing"
      expect notice == if shown.contains("may_end_at") { shown.text_at("may_end_at") } else { none }
    }
  })
}

test "while no year is open, a player's end isn't their part, and the host's is the wrong year"
    with scenarios {
  with_server(() => {
    Party { bob, sue, hal, game, .. } = gather(terms: Terms { years: 1 })
    if each(false, true) {
      game.start()
      game.end(1)
    }

    end = "{game}/years/1/end"
    for player in [bob, sue] { expect_refusal(player.post(end, ""), 403, "not_your_role") }
    expect_refusal(hal.post(end, ""), 409, "wrong_year")
  })
}
