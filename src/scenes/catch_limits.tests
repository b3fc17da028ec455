// The season that a catch limit sets. src/quota.tests has cases that need a chosen stock.
import server/scenarios
import ../main { with_server }
import ./helpers {
  Game, Party, Terms, expect_refusal, motion_json, open_game, orders_json, set_sail,
}
import ./plain_version { facts_of, lines_of, percent_kept }

// Ends year 1 with a catch limit adopted on each of these beds.
fn limit_catches(game: Game, limits: [(Str, Int)]) {
  for (bed, limit_kg) in limits {
    game.propose(game.skippers[0], 1, motion_json("catch_limit", Text(bed), limit_kg))
  }

  game.hand_in(game.skippers, 1, orders_json(vote_for: List.filled_by(limits.size, at => at + 1)))
  game.end(1)
}

// Plays two years, with a catch limit on the Middle Ground in the second. The first few skippers
// order these tows there.
fn fish_under_limit(game: Game, limit_kg: Int, ordered: [Int]) {
  limit_catches(game, [("middle_ground", limit_kg)])
  for boat, tows in ordered {
    game.hand_in([game.skippers[boat]], 2, orders_json([("middle_ground", tows)]))
  }

  game.end(2)
}

// The tows of each trip that a skipper made in year 2.
fn tows_made(game: Game, boat: Size) -> List<Int> {
  log = game.skippers[boat].get("{game}/logbook")
  List.filled_by(log.int_at("entries.1.trips.size"), at => log.int_at("entries.1.trips.{at}.tows"))
}

test "a catch limit cuts the bigger orders to one season, and they read as handed in"
    with scenarios {
  with_server(() => {
    Party { ann, sue, game, .. } = set_sail()
    limit_catches(game, [("middle_ground", 5_000)])
    limit = `{"measure":"catch_limit","bed":"middle_ground","value":5000,"last_year":2`
    expect game.shows("measures") == "[{limit}}]"

    ordered = [100, 50, 1]
    for boat, tows in ordered {
      game.hand_in([game.skippers[boat]], 2, orders_json([("middle_ground", tows)]))
    }

    game.end(2)
    reports = sue.get("{game}/years")
    season_tows = reports.int_at("years.1.measures.0.season_tows")
    expect reports.json_at("years.1.measures") == "[{limit},\"season_tows\":{season_tows}}]"
    expect 2 <= season_tows < 50 and reports.int_at("years.1.fleet_meat_kg") <= 5_000

    for boat, tows in [season_tows, season_tows, 1] { expect tows_made(game, boat) == [tows] }
    expect ann.get("{game}/years/2/orders").body == orders_json([("middle_ground", 100)])
  })
}

test "the biggest order doesn't take the whole catch limit" with scenarios {
  with_server(() => {
    Party { game, .. } = set_sail()
    fish_under_limit(game, 500, [150, 20, 20])
    expect tows_made(game, 0).size == 1
    for boat in 1..3 { expect tows_made(game, boat) == tows_made(game, 0) }
  })
}

test "each limited bed has a season of its own, which may be whole or nothing" with scenarios {
  with_server(() => {
    Party { ann, bob, cara, dan, sue, game, .. } = set_sail(terms: Terms { years: 2 })
    limit_catches(game, [("middle_ground", 1_000), ("outer_bank", 1), ("the_eddy", 10_000_000)])
    both = orders_json([("middle_ground", 20), ("the_eddy", 30)])
    game.hand_in([ann], 2, orders_json([("middle_ground", 150)]))
    game.hand_in([bob, cara], 2, both)
    game.hand_in([dan], 2, orders_json([("outer_bank", 40)]))
    game.end(2)

    reports = sue.get("{game}/years")
    season_tows = reports.int_at("years.1.measures.1.season_tows")
    expect 0 < season_tows < 20 and tows_made(game, 0) == [season_tows]
    for boat in 1..3 { expect tows_made(game, boat) == [season_tows, 30] }
    expect reports.int_at("years.1.measures.0.season_tows") == 0
    expect dan.get("{game}/logbook").json_at("entries.1")
      == `{"year":2,"ring_mm":95,"trips":[],"profit":0}`
    expect reports.json_at("years.1.measures.2")
      == `{"measure":"catch_limit","bed":"the_eddy","value":10000000,"last_year":2}`
    expect not reports.contains("season_percent")

    facts = facts_of(sue.get("/bay"))
    lines = lines_of(sue.get("{game}/years/2/ledger"), 2)
    for tows in [season_tows, season_tows + 1] {
      var grams = 0
      for age, group in facts.ages {
        work = tows * percent_kept(95, group)
        caught = lines[age].opening * work / (3 * work + 100 * 4 * facts.beds[2].size)
        grams += 3 * caught * group.meat_grams
      }

      expect (grams <= 1_000_000) == (tows == season_tows)
    }
  })
}

test "ordering far more than the season lands no more than ordering just that" with scenarios {
  with_server(() => {
    terms = Terms { years: 2 }
    Party { sue, hal, game, .. } = set_sail(terms: terms)
    fish_under_limit(game, 3_000, [150, 149, 1])
    season_tows = sue.get("{game}/years").int_at("years.1.measures.0.season_tows")
    made = [season_tows, season_tows, 1]
    for boat, tows in made { expect tows_made(game, boat) == [tows] }

    replay = open_game(hal, game.skippers, sue, terms: terms, replay_of: game.id)
    replay.start()
    fish_under_limit(replay, 3_000, made)
    for skipper in game.skippers {
      expect skipper.get("{replay}/logbook").body == skipper.get("{game}/logbook").body
    }

    expect not sue.get("{replay}/years").contains("season")
  })
}

test "tows that a season takes away count toward the tow limit, and a closed bed has no season"
    with scenarios {
  with_server(() => {
    Party { ann, game, .. } = set_sail()
    game.propose(ann, 1, motion_json("tow_limit", value: 100))
    game.propose(ann, 1, motion_json("catch_limit", "middle_ground", 1))
    game.propose(ann, 1, motion_json("catch_limit", "the_eddy", 500))
    game.propose(ann, 1, motion_json("closure", "the_eddy"))
    game.hand_in(game.skippers, 1, orders_json(vote_for: [1, 2, 3, 4]))
    game.end(1)

    too_many = orders_json([("middle_ground", 91), ("south_gut", 10)])
    expect_refusal(ann.put("{game}/years/2/orders", too_many), 409, "too_many_tows")
    game.hand_in([ann], 2, orders_json([("middle_ground", 90), ("south_gut", 10)]))
    game.end(2)

    listed = [
      `{"measure":"closure","bed":"the_eddy","last_year":2}`,
      `{"measure":"catch_limit","bed":"middle_ground","value":1,"last_year":2,"season_tows":0}`,
      `{"measure":"catch_limit","bed":"the_eddy","value":500,"last_year":2}`,
      `{"measure":"tow_limit","value":100,"last_year":2}`,
    ]
    expect ann.get("{game}/years").json_at("years.1.measures") == "[{listed.join(",")}]"
    log = ann.get("{game}/logbook")
    expect tows_made(game, 0) == [10] and log.text_at("entries.1.trips.0.bed") == "south_gut"
    expect log.int_at("entries.1.trips.0.fuel") == 7_000
  })
}
