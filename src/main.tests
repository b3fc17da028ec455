// These tests run the real server on a simulated network, disk and clock.
import json
import tasks
import server/access_test { Customer }
import server/request_search
import server/scenarios {
  Reply, TestClient, anonymous, as_user, checkpoint, kill, move_clock, power_loss, start, wait,
}
import server/two_worlds
import ./bay { Bed }
import ./scenes/plain_version { facts_of, lines_of, percent_kept }

pub fn with_server(scenario: fn()) { scenarios.run(main, scenario) }

fn sign_up(name: Str) -> TestClient {
  as_user(name).with_login(anonymous().post("/join", "name={name}&password={name}+password", :form))
}

fn log_in(name: Str) -> TestClient {
  as_user(name)
    .with_login(anonymous().post("/login", "name={name}&password={name}+password", :form))
}

fn join(client: TestClient, code: Str) -> Reply {
  client.post("/seats", json.object().put("code", code).finish())
}

// Ann hosts a game, whose path is `game`. She and Bo are its skippers, and Sue is its scientist.
data Party { ann: TestClient, bo: TestClient, sue: TestClient, game: Text }

fn gather(settings: Str = `{"title":"Spring"}`) -> Party {
  (ann, bo, sue) = (sign_up("ann"), sign_up("bo"), sign_up("sue"))
  made = ann.post("/games", settings)
  expect join(bo, made.text_at("codes.skipper")).status() == 201
  expect join(sue, made.text_at("codes.scientist")).status() == 201
  Party { ann, bo, sue, game: "/games/{made.text_at("id")}" }
}

fn set_sail(terms: Str = "\{}") -> Party {
  party = gather(`{"title":"Spring","terms":` + terms + "}")
  expect party.ann.post("{party.game}/start", "").status() == 204
  party
}

// A host who is a skipper gives the default notice, and it runs out.
fn run_out_notice(host: TestClient, game: Str, year: Int) {
  expect host.post("{game}/years/{year}/end", "").status() == 202
  move_clock(300s)
}

fn end_after_notice(host: TestClient, game: Str, year: Int) {
  run_out_notice(host, game, year)
  expect host.post("{game}/years/{year}/end", "").status() == 204
}

// The two-worlds tests end their year this way, and not by notice. They try each value that they've
// seen in a reply, and with a notice's time as well, an outsider would run out of writes.
fn say_ready(players: [TestClient], game: Str) {
  for player in players {
    expect player.post("{game}/years/1/ready", "").status() == 204
  }
}

fn orders_json(bed: Str, tows: Int, close: [Text] = [], ring_mm: Int = 90) -> Text {
  tow = json.object().put("bed", bed).put("count", tows).finish()
  "\{\"ring_mm\":{ring_mm},\"tows\":[{tow}],\"vote_to_close\":{json.encode(close)}}"
}

// This is meant to tell: it publishes the wind, the fleet's total landings and the count of votes.
const end_of_year = "POST /games/:id/years/:year/end"

// The generated writes would try every pair of numbers that they've seen in this path, which is far
// more than a member may send. So each scene has its outsiders call `try_corrections` instead.
const correction = "PUT /games/:id/years/:year/motions/:number"

// The first outsider has called `move_closure`. Each tries to correct that, and reads the list. The
// last try puts the first form back, so that any vote for it stands for the rest of the test.
fn try_corrections(outsiders: [TestClient], game: Str, year: Int) {
  path = "{game}/years/{year}/motions"
  forms = [
    motion_json("tow_limit", value: 151),
    motion_json("catch_limit", "the_eddy", 1),
    motion_json("closure", "south_gut"),
  ]
  for form in forms {
    statuses = outsiders.map(outsider => outsider.put("{path}/1", form).status())
    expect statuses[0] == if form == forms[0] { 409 } else { 200 }
    for outsider in outsiders { _ = outsider.get(path) }
  }
}

fn move_closure(mover: TestClient, game: Str, year: Int) {
  expect mover.post("{game}/years/{year}/motions", motion_json("closure", "south_gut")).status()
    == 201
}

test "nobody else can tell a skipper's orders and votes, or whether there are any" with scenarios {
  set_time_limit(5m)
  two_worlds.run(
    with_server,
    worlds => {
      Party { ann, bo, sue, game } = set_sail()
      move_closure(ann, game, 1)
      orders = `{"ring_mm":90,"tows":[{"bed":"the_eddy","count":50}],`
        + `"vote_to_close":["south_gut"],"vote_for":[1]}`
      _ = worlds.secretly(
        owner: bo,
        outsiders: [ann, sue, anonymous()],
        () => bo.put("{game}/years/1/orders", orders),
      )
      _ = sue.post("{game}/years/1/surveys", `{"bed":"the_eddy","stations":4}`)
      try_corrections([ann, sue, anonymous()], game, 1)
      worlds.also_get(["{game}/years/1/orders", "{game}/years/1/motions"])
    },
    except: [end_of_year, correction],
  )
}

// Bo and Cy trade orders between the two worlds, so the fleet's totals are the same in both.
test "nobody else can tell what's in a skipper's logbook" with scenarios {
  set_time_limit(5m)
  two_worlds.run(
    with_server,
    worlds => {
      Party { ann, bo, sue, game } = gather()
      (cy, path) = (sign_up("cy"), "{game}/years/1/orders")
      _ = join(cy, ann.get(game).text_at("codes.skipper"))
      _ = ann.post("{game}/start", "")
      _ = ann.put(path, orders_json("the_eddy", 20))

      (hard, light) =
        (orders_json("the_eddy", 90, ["south_gut"], ring_mm: 60), orders_json("outer_bank", 5))
      _ = worlds.secretly_either(
        owner: bo,
        outsiders: [ann, sue],
        () => {
          _ = bo.put(path, hard)
          cy.put(path, light)
        },
        () => {
          _ = bo.put(path, light)
          cy.put(path, hard)
        },
      )

      say_ready([ann, bo, cy, sue], game)
      move_closure(ann, game, 2)
      try_corrections([ann, sue], game, 2)
      worlds.also_get([path, "{game}/years/1/ledger"])
    },
    except: [correction],
  )
}

// Ann hosts three years, with 30 seconds' notice. She, Bob, Cara and Dan are the skippers.
data Fleet { ann: TestClient, bob: TestClient, cara: TestClient, dan: TestClient, game: Text }

fn launch_fleet() -> Fleet {
  (ann, bob, cara, dan) = (sign_up("ann"), sign_up("bob"), sign_up("cara"), sign_up("dan"))
  made = ann.post("/games", `{"title":"Spring","terms":{"years":3,"notice_seconds":30}}`)
  for skipper in [bob, cara, dan] { _ = join(skipper, made.text_at("codes.skipper")) }
  game = "/games/{made.text_at("id")}"
  expect ann.post("{game}/start", "").status() == 204
  Fleet { ann, bob, cara, dan, game }
}

fn expect_refusal(reply: Reply, status: Int, code: Str) {
  expect reply.status() == status and reply.text_at("error") == code
}

// Ann, Bob, Cara and Dan are the skippers, and Sue is the scientist. Olga hosts as an observer, so
// she can end a year at once.
data Council { skippers: List<TestClient>, sue: TestClient, olga: TestClient, game: Text }

fn convene(terms: Str = "\{}") -> Council {
  (olga, sue) = (sign_up("olga"), sign_up("sue"))
  skippers = ["ann", "bob", "cara", "dan"].map(name => sign_up(name))
  start_council(skippers, sue, olga, `"terms":` + terms)
}

fn start_council(
  skippers: [TestClient],
  sue: TestClient,
  olga: TestClient,
  settings: Str,
) -> Council {
  made = olga.post("/games", `{"title":"Spring","role":"observer",` + settings + "}")
  for skipper in skippers { _ = join(skipper, made.text_at("codes.skipper")) }
  _ = join(sue, made.text_at("codes.scientist"))
  game = "/games/{made.text_at("id")}"
  expect olga.post("{game}/start", "").status() == 204
  Council { skippers, sue, olga, game }
}

data Proposal is json.Json { measure: Text, bed: Text?, value: Int?, years: Int }

fn motion_json(measure: Str, bed: Text? = none, value: Int? = none, years: Int = 1) -> Text {
  json.encode(Proposal { measure, bed, value, years })
}

fn votes_json(numbers: [Int], close: [Text] = [], ring_mm: Int = 120, edition: Int = 0) -> Text {
  orders = json.object().put("ring_mm", ring_mm).put("tows", List<Text>())
  votes = orders.put("vote_to_close", close).put("vote_for", numbers)
  (if edition == 0 { votes } else { votes.put("motions_edition", edition) }).finish()
}

fn vote(skippers: [TestClient], game: Str, year: Int, votes: Str) {
  for skipper in skippers {
    expect skipper.put("{game}/years/{year}/orders", votes).status() == 200
  }
}

fn Council.end(self, year: Int) {
  expect @olga.post("{@game}/years/{year}/end", "").status() == 204
}

// Each of the year's motions has its votes, and whether it was adopted.
fn Council.verdicts(self, year: Int) -> List<(Int, Bool)> {
  list = @olga.get("{@game}/years/{year}/motions")
  List.filled_by(list.int_at("motions.size"), at => {
    (list.int_at("motions.{at}.votes_for"), list.json_at("motions.{at}.adopted") == "true")
  })
}

fn Council.propose(self, year: Int, motion: Str) {
  expect @skippers[0].post("{@game}/years/{year}/motions", motion).status() == 201
}

fn Council.shows(self, field: Str) -> Text { @sue.get(@game).json_at(field) }

test "a catch limit cuts the bigger orders to one season, and they read as handed in"
    with scenarios {
  with_server(() => {
    council = convene()
    Council { skippers, sue, game, .. } = council
    council.propose(1, motion_json("catch_limit", "middle_ground", 5_000))
    vote(skippers, game, 1, votes_json([1]))
    council.end(1)
    limit = `{"measure":"catch_limit","bed":"middle_ground","value":5000,"last_year":2`
    expect council.shows("measures") == "[{limit}}]"

    ordered = [100, 50, 1]
    for boat, tows in ordered {
      vote([skippers[boat]], game, 2, orders_json("middle_ground", tows))
    }

    council.end(2)
    reports = sue.get("{game}/years")
    length = reports.int_at("years.1.measures.0.season_tows")
    expect reports.json_at("years.1.measures") == "[{limit},\"season_tows\":{length}}]"
    expect 2 <= length < 50 and reports.int_at("years.1.fleet_meat_kg") <= 5_000

    for boat, tows in [length, length, 1] { expect council.tows_made(boat) == [tows] }
    expect skippers[0].get("{game}/years/2/orders").body == orders_json("middle_ground", 100)
  })
}

// Ends year 1 with a catch limit adopted on each of these beds.
fn Council.limit_catches(self, limits: [(Str, Int)]) {
  for (bed, limit_kg) in limits { @propose(1, motion_json("catch_limit", Text(bed), limit_kg)) }
  vote(@skippers, @game, 1, votes_json(List.filled_by(limits.size, at => at + 1)))
  @end(1)
}

// The tows of each trip that a skipper made in year 2.
fn Council.tows_made(self, boat: Size) -> List<Int> {
  log = @skippers[boat].get("{@game}/logbook")
  List.filled_by(log.int_at("entries.1.trips.size"), at => log.int_at("entries.1.trips.{at}.tows"))
}

test "the biggest order doesn't take the whole catch limit" with scenarios {
  with_server(() => {
    council = convene()
    council.limit_catches([("middle_ground", 500)])
    for boat, tows in [150, 20, 20] {
      vote([council.skippers[boat]], council.game, 2, orders_json("middle_ground", tows))
    }

    council.end(2)
    expect council.tows_made(0).size == 1
    for boat in 1..3 { expect council.tows_made(boat) == council.tows_made(0) }
  })
}

test "each limited bed has a season of its own, which may be whole or nothing" with scenarios {
  with_server(() => {
    council = convene(`{"years":2}`)
    Council { skippers, sue, game, .. } = council
    council.limit_catches([("middle_ground", 1_000), ("outer_bank", 1), ("the_eddy", 10_000_000)])
    both =
      `{"ring_mm":95,"tows":[{"bed":"middle_ground","count":20},{"bed":"the_eddy","count":30}]}`
    vote(skippers[..1], game, 2, orders_json("middle_ground", 150, ring_mm: 95))
    vote(skippers[1..3], game, 2, both)
    vote(skippers[3..], game, 2, orders_json("outer_bank", 40, ring_mm: 95))
    council.end(2)

    reports = sue.get("{game}/years")
    length = reports.int_at("years.1.measures.1.season_tows")
    expect 0 < length < 20 and council.tows_made(0) == [length]
    for boat in 1..3 { expect council.tows_made(boat) == [length, 30] }
    expect reports.int_at("years.1.measures.0.season_tows") == 0
    expect skippers[3].get("{game}/logbook").json_at("entries.1")
      == `{"year":2,"ring_mm":95,"trips":[],"profit":0}`
    expect reports.json_at("years.1.measures.2")
      == `{"measure":"catch_limit","bed":"the_eddy","value":10000000,"last_year":2}`
    expect not reports.contains("season_percent")

    facts = facts_of(sue.get("/bay"))
    lines = lines_of(sue.get("{game}/years/2/ledger"), 2)
    for tows in [length, length + 1] {
      var grams = 0
      for age, group in facts.ages {
        work = tows * percent_kept(95, group)
        caught = lines[age].opening * work / (3 * work + 100 * 4 * facts.beds[2].size)
        grams += 3 * caught * group.meat_grams
      }

      expect (grams <= 1_000_000) == (tows == length)
    }
  })
}

// Plays two years, the second with these orders under a limit of 3,000 kg, and returns the
// logbooks.
fn Council.fish_under_limit(self, ordered: [Int]) -> List<Text> {
  @limit_catches([("middle_ground", 3_000)])
  for boat, tows in ordered {
    vote([@skippers[boat]], @game, 2, orders_json("middle_ground", tows, ring_mm: 95))
  }

  @end(2)
  @skippers.map(skipper => skipper.get("{@game}/logbook").body)
}

test "ordering far more than the season lands no more than ordering just that" with scenarios {
  with_server(() => {
    first = convene(`{"years":2}`)
    Council { skippers, sue, olga, game } = first
    logbooks = first.fish_under_limit([150, 149, 1])
    length = sue.get("{game}/years").int_at("years.1.measures.0.season_tows")
    for boat, tows in [length, length, 1] { expect first.tows_made(boat) == [tows] }

    settings = `"terms":{"years":2},"replay_of":` + first.shows("id")
    replay = start_council(skippers, sue, olga, settings)
    expect replay.fish_under_limit([length, length, 1]) == logbooks
    expect not sue.get("{replay.game}/years").contains("season")
  })
}

test "the scientist buys surveys from a grant that carries over" with scenarios {
  with_server(() => {
    Party { ann, sue, game, .. } = set_sail()
    (path, plan) = ("{game}/years/1/surveys", `{"bed":"outer_bank","stations":16}`)
    expect ann.post(path, plan).status() == 403 and ann.get("{game}/surveys").status() == 403

    // Each of these costs $8,000, so the grant covers only one.
    statuses = simulate(only: [], () => tasks.map_index(2, _ => sue.post(path, plan).status()))
    expect statuses.sorted() == [201, 409]
    bought = sue.get("{game}/surveys")
    expect bought.int_at("budget") == 7_000 and bought.int_at("surveys.size") == 1
    expect bought.int_at("surveys.0.survey.estimate.count_by_age.0") > 0

    end_after_notice(ann, game, 1)
    expect sue.post(path, plan).contains("wrong_year")
    expect sue.post("{game}/years/2/surveys", `{"bed":"outer_bank","stations":72}`).status() == 201
    expect sue.get("{game}/surveys").int_at("budget") == 0
  })
}

// With 100 stations, an error of 25% is over four standard deviations.
test "a survey finds its own bed's stock this year, with errors of its own" with scenarios {
  with_server(() => {
    Party { ann, sue, game, .. } = set_sail(`{"years":4}`)
    for year in 1..=3 { end_after_notice(ann, game, year) }
    (at, bed) = each((0, "outer_bank"), (3, "the_eddy"), (4, "harbor_flats"))
    plan = json.object().put("bed", bed).put("stations", 100).finish()
    surveys = List.filled_by(2, _ => sue.post("{game}/years/4/surveys", plan))
    end_after_notice(ann, game, 4)

    ledger = sue.get("{game}/years/4/ledger")
    for bought in surveys {
      expect bought.int_at("survey.estimate.margin_percent") == 11
      for age in 0..10 {
        held = ledger.int_at("beds.{at}.ages.{age}.opening")
        expect 4 * (bought.int_at("survey.estimate.count_by_age.{age}") - held).abs() <= held
      }
    }

    expect surveys[0].json_at("survey.estimate") != surveys[1].json_at("survey.estimate")
  })
}

test "the fleet can't tell that a survey was made" with scenarios {
  set_time_limit(5m)
  two_worlds.run(
    with_server,
    worlds => {
      Party { ann, bo, sue, game } = set_sail()
      _ = worlds.secretly(
        owner: sue,
        outsiders: [ann, bo],
        () => sue.post("{game}/years/1/surveys", `{"bed":"the_eddy","stations":4}`),
      )
      move_closure(ann, game, 1)
      try_corrections([ann, bo], game, 1)
    },
    except: [correction],
  )
}

test "the fleet sees just the surveys that are shared" with scenarios {
  with_server(() => {
    Party { bo, sue, game, .. } = set_sail()
    _ = sue.post("{game}/years/1/surveys", `{"bed":"south_gut","stations":4}`)
    bought = sue.post("{game}/years/1/surveys", `{"bed":"the_eddy","stations":4}`)
    expect bo.post("{game}/surveys/2/share", `{}`).status() == 403
    expect sue.post("{game}/surveys/3/share", `{}`).status() == 404
    expect sue.post("{game}/surveys/2/share", `{}`).status() == 200
    expect sue.post("{game}/surveys/2/share", `{"note":"Leave it be."}`).status() == 200

    shared = bo.get("{game}/estimates")
    expect shared.int_at("estimates.size") == 1
    expect shared.json_at("estimates.0.estimate") == bought.json_at("survey.estimate")
    expect shared.text_at("estimates.0.note") == "Leave it be."
    expect sue.get("{game}/surveys").json_at("surveys.1.is_shared") == "true"
  })
}

// A refused start draws a seed too, so the two worlds get different bays. If they didn't, Sue's
// survey would be the same in both, and the test would fail. Nobody fishes, since a catch is meant
// to say something about the stock.
test "the fleet can't tell the true stock, or last year's ledger" with scenarios {
  set_time_limit(5m)
  two_worlds.run(
    with_server,
    worlds => {
      Party { ann, bo, sue, game } = gather()
      _ = worlds.secretly_either(
        owner: sue,
        outsiders: [ann, bo],
        () => ann.post("{game}/start", ""),
        () => {
          _ = sue.post("{game}/start", "")
          ann.post("{game}/start", "")
        },
      )

      // The wind is public, so the bays have to share it. If they don't, refuse another start.
      say_ready([ann, bo, sue], game)
      expect sue.get("{game}/years").text_at("years.0.wind") == "westerly"

      _ = sue.post("{game}/years/2/surveys", `{"bed":"the_eddy","stations":4}`)
      move_closure(ann, game, 2)
      try_corrections([ann, bo], game, 2)
      worlds.also_get(["{game}/years/1/ledger"])
    },
    except: [end_of_year, correction],
  )
}

test "the true stock and the standings come out when the game is over" with scenarios {
  with_server(() => {
    Party { ann, bo, sue, game } = set_sail(`{"years":2}`)
    for year in 1..=2 {
      expect ann.get("{game}/debrief").contains("not_finished")
      expect ann.get("{game}/years/1/ledger").contains("not_finished")
      _ = bo.put("{game}/years/{year}/orders", orders_json("the_eddy", 10))
      end_after_notice(ann, game, year)
    }

    (debrief, log) = (sue.get("{game}/debrief"), bo.get("{game}/logbook"))
    expect debrief.text_at("standings.0.skipper") == "bo"
    expect debrief.int_at("standings.0.balance") == log.int_at("balance")
    expect debrief.json_at("standings.1") == `{"skipper":"ann","balance":0}`
    expect debrief.int_at("beds.3.meat_kg.size") == 3

    (first, second) = (sue.get("{game}/years/1/ledger"), sue.get("{game}/years/2/ledger"))
    expect debrief.int_at("beds.3.spat.1") == second.int_at("beds.3.ages.0.settled")
    for age in 0..10 {
      line = "beds.3.ages.{age}"
      expect first.int_at("{line}.caught") == log.int_at("entries.0.trips.0.caught_by_age.{age}")
      expect first.int_at("{line}.closing") == second.int_at("{line}.opening")
    }

    expect sue.get("{game}/years/3/ledger").status() == 404
  })
}

// Plays a one-year game alone, and returns its id and its ledger.
fn play_alone(host: TestClient, replay_of: Text? = none) -> (Text, Text) {
  settings = json.object().put("title", "Solo").object("terms", json.object().put("years", 1))
  id = host.post("/games", settings.put("replay_of", replay_of).finish()).text_at("id")
  for step in ["start", "years/1/end"] { _ = host.post("/games/{id}/{step}", "") }
  (id, host.get("/games/{id}/years/1/ledger").json_at("beds"))
}

test "a replay has the same bay and weather as a finished game of the host's" with scenarios {
  with_server(() => {
    Party { ann, bo, game, .. } = set_sail()
    (id, ledger) = play_alone(ann)
    expect play_alone(ann, id).1 == ledger
    expect play_alone(ann).1 != ledger

    not_his = json.object().put("title", "Again").put("replay_of", id)
    expect bo.post("/games", not_his.finish()).status() == 404
    unfinished = json.object().put("title", "Again").put("replay_of", ann.get(game).text_at("id"))
    expect ann.post("/games", unfinished.finish()).contains("not_finished")
  })
}

// One customer of the generated tests below, which find each route by themselves.
fn set_up_customer(name: Str) -> Customer {
  (host, spare) = (sign_up(name), log_in(name))
  made = host.post("/games", json.object().put("title", "{name}'s bay").finish())
  (skipper, scientist) = (sign_up("{name}-skipper"), sign_up("{name}-scientist"))
  _ = join(skipper, made.text_at("codes.skipper"))
  _ = join(scientist, made.text_at("codes.scientist"))
  game = "/games/{made.text_at("id")}"
  _ = host.post("{game}/start", "")
  _ = scientist.post("{game}/years/1/motions", motion_json("catch_limit", "the_eddy", 100, 3))
  _ = scientist.put("{game}/years/1/motions/1", motion_json("catch_limit", "the_eddy", 200, 3))
  for boat in [host, skipper] {
    orders = `{"ring_mm":90,"tows":[{"bed":"the_eddy","count":20}],"vote_to_close":[],`
      + `"vote_for":[1],"motions_edition":1}`
    _ = boat.put("{game}/years/1/orders", orders)
  }

  _ = scientist.post("{game}/years/1/surveys", `{"bed":"the_eddy","stations":4}`)
  _ = scientist.post(
    "{game}/surveys/1/share",
    json.object().put("note", "{name}'s advice").finish(),
  )
  end_after_notice(host, game, 1)
  for at, bed in Bed.all {
    _ = skipper.post("{game}/years/2/motions", motion_json("closure", "{bed.name}"))
    _ = skipper.put(
      "{game}/years/2/motions/{at + 1}",
      motion_json("closure", "{bed.name}", years: 2),
    )
  }

  for measure in ["smallest_ring", "tow_limit"] {
    _ = scientist.post("{game}/years/2/motions", motion_json(measure, value: 100))
    _ = scientist.put("{game}/years/2/motions/7", motion_json(measure, value: 90))
  }

  run_out_notice(host, game, 2)  // so that a generated request can end this year

  // A second game is played to its end, so that it has a debrief.
  short = host.post(
    "/games",
    json.object()
      .put("title", "{name}'s cove")
      .object("terms", json.object().put("years", 1))
      .finish(),
  )
  finished = "/games/{short.text_at("id")}"
  for step in ["start", "years/1/end"] { _ = host.post("{finished}/{step}", "") }
  for page in ["debrief", "years/1/ledger"] { _ = host.get("{finished}/{page}") }
  _ = host.post(
    "/games",
    json.object().put("title", "{name}'s replay").put("replay_of", short.text_at("id")).finish(),
  )
  Customer {
    people: [host, skipper, scientist],
    leavers: [(spare, spare.new_request("POST", "/logout", ""))],
  }
}

test "each route keeps games apart" with scenarios {
  set_time_limit(5m)
  access_test.run(with_server, set_up_customer, [
    :shared("/bay"),
    :shared_input("POST /seats", "code"),  // A code works for whoever the host gives it to.
  ])
}

test "no sequence of requests breaks a rule" (seed: request_search.Seed) with scenarios {
  set_time_limit(120s)
  request_search.run(with_server, seed, set_up_customer)
}
