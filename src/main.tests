// These tests run the real server on a simulated network, disk and clock.
import json
import tasks
import server/access_test { Customer }
import server/request_search
import server/scenarios {
  Reply, TestClient, anonymous, as_user, checkpoint, kill, move_clock, power_loss, start, wait,
}
import server/two_worlds
import ./bay { Bed }

pub fn with_server(scenario: fn()) { scenarios.run(main, scenario) }

fn sign_up(name: Str) -> TestClient {
  as_user(name).with_login(anonymous().post("/join", "name={name}&password={name}+password", :form))
}

fn log_in(name: Str) -> TestClient {
  as_user(name)
    .with_login(anonymous().post("/login", "name={name}&password={name}+password", :form))
}

fn join(client: TestClient, code: Str) -> Reply {
  client.post("/seats", json.object().put("code", code).finish())
}

// Ann hosts a game, whose path is `game`. She and Bo are its skippers, and Sue is its scientist.
data Party { ann: TestClient, bo: TestClient, sue: TestClient, game: Text }

fn gather(settings: Str = `{"title":"Spring"}`) -> Party {
  (ann, bo, sue) = (sign_up("ann"), sign_up("bo"), sign_up("sue"))
  made = ann.post("/games", settings)
  expect join(bo, made.text_at("codes.skipper")).status() == 201
  expect join(sue, made.text_at("codes.scientist")).status() == 201
  Party { ann, bo, sue, game: "/games/{made.text_at("id")}" }
}

fn set_sail(terms: Str = "\{}") -> Party {
  party = gather(`{"title":"Spring","terms":` + terms + "}")
  expect party.ann.post("{party.game}/start", "").status() == 204
  party
}

// A host who is a skipper gives the default notice, and it runs out.
fn run_out_notice(host: TestClient, game: Str, year: Int) {
  expect host.post("{game}/years/{year}/end", "").status() == 202
  move_clock(300s)
}

fn end_after_notice(host: TestClient, game: Str, year: Int) {
  run_out_notice(host, game, year)
  expect host.post("{game}/years/{year}/end", "").status() == 204
}

// The two-worlds tests end their year this way, and not by notice. They try each value that they've
// seen in a reply, and with a notice's time as well, an outsider would run out of writes.
fn say_ready(players: [TestClient], game: Str) {
  for player in players {
    expect player.post("{game}/years/1/ready", "").status() == 204
  }
}

fn orders_json(bed: Str, tows: Int, close: [Text] = [], ring_mm: Int = 90) -> Text {
  tow = json.object().put("bed", bed).put("count", tows).finish()
  "\{\"ring_mm\":{ring_mm},\"tows\":[{tow}],\"vote_to_close\":{json.encode(close)}}"
}

// This is meant to tell: it publishes the wind, the fleet's total landings and the count of votes.
const end_of_year = "POST /games/:id/years/:year/end"

// The generated writes would try every pair of numbers that they've seen in this path, which is far
// more than a member may send. So each scene has its outsiders call `try_corrections` instead.
const correction = "PUT /games/:id/years/:year/motions/:number"

// The first outsider has called `move_closure`. Each tries to correct that, and reads the list. The
// last try puts the first form back, so that any vote for it stands for the rest of the test.
fn try_corrections(outsiders: [TestClient], game: Str, year: Int) {
  path = "{game}/years/{year}/motions"
  forms = [
    motion_json("tow_limit", value: 151),
    motion_json("catch_limit", "the_eddy", 1),
    motion_json("closure", "south_gut"),
  ]
  for form in forms {
    statuses = outsiders.map(outsider => outsider.put("{path}/1", form).status())
    expect statuses[0] == if form == forms[0] { 409 } else { 200 }
    for outsider in outsiders { _ = outsider.get(path) }
  }
}

fn move_closure(mover: TestClient, game: Str, year: Int) {
  expect mover.post("{game}/years/{year}/motions", motion_json("closure", "south_gut")).status()
    == 201
}

test "nobody else can tell a skipper's orders and votes, or whether there are any" with scenarios {
  set_time_limit(5m)
  two_worlds.run(
    with_server,
    worlds => {
      Party { ann, bo, sue, game } = set_sail()
      move_closure(ann, game, 1)
      orders = `{"ring_mm":90,"tows":[{"bed":"the_eddy","count":50}],`
        + `"vote_to_close":["south_gut"],"vote_for":[1]}`
      _ = worlds.secretly(
        owner: bo,
        outsiders: [ann, sue, anonymous()],
        () => bo.put("{game}/years/1/orders", orders),
      )
      _ = sue.post("{game}/years/1/surveys", `{"bed":"the_eddy","stations":4}`)
      try_corrections([ann, sue, anonymous()], game, 1)
      worlds.also_get(["{game}/years/1/orders", "{game}/years/1/motions"])
    },
    except: [end_of_year, correction],
  )
}

// Bo and Cy trade orders between the two worlds, so the fleet's totals are the same in both.
test "nobody else can tell what's in a skipper's logbook" with scenarios {
  set_time_limit(5m)
  two_worlds.run(
    with_server,
    worlds => {
      Party { ann, bo, sue, game } = gather()
      (cy, path) = (sign_up("cy"), "{game}/years/1/orders")
      _ = join(cy, ann.get(game).text_at("codes.skipper"))
      _ = ann.post("{game}/start", "")
      _ = ann.put(path, orders_json("the_eddy", 20))

      (hard, light) =
        (orders_json("the_eddy", 90, ["south_gut"], ring_mm: 60), orders_json("outer_bank", 5))
      _ = worlds.secretly_either(
        owner: bo,
        outsiders: [ann, sue],
        () => {
          _ = bo.put(path, hard)
          cy.put(path, light)
        },
        () => {
          _ = bo.put(path, light)
          cy.put(path, hard)
        },
      )

      say_ready([ann, bo, cy, sue], game)
      move_closure(ann, game, 2)
      try_corrections([ann, sue], game, 2)
      worlds.also_get([path, "{game}/years/1/ledger"])
    },
    except: [correction],
  )
}

// Ann hosts three years, with 30 seconds' notice. She, Bob, Cara and Dan are the skippers.
data Fleet { ann: TestClient, bob: TestClient, cara: TestClient, dan: TestClient, game: Text }

fn launch_fleet() -> Fleet {
  (ann, bob, cara, dan) = (sign_up("ann"), sign_up("bob"), sign_up("cara"), sign_up("dan"))
  made = ann.post("/games", `{"title":"Spring","terms":{"years":3,"notice_seconds":30}}`)
  for skipper in [bob, cara, dan] { _ = join(skipper, made.text_at("codes.skipper")) }
  game = "/games/{made.text_at("id")}"
  expect ann.post("{game}/start", "").status() == 204
  Fleet { ann, bob, cara, dan, game }
}

fn expect_refusal(reply: Reply, status: Int, code: Str) {
  expect reply.status() == status and reply.text_at("error") == code
}

// Ann, Bob, Cara and Dan are the skippers, and Sue is the scientist. Olga hosts as an observer, so
// she can end a year at once.
data Council { skippers: List<TestClient>, sue: TestClient, olga: TestClient, game: Text }

fn convene(terms: Str = "\{}") -> Council {
  (olga, sue) = (sign_up("olga"), sign_up("sue"))
  skippers = ["ann", "bob", "cara", "dan"].map(name => sign_up(name))
  start_council(skippers, sue, olga, `"terms":` + terms)
}

fn start_council(
  skippers: [TestClient],
  sue: TestClient,
  olga: TestClient,
  settings: Str,
) -> Council {
  made = olga.post("/games", `{"title":"Spring","role":"observer",` + settings + "}")
  for skipper in skippers { _ = join(skipper, made.text_at("codes.skipper")) }
  _ = join(sue, made.text_at("codes.scientist"))
  game = "/games/{made.text_at("id")}"
  expect olga.post("{game}/start", "").status() == 204
  Council { skippers, sue, olga, game }
}

data Proposal is json.Json { measure: Text, bed: Text?, value: Int?, years: Int }

fn motion_json(measure: Str, bed: Text? = none, value: Int? = none, years: Int = 1) -> Text {
  json.encode(Proposal { measure, bed, value, years })
}

fn votes_json(numbers: [Int], close: [Text] = [], ring_mm: Int = 120, edition: Int = 0) -> Text {
  orders = json.object().put("ring_mm", ring_mm).put("tows", List<Text>())
  votes = orders.put("vote_to_close", close).put("vote_for", numbers)
  (if edition == 0 { votes } else { votes.put("motions_edition", edition) }).finish()
}

fn vote(skippers: [TestClient], game: Str, year: Int, votes: Str) {
  for skipper in skippers {
    expect skipper.put("{game}/years/{year}/orders", votes).status() == 200
  }
}

fn Council.end(self, year: Int) {
  expect @olga.post("{@game}/years/{year}/end", "").status() == 204
}

// Each of the year's motions has its votes, and whether it was adopted.
fn Council.verdicts(self, year: Int) -> List<(Int, Bool)> {
  list = @olga.get("{@game}/years/{year}/motions")
  List.filled_by(list.int_at("motions.size"), at => {
    (list.int_at("motions.{at}.votes_for"), list.json_at("motions.{at}.adopted") == "true")
  })
}

fn Council.propose(self, year: Int, motion: Str) {
  expect @skippers[0].post("{@game}/years/{year}/motions", motion).status() == 201
}

fn Council.shows(self, field: Str) -> Text { @sue.get(@game).json_at(field) }

test "a catch limit cuts the bigger orders to one season, and they read as handed in"
    with scenarios {
  with_server(() => {
    council = convene()
    Council { skippers, sue, game, .. } = council
    council.propose(1, motion_json("catch_limit", "middle_ground", 5_000))
    vote(skippers, game, 1, votes_json([1]))
    council.end(1)
    limit = `{"measure":"catch_limit","bed":"middle_ground","value":5000,"last_year":2`
    expect council.shows("measures") == "[{limit}}]"

    ordered = [100, 50, 1]
    for boat, tows in ordered {
      vote([skippers[boat]], game, 2, orders_json("middle_ground", tows))
    }

    council.end(2)
    reports = sue.get("{game}/years")
    length = reports.int_at("years.1.measures.0.season_tows")
    expect reports.json_at("years.1.measures") == "[{limit},\"season_tows\":{length}}]"
    expect 2 <= length < 50 and reports.int_at("years.1.fleet_meat_kg") <= 5_000

    for boat, tows in [length, length, 1] { expect council.tows_made(boat) == [tows] }
    expect skippers[0].get("{game}/years/2/orders").body == orders_json("middle_ground", 100)
  })
}

// Ends year 1 with a catch limit adopted on each of these beds.
fn Council.limit_catches(self, limits: [(Str, Int)]) {
  for (bed, limit_kg) in limits { @propose(1, motion_json("catch_limit", Text(bed), limit_kg)) }
  vote(@skippers, @game, 1, votes_json(List.filled_by(limits.size, at => at + 1)))
  @end(1)
}

// The tows of each trip that a skipper made in year 2.
fn Council.tows_made(self, boat: Size) -> List<Int> {
  log = @skippers[boat].get("{@game}/logbook")
  List.filled_by(log.int_at("entries.1.trips.size"), at => log.int_at("entries.1.trips.{at}.tows"))
}

test "the biggest order doesn't take the whole catch limit" with scenarios {
  with_server(() => {
    council = convene()
    council.limit_catches([("middle_ground", 500)])
    for boat, tows in [150, 20, 20] {
      vote([council.skippers[boat]], council.game, 2, orders_json("middle_ground", tows))
    }

    council.end(2)
    expect council.tows_made(0).size == 1
    for boat in 1..3 { expect council.tows_made(boat) == council.tows_made(0) }
  })
}

test "each limited bed has a season of its own, which may be whole or nothing" with scenarios {
  with_server(() => {
    council = convene(`{"years":2}`)
    Council { skippers, sue, game, .. } = council
    council.limit_catches([("middle_ground", 1_000), ("outer_bank", 1), ("the_eddy", 10_000_000)])
    both =
      `{"ring_mm":95,"tows":[{"bed":"middle_ground","count":20},{"bed":"the_eddy","count":30}]}`
    vote(skippers[..1], game, 2, orders_json("middle_ground", 150, ring_mm: 95))
    vote(skippers[1..3], game, 2, both)
    vote(skippers[3..], game, 2, orders_json("outer_bank", 40, ring_mm: 95))
    council.end(2)

    reports = sue.get("{game}/years")
    length = reports.int_at("years.1.measures.1.season_tows")
    expect 0 < length < 20 and council.tows_made(0) == [length]
    for boat in 1..3 { expect council.tows_made(boat) == [length, 30] }
    expect reports.int_at("years.1.measures.0.season_tows") == 0
    expect skippers[3].get("{game}/logbook").json_at("entries.1")
      == `{"year":2,"ring_mm":95,"trips":[],"profit":0}`
    expect reports.json_at("years.1.measures.2")
      == `{"measure":"catch_limit","bed":"the_eddy","value":10000000,"last_year":2}`
    expect not reports.contains("season_percent")

    facts = json.decode<Facts>(sue.get("/bay").body) catch e { panic("{e}") }
    lines = lines_of(sue.get("{game}/years/2/ledger"), 2)
    for tows in [length, length + 1] {
      var grams = 0
      for age, group in facts.ages {
        work = tows * percent_kept(95, group)
        caught = lines[age].opening * work / (3 * work + 100 * 4 * facts.beds[2].size)
        grams += 3 * caught * group.meat_grams
      }

      expect (grams <= 1_000_000) == (tows == length)
    }
  })
}

// Plays two years, the second with these orders under a limit of 3,000 kg, and returns the
// logbooks.
fn Council.fish_under_limit(self, ordered: [Int]) -> List<Text> {
  @limit_catches([("middle_ground", 3_000)])
  for boat, tows in ordered {
    vote([@skippers[boat]], @game, 2, orders_json("middle_ground", tows, ring_mm: 95))
  }

  @end(2)
  @skippers.map(skipper => skipper.get("{@game}/logbook").body)
}

test "ordering far more than the season lands no more than ordering just that" with scenarios {
  with_server(() => {
    first = convene(`{"years":2}`)
    Council { skippers, sue, olga, game } = first
    logbooks = first.fish_under_limit([150, 149, 1])
    length = sue.get("{game}/years").int_at("years.1.measures.0.season_tows")
    for boat, tows in [length, length, 1] { expect first.tows_made(boat) == [tows] }

    settings = `"terms":{"years":2},"replay_of":` + first.shows("id")
    replay = start_council(skippers, sue, olga, settings)
    expect replay.fish_under_limit([length, length, 1]) == logbooks
    expect not sue.get("{replay.game}/years").contains("season")
  })
}

test "the scientist buys surveys from a grant that carries over" with scenarios {
  with_server(() => {
    Party { ann, sue, game, .. } = set_sail()
    (path, plan) = ("{game}/years/1/surveys", `{"bed":"outer_bank","stations":16}`)
    expect ann.post(path, plan).status() == 403 and ann.get("{game}/surveys").status() == 403

    // Each of these costs $8,000, so the grant covers only one.
    statuses = simulate(only: [], () => tasks.map_index(2, _ => sue.post(path, plan).status()))
    expect statuses.sorted() == [201, 409]
    bought = sue.get("{game}/surveys")
    expect bought.int_at("budget") == 7_000 and bought.int_at("surveys.size") == 1
    expect bought.int_at("surveys.0.survey.estimate.count_by_age.0") > 0

    end_after_notice(ann, game, 1)
    expect sue.post(path, plan).contains("wrong_year")
    expect sue.post("{game}/years/2/surveys", `{"bed":"outer_bank","stations":72}`).status() == 201
    expect sue.get("{game}/surveys").int_at("budget") == 0
  })
}

// With 100 stations, an error of 25% is over four standard deviations.
test "a survey finds its own bed's stock this year, with errors of its own" with scenarios {
  with_server(() => {
    Party { ann, sue, game, .. } = set_sail(`{"years":4}`)
    for year in 1..=3 { end_after_notice(ann, game, year) }
    (at, bed) = each(grounds)
    plan = json.object().put("bed", bed).put("stations", 100).finish()
    surveys = List.filled_by(2, _ => sue.post("{game}/years/4/surveys", plan))
    end_after_notice(ann, game, 4)

    ledger = sue.get("{game}/years/4/ledger")
    for bought in surveys {
      expect bought.int_at("survey.estimate.margin_percent") == 11
      for age in 0..10 {
        held = ledger.int_at("beds.{at}.ages.{age}.opening")
        expect 4 * (bought.int_at("survey.estimate.count_by_age.{age}") - held).abs() <= held
      }
    }

    expect surveys[0].json_at("survey.estimate") != surveys[1].json_at("survey.estimate")
  })
}

test "the fleet can't tell that a survey was made" with scenarios {
  set_time_limit(5m)
  two_worlds.run(
    with_server,
    worlds => {
      Party { ann, bo, sue, game } = set_sail()
      _ = worlds.secretly(
        owner: sue,
        outsiders: [ann, bo],
        () => sue.post("{game}/years/1/surveys", `{"bed":"the_eddy","stations":4}`),
      )
      move_closure(ann, game, 1)
      try_corrections([ann, bo], game, 1)
    },
    except: [correction],
  )
}

test "the fleet sees just the surveys that are shared" with scenarios {
  with_server(() => {
    Party { bo, sue, game, .. } = set_sail()
    _ = sue.post("{game}/years/1/surveys", `{"bed":"south_gut","stations":4}`)
    bought = sue.post("{game}/years/1/surveys", `{"bed":"the_eddy","stations":4}`)
    expect bo.post("{game}/surveys/2/share", `{}`).status() == 403
    expect sue.post("{game}/surveys/3/share", `{}`).status() == 404
    expect sue.post("{game}/surveys/2/share", `{}`).status() == 200
    expect sue.post("{game}/surveys/2/share", `{"note":"Leave it be."}`).status() == 200

    shared = bo.get("{game}/estimates")
    expect shared.int_at("estimates.size") == 1
    expect shared.json_at("estimates.0.estimate") == bought.json_at("survey.estimate")
    expect shared.text_at("estimates.0.note") == "Leave it be."
    expect sue.get("{game}/surveys").json_at("surveys.1.is_shared") == "true"
  })
}

// A refused start draws a seed too, so the two worlds get different bays. If they didn't, Sue's
// survey would be the same in both, and the test would fail. Nobody fishes, since a catch is meant
// to say something about the stock.
test "the fleet can't tell the true stock, or last year's ledger" with scenarios {
  set_time_limit(5m)
  two_worlds.run(
    with_server,
    worlds => {
      Party { ann, bo, sue, game } = gather()
      _ = worlds.secretly_either(
        owner: sue,
        outsiders: [ann, bo],
        () => ann.post("{game}/start", ""),
        () => {
          _ = sue.post("{game}/start", "")
          ann.post("{game}/start", "")
        },
      )

      // The wind is public, so the bays have to share it. If they don't, refuse another start.
      say_ready([ann, bo, sue], game)
      expect sue.get("{game}/years").text_at("years.0.wind") == "westerly"

      _ = sue.post("{game}/years/2/surveys", `{"bed":"the_eddy","stations":4}`)
      move_closure(ann, game, 2)
      try_corrections([ann, bo], game, 2)
      worlds.also_get(["{game}/years/1/ledger"])
    },
    except: [end_of_year, correction],
  )
}

test "the true stock and the standings come out when the game is over" with scenarios {
  with_server(() => {
    Party { ann, bo, sue, game } = set_sail(`{"years":2}`)
    for year in 1..=2 {
      expect ann.get("{game}/debrief").contains("not_finished")
      expect ann.get("{game}/years/1/ledger").contains("not_finished")
      _ = bo.put("{game}/years/{year}/orders", orders_json("the_eddy", 10))
      end_after_notice(ann, game, year)
    }

    (debrief, log) = (sue.get("{game}/debrief"), bo.get("{game}/logbook"))
    expect debrief.text_at("standings.0.skipper") == "bo"
    expect debrief.int_at("standings.0.balance") == log.int_at("balance")
    expect debrief.json_at("standings.1") == `{"skipper":"ann","balance":0}`
    expect debrief.int_at("beds.3.meat_kg.size") == 3

    (first, second) = (sue.get("{game}/years/1/ledger"), sue.get("{game}/years/2/ledger"))
    expect debrief.int_at("beds.3.spat.1") == second.int_at("beds.3.ages.0.settled")
    for age in 0..10 {
      line = "beds.3.ages.{age}"
      expect first.int_at("{line}.caught") == log.int_at("entries.0.trips.0.caught_by_age.{age}")
      expect first.int_at("{line}.closing") == second.int_at("{line}.opening")
    }

    expect sue.get("{game}/years/3/ledger").status() == 404
  })
}

// Plays a one-year game alone, and returns its id and its ledger.
fn play_alone(host: TestClient, replay_of: Text? = none) -> (Text, Text) {
  settings = json.object().put("title", "Solo").object("terms", json.object().put("years", 1))
  id = host.post("/games", settings.put("replay_of", replay_of).finish()).text_at("id")
  for step in ["start", "years/1/end"] { _ = host.post("/games/{id}/{step}", "") }
  (id, host.get("/games/{id}/years/1/ledger").json_at("beds"))
}

test "a replay has the same bay and weather as a finished game of the host's" with scenarios {
  with_server(() => {
    Party { ann, bo, game, .. } = set_sail()
    (id, ledger) = play_alone(ann)
    expect play_alone(ann, id).1 == ledger
    expect play_alone(ann).1 != ledger

    not_his = json.object().put("title", "Again").put("replay_of", id)
    expect bo.post("/games", not_his.finish()).status() == 404
    unfinished = json.object().put("title", "Again").put("replay_of", ann.get(game).text_at("id"))
    expect ann.post("/games", unfinished.finish()).contains("not_finished")
  })
}

// A plain version of the rules in README.md, which knows only the chart and the final ledgers. The
// boats keep to three beds, so that they often meet.
const grounds = [(0, "outer_bank"), (3, "the_eddy"), (4, "harbor_flats")]

type Tows = Int where 0 <= it <= 50
type Ring = Int where 60 <= it <= 120

const max_corrections = 4
type Edition = Int where 0 <= it <= max_corrections

// `edition` is the list of motions that the skipper read, or the latest if it hasn't been reached.
data Plan {
  ring: Ring,
  tows: [Tows; 3],
  votes: [Bool; 3],
  opposes: [Bool; 4] = [false; 4],
  edition: Edition = max_corrections,
}

// Each measure and its bed.
const topics: List<(Text, Text?)> = grounds.map(((_, bed)) => ("closure", some(Text(bed))))
  + grounds.map(((_, bed)) => ("catch_limit", some(Text(bed))))
  + [("smallest_ring", none), ("tow_limit", none)]

const first_catch_limit = 3
const ring_topic = 6
const tow_topic = 7

// A motion, with a strictness from 0 to 50 in place of its value.
type Topic = Int where 0 <= it <= tow_topic
type Term = Int where 0 <= it <= 2
data Idea { topic: Topic, strictness: Tows, years: Term }
type Ideas = List<Idea> where it.size <= 4

// A correction of one of the year's motions, if it has that many. It's sent once the first `turn`
// skippers have had their turn to hand in orders. With no `idea`, it has the motion's first form.
type Slot = Int where 0 <= it <= 3
data Correction { turn: Slot, motion: Slot, idea: Idea? }
type Corrections = List<Correction> where it.size <= max_corrections

// A year's motions, and the plans of three skippers. None stays in port.
data Round { fleet: [Plan?; 3], ideas: Ideas = [], corrections: Corrections = [] }
type Plans = List<Round> where 1 <= it.size <= 3

fn Idea.value(self) -> Int? {
  if @years == 0 { return none }
  match topics[@topic].0 {
    "closure" => none
    "catch_limit" => 10_001 - 200 * @strictness
    "smallest_ring" => 60 + @strictness
    else => 150 - 3 * @strictness
  }
}

fn Idea.form(self) -> Text {
  (measure, bed) = topics[@topic]
  motion_json(measure, bed, @value(), @years)
}

// For each topic, the motion in force and the year that it was made in.
type Laws = [(Idea, Int)?; 8]

fn law_value(laws: Laws, topic: Int) -> Int? { (try laws[topic]).0.value() }

fn plan_json(plan: Plan, motions: Size) -> Text {
  var tows = List<Text>(), close = List<Text>()
  for at, (_, bed) in grounds {
    tows.push(json.object().put("bed", bed).put("count", plan.tows[at]).finish())
    if plan.votes[at] { close.push(bed) }
  }

  vote_for = [1, 2, 3, 4][..motions].filter(number => not plan.opposes[number - 1])
  edition = if plan.edition == 0 { "" } else { ",\"motions_edition\":{plan.edition}" }
  "\{\"ring_mm\":{plan.ring},\"tows\":[{tows.join(",")}],\"vote_to_close\":{json.encode(close)},"
    + "\"vote_for\":{json.encode(vote_for)}{edition}}"
}

// Sends the plan, and mends it after each refusal that's due.
fn hand_in(
  edit plan: Plan,
  laws: Laws,
  is_closed: [Bool; 3],
  agenda: Agenda,
  send: fn(Plan) -> Reply,
) {
  plan.edition = min(plan.edition, agenda.earlier.size)
  if law_value(laws, ring_topic) is some(ring) and plan.ring < ring {
    expect send(plan).contains("ring_too_small")
    plan.ring = ring
  }

  if law_value(laws, tow_topic) is some(limit) and plan.tows.sum() > limit {
    expect send(plan).contains("too_many_tows")
    plan.tows = [limit / 3; 3]
  }

  for ground in 0..3 {
    if (is_closed[ground] or laws[ground] is not none) and plan.tows[ground] > 0 {
      expect send(plan).contains("bed_closed")
      plan.tows[ground] = 0
    }
  }

  seen = agenda.as_of(plan.edition)
  if any at, idea in agenda.ideas { not plan.opposes[at] and idea.form() != seen[at].form() } {
    expect_refusal(send(plan), 409, "motion_changed")
    plan.edition = agenda.earlier.size
  }

  expect send(plan).status() == 200
}

// A year's motions as they stand and in each earlier edition, how often each has changed, and each
// vote that's been cast, with the form that its skipper read. Only the first `moved` have been
// made, and the rest have their first form.
data Agenda {
  ideas: List<Idea>,
  earlier: List<List<Idea>> = [],
  moved: Int = 0,
  changes: [Int; 4] = [0; 4],
  votes: List<(Int, Text)> = [],
}

fn Agenda.as_of(self, edition: Int) -> List<Idea> { @earlier.get(edition) else @ideas }

// A motion isn't made until it's needed, so that some come after a correction.
fn move_through(edit agenda: Agenda, number: Int, mover: TestClient, path: Str) {
  while agenda.moved < number {
    expect mover.post("{path}/motions", agenda.ideas[agenda.moved].form()).status() == 201
    agenda.moved += 1
  }
}

fn send_corrections(edit agenda: Agenda, round: Round, turn: Int, mover: TestClient, path: Str) {
  for due in round.corrections {
    if due.turn != turn { continue }
    first = round.ideas.get(due.motion) else continue
    idea = due.idea else first
    move_through(edit agenda, due.motion + 1, mover, path)
    expect mover.put("{path}/motions/{due.motion + 1}", idea.form()).status() == 200
    if idea.form() != agenda.ideas[due.motion].form() {
      agenda.changes[due.motion] += 1
      agenda.earlier.push(agenda.ideas)
    }

    agenda.ideas[due.motion] = idea
  }
}

// Checks the list of a past year's motions, and puts those that were adopted in force.
fn count_votes(edit laws: Laws, agenda: Agenda, year: Int, list: Reply) {
  votes = List.filled_by(agenda.ideas.size, at => {
    agenda.votes.count(cast => cast == (at, agenda.ideas[at].form()))
  })

  best_first = List.filled_by(votes.size, at => at).sorted_by(at => {
    idea = agenda.ideas[at]
    strictness = if idea.value() is none { 0 } else { idea.strictness }
    (-votes[at], idea.years == 0, -strictness, -idea.years)
  })

  expect list.int_at("edition") == agenda.earlier.size
  var settled = Set<Int>()
  for at in best_first {
    idea = agenda.ideas[at]
    is_adopted = votes[at] >= 2 and not settled.has(idea.topic)
    settled.add(idea.topic)
    form = idea.form().trim_prefix("\{").trim_suffix("}")
    changes = if agenda.changes[at] == 0 { "" } else { ",\"corrections\":{agenda.changes[at]}" }
    expect list.json_at("motions.{at}")
      == "\{\"number\":{at + 1},\"by\":\"ann\",{form}{changes},"
        + "\"votes_for\":{votes[at]},\"adopted\":{is_adopted}}"
    if is_adopted { laws[idea.topic] = (idea, year) }
  }

  for edit law in laws {
    if law is some((idea, made)) and made + idea.years <= year { law = none }
  }
}

// Plays the plans. Returns each year's orders as they were accepted, and the measures in force.
fn play_out(
  host: TestClient,
  game: Str,
  boats: [TestClient],
  plans: Plans,
) -> List<([Plan?; 3], Laws)> {
  var played = List<([Plan?; 3], Laws)>(), is_closed = [false; 3], laws: Laws = [none; 8]
  for at, round in plans {
    path = "{game}/years/{at + 1}"
    var fleet = round.fleet, agenda = Agenda { ideas: round.ideas }
    for boat, skipper in boats {
      send_corrections(edit agenda, round, boat, boats[0], path)
      move_through(edit agenda, round.ideas.size, boats[0], path)
      edit plan = fleet[boat] else continue
      hand_in(
        edit plan,
        laws,
        is_closed,
        agenda,
        sent => skipper.put("{path}/orders", plan_json(sent, round.ideas.size)),
      )
      for motion, idea in agenda.as_of(plan.edition) {
        if not plan.opposes[motion] { agenda.votes.push((motion, idea.form())) }
      }
    }

    send_corrections(edit agenda, round, boats.size, boats[0], path)
    expect host.post("{path}/end", "").status() == 204
    played.push((fleet, laws))
    count_votes(edit laws, agenda, at + 1, host.get("{path}/motions"))
    for ground in 0..3 {
      is_closed[ground] = fleet.count(plan => plan?.votes[ground] == true)
        > fleet.count(plan => plan?.votes[ground] == false)
    }
  }

  played
}

data AgeFacts is json.Json { shell_mm: Int, meat_grams: Int, dollars_per_kg: Int }
data BedFacts is json.Json { size: Int, miles_out: Int }
data Facts is json.Json { ages: List<AgeFacts>, beds: List<BedFacts> }
data Line is json.Json { opening: Int, caught: Int, settled: Int, closing: Int }

data Law is json.Json { measure: Text, bed: Text?, value: Int?, last_year: Int, season_tows: Int? }

data Trip is json.Json {
  bed: Text,
  tows: Int,
  caught_by_age: List<Int>,
  meat_kg: Int,
  sales: Int,
  fuel: Int,
}

fn percent_kept(ring: Int, age: AgeFacts) -> Int {
  ((age.shell_mm - ring + 20) * 5 / 2).clamp(0, 100)
}

fn effort(plan: Plan, ground: Int, age: AgeFacts) -> Int {
  plan.tows[ground] * percent_kept(plan.ring, age)
}

fn lines_of(ledger: Reply, bed: Int) -> List<Line> {
  json.decode<List<Line>>(ledger.json_at("beds.{bed}.ages")) catch e { panic("{e}") }
}

fn expected_trip(facts: Facts, lines: [Line], fleet: [Plan?], plan: Plan, ground: Int) -> Trip {
  (at, bed) = grounds[ground]
  var caught_by_age = List<Int>(), grams = 0, mills = 0
  for age, group in facts.ages {
    all_effort = fleet.sum(other => other.map(it => effort(it, ground, group)) else 0)
    caught = lines[age].opening * effort(plan, ground, group)
      / (all_effort + 100 * 3 * facts.beds[at].size)
    caught_by_age.push(caught)
    grams += caught * group.meat_grams
    mills += caught * group.meat_grams * group.dollars_per_kg
  }

  tows = plan.tows[ground]
  fuel = 300 * tows + 100 * facts.beds[at].miles_out
  Trip { bed, tows, caught_by_age, meat_kg: grams / 1_000, sales: mills / 1_000, fuel }
}

fn shorten(fleet: [Plan?; 3], ground: Int, length: Int) -> [Plan?; 3] {
  var made = fleet
  for boat in 0..3 {
    edit plan = made[boat] else continue
    plan.tows[ground] = plan.tows[ground].clamp(0, length)
  }

  made
}

fn grams_landed(facts: Facts, lines: [Line], fleet: [Plan?], ground: Int) -> Int {
  trips =
    fleet.filter_map(plan => plan).map(plan => expected_trip(facts, lines, fleet, plan, ground))
  trips.sum(
    trip => List.filled_by(10, age => trip.caught_by_age[age] * facts.ages[age].meat_grams).sum()
  )
}

// Checks the measures in a year's report, and returns the plans with the tows that were really
// made.
fn expect_measures(
  facts: Facts,
  ledger: Reply,
  fleet: [Plan?; 3],
  laws: Laws,
  reported: Str,
) -> [Plan?; 3] {
  var made = fleet, expected = List<Law>()
  for topic, law in laws {
    (idea, year) = law else continue
    (measure, bed) = topics[topic]
    var season_tows: Int? = none
    if measure == "catch_limit" and idea.value() is some(limit_kg) {
      ground = topic - first_catch_limit
      lines = lines_of(ledger, grounds[ground].0)
      if grams_landed(facts, lines, fleet, ground) > 1_000 * limit_kg {
        var length = 50
        while grams_landed(facts, lines, shorten(fleet, ground, length), ground)
            > 1_000 * limit_kg {
          length -= 1
        }

        made = shorten(made, ground, length)
        season_tows = length
      }
    }

    expected.push(Law {
      measure,
      bed,
      value: idea.value(),
      last_year: year + idea.years,
      season_tows,
    })
  }

  expect reported == json.encode(expected)
  made
}

fn weigh(facts: Facts, lines: [Line], count: fn(Line) -> Int) -> Int {
  List.filled_by(lines.size, age => count(lines[age]) * facts.ages[age].meat_grams).sum() / 1_000
}

fn expect_true_history(facts: Facts, ledgers: [Reply], debrief: Reply, bed: Int) {
  years = ledgers.map(ledger => lines_of(ledger, bed))
  left_kg = weigh(facts, years[years.size - 1], line => line.closing)
  meat_kg = years.map(lines => weigh(facts, lines, line => line.opening)) + [left_kg]
  landed_kg = years.map(lines => weigh(facts, lines, line => line.caught))
  expect debrief.json_at("beds.{bed}.meat_kg") == json.encode(meat_kg)
  expect debrief.json_at("beds.{bed}.landed_kg") == json.encode(landed_kg)
  expect debrief.json_at("beds.{bed}.spat") == json.encode(years.map(lines => lines[0].settled))
}

fn expect_plain_version(plans: Plans) {
  (host, boats) = (sign_up("host"), ["ann", "bo", "cy"].map(name => sign_up(name)))
  settings = json.object().put("title", "Trial").put("role", "observer")
  made =
    host.post("/games", settings.object("terms", json.object().put("years", plans.size)).finish())
  game = "/games/{made.text_at("id")}"
  for skipper in boats { _ = join(skipper, made.text_at("codes.skipper")) }
  _ = host.post("{game}/start", "")
  played = play_out(host, game, boats, plans)

  facts = json.decode<Facts>(host.get("/bay").body) catch e { panic("{e}") }
  ledgers = List.filled_by(played.size, at => host.get("{game}/years/{at + 1}/ledger"))
  debrief = host.get("{game}/debrief")
  for bed in 0..facts.beds.size { expect_true_history(facts, ledgers, debrief, bed) }
  reports = host.get("{game}/years")
  fished = List.filled_by(played.size, at => {
    (fleet, laws) = played[at]
    expect_measures(facts, ledgers[at], fleet, laws, reports.json_at("years.{at}.measures"))
  })

  for boat, skipper in boats {
    log = skipper.get("{game}/logbook")
    var entries = 0, balance = 0
    for at, fleet in fished {
      plan = fleet[boat] else continue
      worked = [0, 1, 2].filter(ground => plan.tows[ground] > 0)
      trips = worked.map(
        ground => expected_trip(
          facts,
          lines_of(ledgers[at], grounds[ground].0),
          fleet,
          plan,
          ground,
        )
      )
      expect log.int_at("entries.{entries}.year") == at + 1
      expect log.json_at("entries.{entries}.trips") == json.encode(trips)
      entries += 1
      balance += trips.sum(trip => trip.sales - trip.fuel)
    }

    expect log.int_at("entries.size") == entries and log.int_at("balance") == balance
    standing = json.object().put("skipper", ["ann", "bo", "cy"][boat]).put("balance", balance)
    expect debrief.json_at("standings").contains(standing.finish())
  }
}

test "any game agrees with a plain version of the rules" (plans: Plans) with scenarios {
  set_time_limit(120s)
  with_server(() => expect_plain_version(plans))
}

test "so does one with mixed rings, a skipper in port and a closure" with scenarios {
  narrow = Plan { ring: 60, tows: [50, 7, 0], votes: [true, true, false] }
  middling = Plan { ring: 93, tows: [13, 40, 1], votes: [false, true, true] }
  wide = Plan { ring: 120, tows: [29, 31, 50], votes: [false, false, false] }
  plans: Plans = [
    Round { fleet: [narrow, middling, wide] },
    Round { fleet: [none, narrow, middling] },
    Round { fleet: [wide, none, narrow] },
  ]
  with_server(() => expect_plain_version(plans))
}

test "so does one with every kind of measure, a lift and a motion that fails" with scenarios {
  narrow = Plan { ring: 60, tows: [50, 47, 30], votes: [false; 3] }
  wide = Plan {
    ring: 104,
    tows: [29, 31, 50],
    votes: [false; 3],
    opposes: [false, false, false, true],
  }

  first: Ideas = [
    Idea { topic: first_catch_limit, strictness: 40, years: 2 },
    Idea { topic: first_catch_limit + 1, strictness: 45, years: 2 },
    Idea { topic: ring_topic, strictness: 25, years: 1 },
    Idea { topic: tow_topic, strictness: 10, years: 2 },
  ]
  second: Ideas = [
    Idea { topic: first_catch_limit, strictness: 0, years: 0 },
    Idea { topic: 1, strictness: 0, years: 1 },
    Idea { topic: tow_topic, strictness: 20, years: 1 },
    Idea { topic: 2, strictness: 0, years: 2 },
  ]
  plans: Plans = [
    Round { fleet: [narrow, narrow, wide], ideas: first },
    Round { fleet: [narrow, none, wide], ideas: second },
    Round { fleet: [wide, narrow, narrow] },
  ]
  with_server(() => expect_plain_version(plans))
}

test "so does one with corrections before, between and after the votes" with scenarios {
  plan = Plan {
    ring: 60,
    tows: [50, 47, 30],
    votes: [false; 3],
    edition: each(0, 1, max_corrections),
  }

  ideas: Ideas = [
    Idea { topic: first_catch_limit, strictness: 40, years: 2 },
    Idea { topic: ring_topic, strictness: 25, years: 1 },
    Idea { topic: tow_topic, strictness: 10, years: 2 },
  ]
  closure = Idea { topic: 1, strictness: 0, years: 1 }
  corrections: Corrections = [
    Correction { turn: each(0..=3), motion: 0, idea: closure },
    Correction { turn: 1, motion: 1, idea: closure },
    Correction { turn: 2, motion: 1, idea: none },
    Correction { turn: 3, motion: 2, idea: none },
  ]
  plans: Plans = [
    Round { fleet: [plan, plan, plan], ideas, corrections },
    Round { fleet: [plan, none, plan], ideas },
  ]
  with_server(() => expect_plain_version(plans))
}

// One customer of the generated tests below, which find each route by themselves.
fn set_up_customer(name: Str) -> Customer {
  (host, spare) = (sign_up(name), log_in(name))
  made = host.post("/games", json.object().put("title", "{name}'s bay").finish())
  (skipper, scientist) = (sign_up("{name}-skipper"), sign_up("{name}-scientist"))
  _ = join(skipper, made.text_at("codes.skipper"))
  _ = join(scientist, made.text_at("codes.scientist"))
  game = "/games/{made.text_at("id")}"
  _ = host.post("{game}/start", "")
  _ = scientist.post("{game}/years/1/motions", motion_json("catch_limit", "the_eddy", 100, 3))
  _ = scientist.put("{game}/years/1/motions/1", motion_json("catch_limit", "the_eddy", 200, 3))
  for boat in [host, skipper] {
    orders = `{"ring_mm":90,"tows":[{"bed":"the_eddy","count":20}],"vote_to_close":[],`
      + `"vote_for":[1],"motions_edition":1}`
    _ = boat.put("{game}/years/1/orders", orders)
  }

  _ = scientist.post("{game}/years/1/surveys", `{"bed":"the_eddy","stations":4}`)
  _ = scientist.post(
    "{game}/surveys/1/share",
    json.object().put("note", "{name}'s advice").finish(),
  )
  end_after_notice(host, game, 1)
  for at, bed in Bed.all {
    _ = skipper.post("{game}/years/2/motions", motion_json("closure", "{bed.name}"))
    _ = skipper.put(
      "{game}/years/2/motions/{at + 1}",
      motion_json("closure", "{bed.name}", years: 2),
    )
  }

  for measure in ["smallest_ring", "tow_limit"] {
    _ = scientist.post("{game}/years/2/motions", motion_json(measure, value: 100))
    _ = scientist.put("{game}/years/2/motions/7", motion_json(measure, value: 90))
  }

  run_out_notice(host, game, 2)  // so that a generated request can end this year

  // A second game is played to its end, so that it has a debrief.
  short = host.post(
    "/games",
    json.object()
      .put("title", "{name}'s cove")
      .object("terms", json.object().put("years", 1))
      .finish(),
  )
  finished = "/games/{short.text_at("id")}"
  for step in ["start", "years/1/end"] { _ = host.post("{finished}/{step}", "") }
  for page in ["debrief", "years/1/ledger"] { _ = host.get("{finished}/{page}") }
  _ = host.post(
    "/games",
    json.object().put("title", "{name}'s replay").put("replay_of", short.text_at("id")).finish(),
  )
  Customer {
    people: [host, skipper, scientist],
    leavers: [(spare, spare.new_request("POST", "/logout", ""))],
  }
}

test "each route keeps games apart" with scenarios {
  set_time_limit(5m)
  access_test.run(with_server, set_up_customer, [
    :shared("/bay"),
    :shared_input("POST /seats", "code"),  // A code works for whoever the host gives it to.
  ])
}

test "no sequence of requests breaks a rule" (seed: request_search.Seed) with scenarios {
  set_time_limit(120s)
  request_search.run(with_server, seed, set_up_customer)
}
