// These tests run the real server on a simulated network, disk and clock.
import json
import tasks
import server/access_test { Customer }
import server/request_search
import server/scenarios {
  Reply, TestClient, anonymous, as_user, checkpoint, kill, move_clock, power_loss, start, wait,
}
import server/two_worlds
import ./bay { Bed }

pub fn with_server(scenario: fn()) { scenarios.run(main, scenario) }

fn sign_up(name: Str) -> TestClient {
  as_user(name).with_login(anonymous().post("/join", "name={name}&password={name}+password", :form))
}

fn log_in(name: Str) -> TestClient {
  as_user(name)
    .with_login(anonymous().post("/login", "name={name}&password={name}+password", :form))
}

fn join(client: TestClient, code: Str) -> Reply {
  client.post("/seats", json.object().put("code", code).finish())
}

// Ann hosts a game, whose path is `game`. She and Bo are its skippers, and Sue is its scientist.
data Party { ann: TestClient, bo: TestClient, sue: TestClient, game: Text }

fn gather(settings: Str = `{"title":"Spring"}`) -> Party {
  (ann, bo, sue) = (sign_up("ann"), sign_up("bo"), sign_up("sue"))
  made = ann.post("/games", settings)
  expect join(bo, made.text_at("codes.skipper")).status() == 201
  expect join(sue, made.text_at("codes.scientist")).status() == 201
  Party { ann, bo, sue, game: "/games/{made.text_at("id")}" }
}

fn set_sail(terms: Str = "\{}") -> Party {
  party = gather(`{"title":"Spring","terms":` + terms + "}")
  expect party.ann.post("{party.game}/start", "").status() == 204
  party
}

// A host who is a skipper gives the default notice, and it runs out.
fn run_out_notice(host: TestClient, game: Str, year: Int) {
  expect host.post("{game}/years/{year}/end", "").status() == 202
  move_clock(300s)
}

fn end_after_notice(host: TestClient, game: Str, year: Int) {
  run_out_notice(host, game, year)
  expect host.post("{game}/years/{year}/end", "").status() == 204
}

// The two-worlds tests end their year this way, and not by notice. They try each value that they've
// seen in a reply, and with a notice's time as well, an outsider would run out of writes.
fn say_ready(players: [TestClient], game: Str) {
  for player in players {
    expect player.post("{game}/years/1/ready", "").status() == 204
  }
}

fn orders_json(bed: Str, tows: Int, close: [Text] = [], ring_mm: Int = 90) -> Text {
  tow = json.object().put("bed", bed).put("count", tows).finish()
  "\{\"ring_mm\":{ring_mm},\"tows\":[{tow}],\"vote_to_close\":{json.encode(close)}}"
}

// This is meant to tell: it publishes the wind, the fleet's total landings and the count of votes.
const end_of_year = "POST /games/:id/years/:year/end"

// The generated writes would try every pair of numbers that they've seen in this path, which is far
// more than a member may send. So each scene has its outsiders call `try_corrections` instead.
const correction = "PUT /games/:id/years/:year/motions/:number"

// The first outsider has called `move_closure`. Each tries to correct that, and reads the list. The
// last try puts the first form back, so that any vote for it stands for the rest of the test.
fn try_corrections(outsiders: [TestClient], game: Str, year: Int) {
  path = "{game}/years/{year}/motions"
  forms = [
    motion_json("tow_limit", value: 151),
    motion_json("catch_limit", "the_eddy", 1),
    motion_json("closure", "south_gut"),
  ]
  for form in forms {
    statuses = outsiders.map(outsider => outsider.put("{path}/1", form).status())
    expect statuses[0] == if form == forms[0] { 409 } else { 200 }
    for outsider in outsiders { _ = outsider.get(path) }
  }
}

fn move_closure(mover: TestClient, game: Str, year: Int) {
  expect mover.post("{game}/years/{year}/motions", motion_json("closure", "south_gut")).status()
    == 201
}

test "nobody else can tell a skipper's orders and votes, or whether there are any" with scenarios {
  set_time_limit(5m)
  two_worlds.run(
    with_server,
    worlds => {
      Party { ann, bo, sue, game } = set_sail()
      move_closure(ann, game, 1)
      orders = `{"ring_mm":90,"tows":[{"bed":"the_eddy","count":50}],`
        + `"vote_to_close":["south_gut"],"vote_for":[1]}`
      _ = worlds.secretly(
        owner: bo,
        outsiders: [ann, sue, anonymous()],
        () => bo.put("{game}/years/1/orders", orders),
      )
      _ = sue.post("{game}/years/1/surveys", `{"bed":"the_eddy","stations":4}`)
      try_corrections([ann, sue, anonymous()], game, 1)
      worlds.also_get(["{game}/years/1/orders", "{game}/years/1/motions"])
    },
    except: [end_of_year, correction],
  )
}

// Bo and Cy trade orders between the two worlds, so the fleet's totals are the same in both.
test "nobody else can tell what's in a skipper's logbook" with scenarios {
  set_time_limit(5m)
  two_worlds.run(
    with_server,
    worlds => {
      Party { ann, bo, sue, game } = gather()
      (cy, path) = (sign_up("cy"), "{game}/years/1/orders")
      _ = join(cy, ann.get(game).text_at("codes.skipper"))
      _ = ann.post("{game}/start", "")
      _ = ann.put(path, orders_json("the_eddy", 20))

      (hard, light) =
        (orders_json("the_eddy", 90, ["south_gut"], ring_mm: 60), orders_json("outer_bank", 5))
      _ = worlds.secretly_either(
        owner: bo,
        outsiders: [ann, sue],
        () => {
          _ = bo.put(path, hard)
          cy.put(path, light)
        },
        () => {
          _ = bo.put(path, light)
          cy.put(path, hard)
        },
      )

      say_ready([ann, bo, cy, sue], game)
      move_closure(ann, game, 2)
      try_corrections([ann, sue], game, 2)
      worlds.also_get([path, "{game}/years/1/ledger"])
    },
    except: [correction],
  )
}

data Proposal is json.Json { measure: Text, bed: Text?, value: Int?, years: Int }

fn motion_json(measure: Str, bed: Text? = none, value: Int? = none, years: Int = 1) -> Text {
  json.encode(Proposal { measure, bed, value, years })
}

test "the scientist buys surveys from a grant that carries over" with scenarios {
  with_server(() => {
    Party { ann, sue, game, .. } = set_sail()
    (path, plan) = ("{game}/years/1/surveys", `{"bed":"outer_bank","stations":16}`)
    expect ann.post(path, plan).status() == 403 and ann.get("{game}/surveys").status() == 403

    // Each of these costs $8,000, so the grant covers only one.
    statuses = simulate(only: [], () => tasks.map_index(2, _ => sue.post(path, plan).status()))
    expect statuses.sorted() == [201, 409]
    bought = sue.get("{game}/surveys")
    expect bought.int_at("budget") == 7_000 and bought.int_at("surveys.size") == 1
    expect bought.int_at("surveys.0.survey.estimate.count_by_age.0") > 0

    end_after_notice(ann, game, 1)
    expect sue.post(path, plan).contains("wrong_year")
    expect sue.post("{game}/years/2/surveys", `{"bed":"outer_bank","stations":72}`).status() == 201
    expect sue.get("{game}/surveys").int_at("budget") == 0
  })
}

// With 100 stations, an error of 25% is over four standard deviations.
test "a survey finds its own bed's stock this year, with errors of its own" with scenarios {
  with_server(() => {
    Party { ann, sue, game, .. } = set_sail(`{"years":4}`)
    for year in 1..=3 { end_after_notice(ann, game, year) }
    (at, bed) = each((0, "outer_bank"), (3, "the_eddy"), (4, "harbor_flats"))
    plan = json.object().put("bed", bed).put("stations", 100).finish()
    surveys = List.filled_by(2, _ => sue.post("{game}/years/4/surveys", plan))
    end_after_notice(ann, game, 4)

    ledger = sue.get("{game}/years/4/ledger")
    for bought in surveys {
      expect bought.int_at("survey.estimate.margin_percent") == 11
      for age in 0..10 {
        held = ledger.int_at("beds.{at}.ages.{age}.opening")
        expect 4 * (bought.int_at("survey.estimate.count_by_age.{age}") - held).abs() <= held
      }
    }

    expect surveys[0].json_at("survey.estimate") != surveys[1].json_at("survey.estimate")
  })
}

test "the fleet can't tell that a survey was made" with scenarios {
  set_time_limit(5m)
  two_worlds.run(
    with_server,
    worlds => {
      Party { ann, bo, sue, game } = set_sail()
      _ = worlds.secretly(
        owner: sue,
        outsiders: [ann, bo],
        () => sue.post("{game}/years/1/surveys", `{"bed":"the_eddy","stations":4}`),
      )
      move_closure(ann, game, 1)
      try_corrections([ann, bo], game, 1)
    },
    except: [correction],
  )
}

test "the fleet sees just the surveys that are shared" with scenarios {
  with_server(() => {
    Party { bo, sue, game, .. } = set_sail()
    _ = sue.post("{game}/years/1/surveys", `{"bed":"south_gut","stations":4}`)
    bought = sue.post("{game}/years/1/surveys", `{"bed":"the_eddy","stations":4}`)
    expect bo.post("{game}/surveys/2/share", `{}`).status() == 403
    expect sue.post("{game}/surveys/3/share", `{}`).status() == 404
    expect sue.post("{game}/surveys/2/share", `{}`).status() == 200
    expect sue.post("{game}/surveys/2/share", `{"note":"Leave it be."}`).status() == 200

    shared = bo.get("{game}/estimates")
    expect shared.int_at("estimates.size") == 1
    expect shared.json_at("estimates.0.estimate") == bought.json_at("survey.estimate")
    expect shared.text_at("estimates.0.note") == "Leave it be."
    expect sue.get("{game}/surveys").json_at("surveys.1.is_shared") == "true"
  })
}

// A refused start draws a seed too, so the two worlds get different bays. If they didn't, Sue's
// survey would be the same in both, and the test would fail. Nobody fishes, since a catch is meant
// to say something about the stock.
test "the fleet can't tell the true stock, or last year's ledger" with scenarios {
  set_time_limit(5m)
  two_worlds.run(
    with_server,
    worlds => {
      Party { ann, bo, sue, game } = gather()
      _ = worlds.secretly_either(
        owner: sue,
        outsiders: [ann, bo],
        () => ann.post("{game}/start", ""),
        () => {
          _ = sue.post("{game}/start", "")
          ann.post("{game}/start", "")
        },
      )

      // The wind is public, so the bays have to share it. If they don't, refuse another start.
      say_ready([ann, bo, sue], game)
      expect sue.get("{game}/years").text_at("years.0.wind") == "westerly"

      _ = sue.post("{game}/years/2/surveys", `{"bed":"the_eddy","stations":4}`)
      move_closure(ann, game, 2)
      try_corrections([ann, bo], game, 2)
      worlds.also_get(["{game}/years/1/ledger"])
    },
    except: [end_of_year, correction],
  )
}

test "the true stock and the standings come out when the game is over" with scenarios {
  with_server(() => {
    Party { ann, bo, sue, game } = set_sail(`{"years":2}`)
    for year in 1..=2 {
      expect ann.get("{game}/debrief").contains("not_finished")
      expect ann.get("{game}/years/1/ledger").contains("not_finished")
      _ = bo.put("{game}/years/{year}/orders", orders_json("the_eddy", 10))
      end_after_notice(ann, game, year)
    }

    (debrief, log) = (sue.get("{game}/debrief"), bo.get("{game}/logbook"))
    expect debrief.text_at("standings.0.skipper") == "bo"
    expect debrief.int_at("standings.0.balance") == log.int_at("balance")
    expect debrief.json_at("standings.1") == `{"skipper":"ann","balance":0}`
    expect debrief.int_at("beds.3.meat_kg.size") == 3

    (first, second) = (sue.get("{game}/years/1/ledger"), sue.get("{game}/years/2/ledger"))
    expect debrief.int_at("beds.3.spat.1") == second.int_at("beds.3.ages.0.settled")
    for age in 0..10 {
      line = "beds.3.ages.{age}"
      expect first.int_at("{line}.caught") == log.int_at("entries.0.trips.0.caught_by_age.{age}")
      expect first.int_at("{line}.closing") == second.int_at("{line}.opening")
    }

    expect sue.get("{game}/years/3/ledger").status() == 404
  })
}

// Plays a one-year game alone, and returns its id and its ledger.
fn play_alone(host: TestClient, replay_of: Text? = none) -> (Text, Text) {
  settings = json.object().put("title", "Solo").object("terms", json.object().put("years", 1))
  id = host.post("/games", settings.put("replay_of", replay_of).finish()).text_at("id")
  for step in ["start", "years/1/end"] { _ = host.post("/games/{id}/{step}", "") }
  (id, host.get("/games/{id}/years/1/ledger").json_at("beds"))
}

test "a replay has the same bay and weather as a finished game of the host's" with scenarios {
  with_server(() => {
    Party { ann, bo, game, .. } = set_sail()
    (id, ledger) = play_alone(ann)
    expect play_alone(ann, id).1 == ledger
    expect play_alone(ann).1 != ledger

    not_his = json.object().put("title", "Again").put("replay_of", id)
    expect bo.post("/games", not_his.finish()).status() == 404
    unfinished = json.object().put("title", "Again").put("replay_of", ann.get(game).text_at("id"))
    expect ann.post("/games", unfinished.finish()).contains("not_finished")
  })
}

// One customer of the generated tests below, which find each route by themselves.
fn set_up_customer(name: Str) -> Customer {
  (host, spare) = (sign_up(name), log_in(name))
  made = host.post("/games", json.object().put("title", "{name}'s bay").finish())
  (skipper, scientist) = (sign_up("{name}-skipper"), sign_up("{name}-scientist"))
  _ = join(skipper, made.text_at("codes.skipper"))
  _ = join(scientist, made.text_at("codes.scientist"))
  game = "/games/{made.text_at("id")}"
  _ = host.post("{game}/start", "")
  _ = scientist.post("{game}/years/1/motions", motion_json("catch_limit", "the_eddy", 100, 3))
  _ = scientist.put("{game}/years/1/motions/1", motion_json("catch_limit", "the_eddy", 200, 3))
  for boat in [host, skipper] {
    orders = `{"ring_mm":90,"tows":[{"bed":"the_eddy","count":20}],"vote_to_close":[],`
      + `"vote_for":[1],"motions_edition":1}`
    _ = boat.put("{game}/years/1/orders", orders)
  }

  _ = scientist.post("{game}/years/1/surveys", `{"bed":"the_eddy","stations":4}`)
  _ = scientist.post(
    "{game}/surveys/1/share",
    json.object().put("note", "{name}'s advice").finish(),
  )
  end_after_notice(host, game, 1)
  for at, bed in Bed.all {
    _ = skipper.post("{game}/years/2/motions", motion_json("closure", "{bed.name}"))
    _ = skipper.put(
      "{game}/years/2/motions/{at + 1}",
      motion_json("closure", "{bed.name}", years: 2),
    )
  }

  for measure in ["smallest_ring", "tow_limit"] {
    _ = scientist.post("{game}/years/2/motions", motion_json(measure, value: 100))
    _ = scientist.put("{game}/years/2/motions/7", motion_json(measure, value: 90))
  }

  run_out_notice(host, game, 2)  // so that a generated request can end this year

  // A second game is played to its end, so that it has a debrief.
  short = host.post(
    "/games",
    json.object()
      .put("title", "{name}'s cove")
      .object("terms", json.object().put("years", 1))
      .finish(),
  )
  finished = "/games/{short.text_at("id")}"
  for step in ["start", "years/1/end"] { _ = host.post("{finished}/{step}", "") }
  for page in ["debrief", "years/1/ledger"] { _ = host.get("{finished}/{page}") }
  _ = host.post(
    "/games",
    json.object().put("title", "{name}'s replay").put("replay_of", short.text_at("id")).finish(),
  )
  Customer {
    people: [host, skipper, scientist],
    leavers: [(spare, spare.new_request("POST", "/logout", ""))],
  }
}

test "each route keeps games apart" with scenarios {
  set_time_limit(5m)
  access_test.run(with_server, set_up_customer, [
    :shared("/bay"),
    :shared_input("POST /seats", "code"),  // A code works for whoever the host gives it to.
  ])
}

test "no sequence of requests breaks a rule" (seed: request_search.Seed) with scenarios {
  set_time_limit(120s)
  request_search.run(with_server, seed, set_up_customer)
}
