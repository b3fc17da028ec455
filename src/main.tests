// These tests run the real server on a simulated network, disk and clock.
import json
import tasks
import server/access_test { Customer }
import server/request_search
import server/scenarios {
  Reply, TestClient, anonymous, as_user, checkpoint, kill, move_clock, power_loss, start, wait,
}
import server/two_worlds
import ./bay { Bed }

pub fn with_server(scenario: fn()) { scenarios.run(main, scenario) }

fn sign_up(name: Str) -> TestClient {
  as_user(name).with_login(anonymous().post("/join", "name={name}&password={name}+password", :form))
}

fn log_in(name: Str) -> TestClient {
  as_user(name)
    .with_login(anonymous().post("/login", "name={name}&password={name}+password", :form))
}

fn join(client: TestClient, code: Str) -> Reply {
  client.post("/seats", json.object().put("code", code).finish())
}

// Ann hosts a game, whose path is `game`. She and Bo are its skippers, and Sue is its scientist.
data Party { ann: TestClient, bo: TestClient, sue: TestClient, game: Text }

fn gather(settings: Str = `{"title":"Spring"}`) -> Party {
  (ann, bo, sue) = (sign_up("ann"), sign_up("bo"), sign_up("sue"))
  made = ann.post("/games", settings)
  expect join(bo, made.text_at("codes.skipper")).status() == 201
  expect join(sue, made.text_at("codes.scientist")).status() == 201
  Party { ann, bo, sue, game: "/games/{made.text_at("id")}" }
}

fn set_sail(terms: Str = "\{}") -> Party {
  party = gather(`{"title":"Spring","terms":` + terms + "}")
  expect party.ann.post("{party.game}/start", "").status() == 204
  party
}

// A host who is a skipper gives the default notice, and it runs out.
fn run_out_notice(host: TestClient, game: Str, year: Int) {
  expect host.post("{game}/years/{year}/end", "").status() == 202
  move_clock(300s)
}

fn end_after_notice(host: TestClient, game: Str, year: Int) {
  run_out_notice(host, game, year)
  expect host.post("{game}/years/{year}/end", "").status() == 204
}

// The two-worlds tests end their year this way, and not by notice. They try each value that they've
// seen in a reply, and with a notice's time as well, an outsider would run out of writes.
fn say_ready(players: [TestClient], game: Str) {
  for player in players {
    expect player.post("{game}/years/1/ready", "").status() == 204
  }
}

fn orders_json(bed: Str, tows: Int, close: [Text] = [], ring_mm: Int = 90) -> Text {
  tow = json.object().put("bed", bed).put("count", tows).finish()
  "\{\"ring_mm\":{ring_mm},\"tows\":[{tow}],\"vote_to_close\":{json.encode(close)}}"
}

// This is meant to tell: it publishes the wind, the fleet's total landings and the count of votes.
const end_of_year = "POST /games/:id/years/:year/end"

// The generated writes would try every pair of numbers that they've seen in this path, which is far
// more than a member may send. So each scene has its outsiders call `try_corrections` instead.
const correction = "PUT /games/:id/years/:year/motions/:number"

// The first outsider has called `move_closure`. Each tries to correct that, and reads the list. The
// last try puts the first form back, so that any vote for it stands for the rest of the test.
fn try_corrections(outsiders: [TestClient], game: Str, year: Int) {
  path = "{game}/years/{year}/motions"
  forms = [
    motion_json("tow_limit", value: 151),
    motion_json("catch_limit", "the_eddy", 1),
    motion_json("closure", "south_gut"),
  ]
  for form in forms {
    statuses = outsiders.map(outsider => outsider.put("{path}/1", form).status())
    expect statuses[0] == if form == forms[0] { 409 } else { 200 }
    for outsider in outsiders { _ = outsider.get(path) }
  }
}

fn move_closure(mover: TestClient, game: Str, year: Int) {
  expect mover.post("{game}/years/{year}/motions", motion_json("closure", "south_gut")).status()
    == 201
}

test "nobody else can tell a skipper's orders and votes, or whether there are any" with scenarios {
  set_time_limit(5m)
  two_worlds.run(
    with_server,
    worlds => {
      Party { ann, bo, sue, game } = set_sail()
      move_closure(ann, game, 1)
      orders = `{"ring_mm":90,"tows":[{"bed":"the_eddy","count":50}],`
        + `"vote_to_close":["south_gut"],"vote_for":[1]}`
      _ = worlds.secretly(
        owner: bo,
        outsiders: [ann, sue, anonymous()],
        () => bo.put("{game}/years/1/orders", orders),
      )
      _ = sue.post("{game}/years/1/surveys", `{"bed":"the_eddy","stations":4}`)
      try_corrections([ann, sue, anonymous()], game, 1)
      worlds.also_get(["{game}/years/1/orders", "{game}/years/1/motions"])
    },
    except: [end_of_year, correction],
  )
}

// Bo and Cy trade orders between the two worlds, so the fleet's totals are the same in both.
test "nobody else can tell what's in a skipper's logbook" with scenarios {
  set_time_limit(5m)
  two_worlds.run(
    with_server,
    worlds => {
      Party { ann, bo, sue, game } = gather()
      (cy, path) = (sign_up("cy"), "{game}/years/1/orders")
      _ = join(cy, ann.get(game).text_at("codes.skipper"))
      _ = ann.post("{game}/start", "")
      _ = ann.put(path, orders_json("the_eddy", 20))

      (hard, light) =
        (orders_json("the_eddy", 90, ["south_gut"], ring_mm: 60), orders_json("outer_bank", 5))
      _ = worlds.secretly_either(
        owner: bo,
        outsiders: [ann, sue],
        () => {
          _ = bo.put(path, hard)
          cy.put(path, light)
        },
        () => {
          _ = bo.put(path, light)
          cy.put(path, hard)
        },
      )

      say_ready([ann, bo, cy, sue], game)
      move_closure(ann, game, 2)
      try_corrections([ann, sue], game, 2)
      worlds.also_get([path, "{game}/years/1/ledger"])
    },
    except: [correction],
  )
}

data Proposal is json.Json { measure: Text, bed: Text?, value: Int?, years: Int }

fn motion_json(measure: Str, bed: Text? = none, value: Int? = none, years: Int = 1) -> Text {
  json.encode(Proposal { measure, bed, value, years })
}

test "the fleet can't tell that a survey was made" with scenarios {
  set_time_limit(5m)
  two_worlds.run(
    with_server,
    worlds => {
      Party { ann, bo, sue, game } = set_sail()
      _ = worlds.secretly(
        owner: sue,
        outsiders: [ann, bo],
        () => sue.post("{game}/years/1/surveys", `{"bed":"the_eddy","stations":4}`),
      )
      move_closure(ann, game, 1)
      try_corrections([ann, bo], game, 1)
    },
    except: [correction],
  )
}

// A refused start draws a seed too, so the two worlds get different bays. If they didn't, Sue's
// survey would be the same in both, and the test would fail. Nobody fishes, since a catch is meant
// to say something about the stock.
test "the fleet can't tell the true stock, or last year's ledger" with scenarios {
  set_time_limit(5m)
  two_worlds.run(
    with_server,
    worlds => {
      Party { ann, bo, sue, game } = gather()
      _ = worlds.secretly_either(
        owner: sue,
        outsiders: [ann, bo],
        () => ann.post("{game}/start", ""),
        () => {
          _ = sue.post("{game}/start", "")
          ann.post("{game}/start", "")
        },
      )

      // The wind is public, so the bays have to share it. If they don't, refuse another start.
      say_ready([ann, bo, sue], game)
      expect sue.get("{game}/years").text_at("years.0.wind") == "westerly"

      _ = sue.post("{game}/years/2/surveys", `{"bed":"the_eddy","stations":4}`)
      move_closure(ann, game, 2)
      try_corrections([ann, bo], game, 2)
      worlds.also_get(["{game}/years/1/ledger"])
    },
    except: [end_of_year, correction],
  )
}

// One customer of the generated tests below, which find each route by themselves.
fn set_up_customer(name: Str) -> Customer {
  (host, spare) = (sign_up(name), log_in(name))
  made = host.post("/games", json.object().put("title", "{name}'s bay").finish())
  (skipper, scientist) = (sign_up("{name}-skipper"), sign_up("{name}-scientist"))
  _ = join(skipper, made.text_at("codes.skipper"))
  _ = join(scientist, made.text_at("codes.scientist"))
  game = "/games/{made.text_at("id")}"
  _ = host.post("{game}/start", "")
  _ = scientist.post("{game}/years/1/motions", motion_json("catch_limit", "the_eddy", 100, 3))
  _ = scientist.put("{game}/years/1/motions/1", motion_json("catch_limit", "the_eddy", 200, 3))
  for boat in [host, skipper] {
    orders = `{"ring_mm":90,"tows":[{"bed":"the_eddy","count":20}],"vote_to_close":[],`
      + `"vote_for":[1],"motions_edition":1}`
    _ = boat.put("{game}/years/1/orders", orders)
  }

  _ = scientist.post("{game}/years/1/surveys", `{"bed":"the_eddy","stations":4}`)
  _ = scientist.post(
    "{game}/surveys/1/share",
    json.object().put("note", "{name}'s advice").finish(),
  )
  end_after_notice(host, game, 1)
  for at, bed in Bed.all {
    _ = skipper.post("{game}/years/2/motions", motion_json("closure", "{bed.name}"))
    _ = skipper.put(
      "{game}/years/2/motions/{at + 1}",
      motion_json("closure", "{bed.name}", years: 2),
    )
  }

  for measure in ["smallest_ring", "tow_limit"] {
    _ = scientist.post("{game}/years/2/motions", motion_json(measure, value: 100))
    _ = scientist.put("{game}/years/2/motions/7", motion_json(measure, value: 90))
  }

  run_out_notice(host, game, 2)  // so that a generated request can end this year

  // A second game is played to its end, so that it has a debrief.
  short = host.post(
    "/games",
    json.object()
      .put("title", "{name}'s cove")
      .object("terms", json.object().put("years", 1))
      .finish(),
  )
  finished = "/games/{short.text_at("id")}"
  for step in ["start", "years/1/end"] { _ = host.post("{finished}/{step}", "") }
  for page in ["debrief", "years/1/ledger"] { _ = host.get("{finished}/{page}") }
  _ = host.post(
    "/games",
    json.object().put("title", "{name}'s replay").put("replay_of", short.text_at("id")).finish(),
  )
  Customer {
    people: [host, skipper, scientist],
    leavers: [(spare, spare.new_request("POST", "/logout", ""))],
  }
}

test "each route keeps games apart" with scenarios {
  set_time_limit(5m)
  access_test.run(with_server, set_up_customer, [
    :shared("/bay"),
    :shared_input("POST /seats", "code"),  // A code works for whoever the host gives it to.
  ])
}

test "no sequence of requests breaks a rule" (seed: request_search.Seed) with scenarios {
  set_time_limit(120s)
  request_search.run(with_server, seed, set_up_customer)
}
