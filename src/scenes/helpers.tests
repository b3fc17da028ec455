// What the scenes in this folder share. A scene runs the real server on a simulated network, disk
// and clock. These helpers know only the API, and none of the server's own types.
import json { Json }
import server/scenarios { Reply, TestClient, anonymous, as_user, move_clock }

pub fn sign_up(name: Str) -> TestClient { enter("/join", name) }
pub fn log_in(name: Str) -> TestClient { enter("/login", name) }

fn enter(path: Str, name: Str) -> TestClient {
  as_user(name).with_login(anonymous().post(path, "name={name}&password={name}+password", :form))
}

pub fn join(member: TestClient, code: Str) -> Reply {
  member.post("/seats", json.object().put("code", code).finish())
}

pub fn expect_refusal(reply: Reply, status: Int, code: Str) {
  expect reply.status() == status and reply.text_at("error") == code
}

// In these bodies, whatever is none is left out, so that the server's own default applies.
pub data Terms is Json {
  years: Int? = none,
  tow_limit: Int? = none,
  smallest_ring_mm: Int? = none,
  notice_seconds: Int? = none,
}

data NewGame is Json { title: Text, role: Text?, terms: Terms?, replay_of: Text? }

pub fn game_json(
  title: Str = "Spring",
  role: Text? = none,
  terms: Terms? = none,
  replay_of: Text? = none,
) -> Text {
  json.encode(NewGame { title, role, terms, replay_of })
}

data Tow is Json { bed: Text, count: Int }

data Orders is Json {
  ring_mm: Int,
  tows: List<Tow>,
  vote_to_close: List<Text>,
  vote_for: List<Int>?,
  motions_edition: Int?,
}

// This is also just how the server shows such orders.
pub fn orders_json(
  tows: [(Str, Int)] = [],
  close: [Text] = [],
  vote_for: List<Int>? = none,
  edition: Int = 0,
  ring_mm: Int = 95,
) -> Text {
  json.encode(Orders {
    ring_mm,
    tows: tows.map(((bed, count)) => Tow { bed, count }),
    vote_to_close: close,
    vote_for,
    motions_edition: if edition == 0 { none } else { edition },
  })
}

data Motion is Json { measure: Text, bed: Text?, value: Int?, years: Int }

pub fn motion_json(measure: Str, bed: Text? = none, value: Int? = none, years: Int = 1) -> Text {
  json.encode(Motion { measure, bed, value, years })
}

// A motion to limit the Middle Ground's catch for three years.
pub fn catch_limit_json(limit_kg: Int) -> Text {
  motion_json("catch_limit", "middle_ground", limit_kg, 3)
}

// A game prints as its path, as in "{game}/logbook".
pub data Game { id: Text, path: Text, host: TestClient, skippers: List<TestClient> }

pub Game is Shown {
  fn text(self) -> Text { @path }
}

// Makes a game, and seats these members in order. A host who isn't among them is an observer.
pub fn open_game(
  host: TestClient,
  skippers: [TestClient],
  scientist: TestClient? = none,
  title: Str = "Spring",
  terms: Terms? = none,
  replay_of: Text? = none,
) -> Game {
  var seats = skippers.map(skipper => (skipper, "skipper"))
  if scientist is some(member) { seats.push((member, "scientist")) }

  hosts_role = seats.first_where(seat => seat.0.name == host.name)?.1 else "observer"
  made = host.post("/games", game_json(title, Text(hosts_role), terms, replay_of))
  for (member, role) in seats {
    if member.name != host.name {
      expect join(member, made.text_at("codes.{role}")).status() == 201
    }
  }

  id = made.text_at("id")
  Game { id, path: "/games/{id}", host, skippers }
}

// Ann, Bob, Cara and Dan are the skippers, and Sue is the scientist. Hal only ever hosts, as an
// observer, so he can end a year at once. Anyone whom the game leaves out isn't signed in.
pub data Party {
  ann: TestClient,
  bob: TestClient,
  cara: TestClient,
  dan: TestClient,
  sue: TestClient,
  hal: TestClient,
  game: Game,
}

pub type Host = ann | sue | hal

// Sets up the party's game, with its first few skippers, and doesn't start it.
pub fn gather(
  host: Host = :hal,
  skippers: Size = 4,
  has_scientist: Bool = true,
  terms: Terms? = none,
) -> Party {
  (ann, bob) = (cast("ann", skippers >= 1), cast("bob", skippers >= 2))
  (cara, dan) = (cast("cara", skippers >= 3), cast("dan", skippers >= 4))
  (sue, hal) = (cast("sue", has_scientist), cast("hal", host is :hal))
  hosting = match host {
    :ann => ann
    :sue => sue
    :hal => hal
  }

  scientist = if has_scientist { sue } else { none }
  game = open_game(hosting, [ann, bob, cara, dan][..skippers], scientist, terms: terms)
  Party { ann, bob, cara, dan, sue, hal, game }
}

// Signing up is slow, and a longer scene has its races tried in fewer orders.
fn cast(name: Str, takes_part: Bool) -> TestClient {
  if takes_part { sign_up(name) } else { as_user(name) }
}

// The same, with year 1 open.
pub fn set_sail(
  host: Host = :hal,
  skippers: Size = 4,
  has_scientist: Bool = true,
  terms: Terms? = none,
) -> Party {
  party = gather(host, skippers, has_scientist, terms)
  party.game.start()
  party
}

// Each of these steps expects to succeed.
pub fn Game.start(self) { expect @host.post("{@path}/start", "").status() == 204 }

pub fn Game.hand_in(self, skippers: [TestClient], year: Int, orders: Str) {
  for skipper in skippers {
    expect skipper.put("{@path}/years/{year}/orders", orders).status() == 200
  }
}

pub fn Game.propose(self, mover: TestClient, year: Int, motion: Str) {
  expect mover.post("{@path}/years/{year}/motions", motion).status() == 201
}

pub fn Game.say_ready(self, players: [TestClient], year: Int) {
  for player in players {
    expect player.post("{@path}/years/{year}/ready", "").status() == 204
  }
}

// The host ends the year, and owes no more notice.
pub fn Game.end(self, year: Int) {
  expect @host.post("{@path}/years/{year}/end", "").status() == 204
}

// The player gives notice, and the clock moves on by as long as the default one lasts.
pub fn Game.run_out_notice(self, player: TestClient, year: Int) {
  expect player.post("{@path}/years/{year}/end", "").status() == 202
  move_clock(300s)
}

pub fn Game.end_after_notice(self, year: Int) {
  @run_out_notice(@host, year)
  @end(year)
}

// The game as its last skipper sees it.
fn Game.view(self) -> Reply { @skippers[@skippers.size - 1].get(@path) }

// One field of that, as JSON.
pub fn Game.shows(self, field: Str) -> Text { @view().json_at(field) }

pub fn Game.ready_players(self) -> List<Text> {
  shown = @view()
  List
    .filled_by(shown.int_at("players.size"), at => "players.{at}")
    .filter(player => shown.json_at("{player}.is_ready") == "true")
    .map(player => shown.text_at("{player}.name"))
}

// The votes for each of a past year's motions, and whether it was adopted.
pub fn Game.verdicts(self, year: Int) -> List<(Int, Bool)> {
  list = @host.get("{@path}/years/{year}/motions")
  List.filled_by(list.int_at("motions.size"), at => {
    (list.int_at("motions.{at}.votes_for"), list.json_at("motions.{at}.adopted") == "true")
  })
}
