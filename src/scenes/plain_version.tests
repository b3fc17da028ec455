// A plain version of the rules in README.md, and the games that are played against it. It knows
// only the chart and the final ledgers, and mustn't call the server's code.
import json
import server/scenarios { Reply, TestClient }
import ../main { with_server }
import ./helpers { Game, Party, Terms, expect_refusal, motion_json, orders_json, set_sail }

// The boats keep to three beds, so that they often meet. Each has its place in the chart.
const grounds = [(0, "outer_bank"), (3, "the_eddy"), (4, "harbor_flats")]

type Tows = Int where 0 <= it <= 50
type Ring = Int where 60 <= it <= 120

const max_corrections = 4
type Edition = Int where 0 <= it <= max_corrections

// `edition` is the list of motions that the skipper read, or the latest if it hasn't been reached.
data Plan {
  ring: Ring,
  tows: [Tows; 3],
  votes: [Bool; 3],
  opposes: [Bool; 4] = [false; 4],
  edition: Edition = max_corrections,
}

// Each measure and its bed.
const topics: List<(Text, Text?)> = grounds.map(((_, bed)) => ("closure", some(Text(bed))))
  + grounds.map(((_, bed)) => ("catch_limit", some(Text(bed))))
  + [("smallest_ring", none), ("tow_limit", none)]

const first_catch_limit = 3
const ring_topic = 6
const tow_topic = 7

// A motion, with a strictness from 0 to 50 in place of its value.
type Topic = Int where 0 <= it <= tow_topic
type Term = Int where 0 <= it <= 2
data Idea { topic: Topic, strictness: Tows, years: Term }
type Ideas = List<Idea> where it.size <= 4

// A correction of one of the year's motions, if it has that many. It's sent once the first `turn`
// skippers have had their turn to hand in orders. With no `idea`, it has the motion's first form.
type Slot = Int where 0 <= it <= 3
data Correction { turn: Slot, motion: Slot, idea: Idea? }
type Corrections = List<Correction> where it.size <= max_corrections

// A year's motions, and the plans of three skippers. None stays in port.
data Round { fleet: [Plan?; 3], ideas: Ideas = [], corrections: Corrections = [] }
type Plans = List<Round> where 1 <= it.size <= 3

fn Idea.value(self) -> Int? {
  if @years == 0 { return none }
  match topics[@topic].0 {
    "closure" => none
    "catch_limit" => 10_001 - 200 * @strictness
    "smallest_ring" => 60 + @strictness
    else => 150 - 3 * @strictness
  }
}

fn Idea.form(self) -> Text {
  (measure, bed) = topics[@topic]
  motion_json(measure, bed, @value(), @years)
}

// For each topic, the motion in force and the year that it was made in.
type Laws = [(Idea, Int)?; 8]

fn law_value(laws: Laws, topic: Int) -> Int? { (try laws[topic]).0.value() }

fn plan_json(plan: Plan, motions: Size) -> Text {
  tows = [0, 1, 2].map(ground => (grounds[ground].1, Int(plan.tows[ground])))
  close = [0, 1, 2].filter(ground => plan.votes[ground]).map(ground => Text(grounds[ground].1))
  vote_for = [1, 2, 3, 4][..motions].filter(number => not plan.opposes[number - 1])
  orders_json(tows, close, vote_for, plan.edition, plan.ring)
}

// Sends the plan, and mends it after each refusal that's due.
fn send_and_mend(
  edit plan: Plan,
  laws: Laws,
  is_closed: [Bool; 3],
  agenda: Agenda,
  send: fn(Plan) -> Reply,
) {
  plan.edition = min(plan.edition, agenda.earlier.size)
  if law_value(laws, ring_topic) is some(ring) and plan.ring < ring {
    expect send(plan).contains("ring_too_small")
    plan.ring = ring
  }

  if law_value(laws, tow_topic) is some(limit) and plan.tows.sum() > limit {
    expect send(plan).contains("too_many_tows")
    plan.tows = [limit / 3; 3]
  }

  for ground in 0..3 {
    if (is_closed[ground] or laws[ground] is not none) and plan.tows[ground] > 0 {
      expect send(plan).contains("bed_closed")
      plan.tows[ground] = 0
    }
  }

  seen = agenda.as_of(plan.edition)
  if any at, idea in agenda.ideas { not plan.opposes[at] and idea.form() != seen[at].form() } {
    expect_refusal(send(plan), 409, "motion_changed")
    plan.edition = agenda.earlier.size
  }

  expect send(plan).status() == 200
}

// A year's motions as they stand and in each earlier edition, how often each has changed, and each
// vote that's been cast, with the form that its skipper read. Only the first `moved` have been
// made, and the rest have their first form.
data Agenda {
  ideas: List<Idea>,
  earlier: List<List<Idea>> = [],
  moved: Int = 0,
  changes: [Int; 4] = [0; 4],
  votes: List<(Int, Text)> = [],
}

fn Agenda.as_of(self, edition: Int) -> List<Idea> { @earlier.get(edition) else @ideas }

// A motion isn't made until it's needed, so that some come after a correction.
fn move_through(edit agenda: Agenda, number: Int, mover: TestClient, path: Str) {
  while agenda.moved < number {
    expect mover.post("{path}/motions", agenda.ideas[agenda.moved].form()).status() == 201
    agenda.moved += 1
  }
}

fn send_corrections(edit agenda: Agenda, round: Round, turn: Int, mover: TestClient, path: Str) {
  for due in round.corrections {
    if due.turn != turn { continue }
    first = round.ideas.get(due.motion) else continue
    idea = due.idea else first
    move_through(edit agenda, due.motion + 1, mover, path)
    expect mover.put("{path}/motions/{due.motion + 1}", idea.form()).status() == 200
    if idea.form() != agenda.ideas[due.motion].form() {
      agenda.changes[due.motion] += 1
      agenda.earlier.push(agenda.ideas)
    }

    agenda.ideas[due.motion] = idea
  }
}

// Checks the list of a past year's motions, and puts those that were adopted in force.
fn count_votes(edit laws: Laws, agenda: Agenda, year: Int, list: Reply) {
  votes = List.filled_by(agenda.ideas.size, at => {
    agenda.votes.count(cast => cast == (at, agenda.ideas[at].form()))
  })

  best_first = List.filled_by(votes.size, at => at).sorted_by(at => {
    idea = agenda.ideas[at]
    strictness = if idea.value() is none { 0 } else { idea.strictness }
    (-votes[at], idea.years == 0, -strictness, -idea.years)
  })

  expect list.int_at("edition") == agenda.earlier.size
  var settled = Set<Int>()
  for at in best_first {
    idea = agenda.ideas[at]
    is_adopted = votes[at] >= 2 and not settled.has(idea.topic)
    settled.add(idea.topic)
    form = idea.form().trim_prefix("\{").trim_suffix("}")
    changes = if agenda.changes[at] == 0 { "" } else { ",\"corrections\":{agenda.changes[at]}" }
    expect list.json_at("motions.{at}")
      == "\{\"number\":{at + 1},\"by\":\"ann\",{form}{changes},"
        + "\"votes_for\":{votes[at]},\"adopted\":{is_adopted}}"
    if is_adopted { laws[idea.topic] = (idea, year) }
  }

  for edit law in laws {
    if law is some((idea, made)) and made + idea.years <= year { law = none }
  }
}

// Plays the plans. Returns each year's orders as they were accepted, and the measures in force.
fn play_out(game: Game, plans: Plans) -> List<([Plan?; 3], Laws)> {
  boats = game.skippers
  var played = List<([Plan?; 3], Laws)>(), is_closed = [false; 3], laws: Laws = [none; 8]
  for at, round in plans {
    path = "{game}/years/{at + 1}"
    var fleet = round.fleet, agenda = Agenda { ideas: round.ideas }
    for boat, skipper in boats {
      send_corrections(edit agenda, round, boat, boats[0], path)
      move_through(edit agenda, round.ideas.size, boats[0], path)
      edit plan = fleet[boat] else continue
      send_and_mend(
        edit plan,
        laws,
        is_closed,
        agenda,
        sent => skipper.put("{path}/orders", plan_json(sent, round.ideas.size)),
      )
      for motion, idea in agenda.as_of(plan.edition) {
        if not plan.opposes[motion] { agenda.votes.push((motion, idea.form())) }
      }
    }

    send_corrections(edit agenda, round, boats.size, boats[0], path)
    game.end(at + 1)
    played.push((fleet, laws))
    count_votes(edit laws, agenda, at + 1, game.host.get("{path}/motions"))
    for ground in 0..3 {
      is_closed[ground] = fleet.count(plan => plan?.votes[ground] == true)
        > fleet.count(plan => plan?.votes[ground] == false)
    }
  }

  played
}

pub data AgeFacts is json.Json { shell_mm: Int, meat_grams: Int, dollars_per_kg: Int }
pub data BedFacts is json.Json { size: Int, miles_out: Int }
pub data Facts is json.Json { ages: List<AgeFacts>, beds: List<BedFacts> }
pub data Line is json.Json { opening: Int, caught: Int, settled: Int, closing: Int }

data Law is json.Json { measure: Text, bed: Text?, value: Int?, last_year: Int, season_tows: Int? }

data Trip is json.Json {
  bed: Text,
  tows: Int,
  caught_by_age: List<Int>,
  meat_kg: Int,
  sales: Int,
  fuel: Int,
}

pub fn percent_kept(ring: Int, age: AgeFacts) -> Int {
  ((age.shell_mm - ring + 20) * 5 / 2).clamp(0, 100)
}

fn effort(plan: Plan, ground: Int, age: AgeFacts) -> Int {
  plan.tows[ground] * percent_kept(plan.ring, age)
}

pub fn facts_of(chart: Reply) -> Facts {
  json.decode<Facts>(chart.body) catch e { panic("{e}") }
}

pub fn lines_of(ledger: Reply, bed: Int) -> List<Line> {
  json.decode<List<Line>>(ledger.json_at("beds.{bed}.ages")) catch e { panic("{e}") }
}

fn expected_trip(facts: Facts, lines: [Line], fleet: [Plan?], plan: Plan, ground: Int) -> Trip {
  (at, bed) = grounds[ground]
  var caught_by_age = List<Int>(), grams = 0, mills = 0
  for age, group in facts.ages {
    all_effort = fleet.sum(other => other.map(it => effort(it, ground, group)) else 0)
    caught = lines[age].opening * effort(plan, ground, group)
      / (all_effort + 100 * 3 * facts.beds[at].size)
    caught_by_age.push(caught)
    grams += caught * group.meat_grams
    mills += caught * group.meat_grams * group.dollars_per_kg
  }

  tows = plan.tows[ground]
  fuel = 300 * tows + 100 * facts.beds[at].miles_out
  Trip { bed, tows, caught_by_age, meat_kg: grams / 1_000, sales: mills / 1_000, fuel }
}

fn shorten(fleet: [Plan?; 3], ground: Int, season: Int) -> [Plan?; 3] {
  var made = fleet
  for boat in 0..3 {
    edit plan = made[boat] else continue
    plan.tows[ground] = plan.tows[ground].clamp(0, season)
  }

  made
}

fn grams_landed(facts: Facts, lines: [Line], fleet: [Plan?], ground: Int) -> Int {
  trips =
    fleet.filter_map(plan => plan).map(plan => expected_trip(facts, lines, fleet, plan, ground))
  trips.sum(
    trip => List.filled_by(10, age => trip.caught_by_age[age] * facts.ages[age].meat_grams).sum()
  )
}

// Checks the measures in a year's report, and returns the plans with the tows that were really
// made.
fn expect_measures(
  facts: Facts,
  ledger: Reply,
  fleet: [Plan?; 3],
  laws: Laws,
  reported: Str,
) -> [Plan?; 3] {
  var made = fleet, expected = List<Law>()
  for topic, law in laws {
    (idea, year) = law else continue
    (measure, bed) = topics[topic]
    var season_tows: Int? = none
    if measure == "catch_limit" and idea.value() is some(limit_kg) {
      ground = topic - first_catch_limit
      lines = lines_of(ledger, grounds[ground].0)
      if grams_landed(facts, lines, fleet, ground) > 1_000 * limit_kg {
        var season = 50
        while grams_landed(facts, lines, shorten(fleet, ground, season), ground)
            > 1_000 * limit_kg {
          season -= 1
        }

        made = shorten(made, ground, season)
        season_tows = season
      }
    }

    expected.push(Law {
      measure,
      bed,
      value: idea.value(),
      last_year: year + idea.years,
      season_tows,
    })
  }

  expect reported == json.encode(expected)
  made
}

fn weigh(facts: Facts, lines: [Line], count: fn(Line) -> Int) -> Int {
  List.filled_by(lines.size, age => count(lines[age]) * facts.ages[age].meat_grams).sum() / 1_000
}

fn expect_true_history(facts: Facts, ledgers: [Reply], debrief: Reply, bed: Int) {
  years = ledgers.map(ledger => lines_of(ledger, bed))
  left_kg = weigh(facts, years[years.size - 1], line => line.closing)
  meat_kg = years.map(lines => weigh(facts, lines, line => line.opening)) + [left_kg]
  landed_kg = years.map(lines => weigh(facts, lines, line => line.caught))
  expect debrief.json_at("beds.{bed}.meat_kg") == json.encode(meat_kg)
  expect debrief.json_at("beds.{bed}.landed_kg") == json.encode(landed_kg)
  expect debrief.json_at("beds.{bed}.spat") == json.encode(years.map(lines => lines[0].settled))
}

fn expect_plain_version(plans: Plans) {
  Party { hal, game, .. } =
    set_sail(skippers: 3, has_scientist: false, terms: Terms { years: plans.size })
  played = play_out(game, plans)

  facts = facts_of(hal.get("/bay"))
  ledgers = List.filled_by(played.size, at => hal.get("{game}/years/{at + 1}/ledger"))
  debrief = hal.get("{game}/debrief")
  for bed in 0..facts.beds.size { expect_true_history(facts, ledgers, debrief, bed) }
  reports = hal.get("{game}/years")
  fished = List.filled_by(played.size, at => {
    (fleet, laws) = played[at]
    expect_measures(facts, ledgers[at], fleet, laws, reports.json_at("years.{at}.measures"))
  })

  for boat, skipper in game.skippers {
    log = skipper.get("{game}/logbook")
    var entries = 0, balance = 0
    for at, fleet in fished {
      plan = fleet[boat] else continue
      worked = [0, 1, 2].filter(ground => plan.tows[ground] > 0)
      trips = worked.map(
        ground => expected_trip(
          facts,
          lines_of(ledgers[at], grounds[ground].0),
          fleet,
          plan,
          ground,
        )
      )
      expect log.int_at("entries.{entries}.year") == at + 1
      expect log.json_at("entries.{entries}.trips") == json.encode(trips)
      entries += 1
      balance += trips.sum(trip => trip.sales - trip.fuel)
    }

    expect log.int_at("entries.size") == entries and log.int_at("balance") == balance
    standing = json.object().put("skipper", skipper.name).put("balance", balance)
    expect debrief.json_at("standings").contains(standing.finish())
  }
}

test "any game agrees with a plain version of the rules" (plans: Plans) with scenarios {
  set_time_limit(120s)
  with_server(() => expect_plain_version(plans))
}

test "so does one with mixed rings, a skipper in port and a closure" with scenarios {
  narrow = Plan { ring: 60, tows: [50, 7, 0], votes: [true, true, false] }
  middling = Plan { ring: 93, tows: [13, 40, 1], votes: [false, true, true] }
  wide = Plan { ring: 120, tows: [29, 31, 50], votes: [false, false, false] }
  plans: Plans = [
    Round { fleet: [narrow, middling, wide] },
    Round { fleet: [none, narrow, middling] },
    Round { fleet: [wide, none, narrow] },
  ]
  with_server(() => expect_plain_version(plans))
}

test "so does one with every kind of measure, a lift and a motion that fails" with scenarios {
  narrow = Plan { ring: 60, tows: [50, 47, 30], votes: [false; 3] }
  wide = Plan {
    ring: 104,
    tows: [29, 31, 50],
    votes: [false; 3],
    opposes: [false, false, false, true],
  }

  first: Ideas = [
    Idea { topic: first_catch_limit, strictness: 40, years: 2 },
    Idea { topic: first_catch_limit + 1, strictness: 45, years: 2 },
    Idea { topic: ring_topic, strictness: 25, years: 1 },
    Idea { topic: tow_topic, strictness: 10, years: 2 },
  ]
  second: Ideas = [
    Idea { topic: first_catch_limit, strictness: 0, years: 0 },
    Idea { topic: 1, strictness: 0, years: 1 },
    Idea { topic: tow_topic, strictness: 20, years: 1 },
    Idea { topic: 2, strictness: 0, years: 2 },
  ]
  plans: Plans = [
    Round { fleet: [narrow, narrow, wide], ideas: first },
    Round { fleet: [narrow, none, wide], ideas: second },
    Round { fleet: [wide, narrow, narrow] },
  ]
  with_server(() => expect_plain_version(plans))
}

test "so does one with corrections before, between and after the votes" with scenarios {
  plan = Plan {
    ring: 60,
    tows: [50, 47, 30],
    votes: [false; 3],
    edition: each(0, 1, max_corrections),
  }

  ideas: Ideas = [
    Idea { topic: first_catch_limit, strictness: 40, years: 2 },
    Idea { topic: ring_topic, strictness: 25, years: 1 },
    Idea { topic: tow_topic, strictness: 10, years: 2 },
  ]
  closure = Idea { topic: 1, strictness: 0, years: 1 }
  corrections: Corrections = [
    Correction { turn: each(0..=3), motion: 0, idea: closure },
    Correction { turn: 1, motion: 1, idea: closure },
    Correction { turn: 2, motion: 1, idea: none },
    Correction { turn: 3, motion: 2, idea: none },
  ]
  plans: Plans = [
    Round { fleet: [plan, plan, plan], ideas, corrections },
    Round { fleet: [plan, none, plan], ideas },
  ]
  with_server(() => expect_plain_version(plans))
}
