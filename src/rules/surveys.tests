import server/private_rows { Private }
import ../survey { Estimate, Stations, Survey }
import ./helpers { gathered, refusal, started }

fn nothing_found() -> Estimate {
  Estimate { count_by_age: List.filled(10, 0), meat_kg: 0, margin_percent: 113 }
}

// A survey of the Eddy costs $2,000, and $250 for each station.
fn survey_of(stations: Stations) -> Survey {
  Survey {
    year: 1,
    bed: :the_eddy,
    stations,
    cost: 2_000 + 250 * stations,
    estimate: nothing_found(),
  }
}

fn add_survey(edit state: State, member: Str, number: Int, bought: Survey) {
  state.surveys.put(("g", member, number), Private(member, bought))
}

test "the scientist buys a survey in the open year, at its price" {
  (rule, fair) = ("the scientist buys a survey in the open year, at its price", survey_of(1))
  expect refusal(started(), "sue", state => add_survey(edit state, "sue", 1, fair)) is none
  expect refusal(started(), "bo", state => add_survey(edit state, each("bo", "sue"), 1, fair))
    == rule
  expect refusal(gathered(), "sue", state => add_survey(edit state, "sue", 1, fair)) == rule

  wrong = each(Survey { ..fair, cost: 2_249 }, Survey { ..fair, year: 2 })
  expect refusal(started(), "sue", state => add_survey(edit state, "sue", 1, wrong)) == rule
}

test "only the scientist buys surveys, and within the grant" {
  var spent = started()
  add_survey(edit spent, "sue", 1, survey_of(32))
  expect refusal(spent, "sue", state => add_survey(edit state, "sue", 2, survey_of(12))) is none
  expect refusal(spent, "sue", state => add_survey(edit state, "sue", 1, survey_of(1)))
    == "a year's records never change"

  // This is one dollar over.
  add_survey(edit spent, "sue", 1, Survey { ..survey_of(32), cost: 10_001 })
  expect refusal(spent, "sue", state => add_survey(edit state, "sue", 2, survey_of(12)))
    == "only the scientist buys surveys, and within the grant"
}

fn surveyed() -> State {
  var state = started()
  add_survey(edit state, "sue", 1, survey_of(1))
  state
}

fn true_bulletin() -> Bulletin {
  Bulletin { year: 1, bed: :the_eddy, stations: 1, estimate: nothing_found(), note: "" }
}

fn post(edit state: State, bulletin: Bulletin) { state.bulletins.put(("g", 1), bulletin) }

test "only its buyer shares a survey" {
  expect refusal(surveyed(), "sue", state => post(edit state, true_bulletin())) is none
  expect refusal(surveyed(), "ann", state => post(edit state, true_bulletin()))
    == "only its buyer shares a survey"
}

test "a shared survey shows what was found, and only its note changes" {
  rule = "a shared survey shows what was found, and only its note changes"
  var posted = surveyed(), doctored = true_bulletin()
  post(edit posted, true_bulletin())
  reworded = Bulletin { ..true_bulletin(), note: "Leave it be." }
  expect refusal(posted, "sue", state => post(edit state, reworded)) is none
  expect refusal(posted, "sue", state => state.bulletins.remove(("g", 1))) == rule

  match each(0..5) {
    0 => doctored.year = 2
    1 => doctored.bed = :south_gut
    2 => doctored.stations = 100
    3 => doctored.estimate.count_by_age[4] = 1
    else => doctored.estimate.margin_percent = 1
  }

  expect refusal(surveyed(), "sue", state => post(edit state, doctored)) == rule
  expect refusal(posted, "sue", state => post(edit state, doctored)) == rule
}
