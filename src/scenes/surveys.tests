// The scientist's surveys, and the estimates that are shared.
import json
import tasks
import server/scenarios
import ../main { with_server }
import ./helpers { Party, Terms, orders_json, set_sail }

test "the scientist buys surveys from a grant that carries over" with scenarios {
  with_server(() => {
    Party { ann, sue, game, .. } = set_sail(host: :ann, skippers: 2)
    (path, plan) = ("{game}/years/1/surveys", `{"bed":"outer_bank","stations":16}`)
    expect ann.post(path, plan).status() == 403 and ann.get("{game}/surveys").status() == 403

    // Each of these costs $8,000, so the grant covers only one.
    statuses = simulate(only: [], () => tasks.map_index(2, _ => sue.post(path, plan).status()))
    expect statuses.sorted() == [201, 409]
    bought = sue.get("{game}/surveys")
    expect bought.int_at("budget") == 7_000 and bought.int_at("surveys.size") == 1
    expect bought.int_at("surveys.0.survey.estimate.count_by_age.0") > 0

    game.end_after_notice(1)
    expect sue.post(path, plan).contains("wrong_year")
    expect sue.post("{game}/years/2/surveys", `{"bed":"outer_bank","stations":72}`).status() == 201
    expect sue.get("{game}/surveys").int_at("budget") == 0
  })
}

// With 100 stations, an error of 25% is over four standard deviations.
test "a survey finds its own bed's stock this year, with errors of its own" with scenarios {
  with_server(() => {
    Party { sue, game, .. } = set_sail(host: :ann, skippers: 2, terms: Terms { years: 4 })
    for year in 1..=3 { game.end_after_notice(year) }
    (at, bed) = each((0, "outer_bank"), (3, "the_eddy"), (4, "harbor_flats"))
    plan = json.object().put("bed", bed).put("stations", 100).finish()
    surveys = List.filled_by(2, _ => sue.post("{game}/years/4/surveys", plan))
    game.end_after_notice(4)

    ledger = sue.get("{game}/years/4/ledger")
    for bought in surveys {
      expect bought.int_at("survey.estimate.margin_percent") == 11
      for age in 0..10 {
        held = ledger.int_at("beds.{at}.ages.{age}.opening")
        expect 4 * (bought.int_at("survey.estimate.count_by_age.{age}") - held).abs() <= held
      }
    }

    expect surveys[0].json_at("survey.estimate") != surveys[1].json_at("survey.estimate")
  })
}

test "the fleet sees just the surveys that are shared" with scenarios {
  with_server(() => {
    Party { bob, sue, game, .. } = set_sail(host: :ann, skippers: 2)
    _ = sue.post("{game}/years/1/surveys", `{"bed":"south_gut","stations":4}`)
    bought = sue.post("{game}/years/1/surveys", `{"bed":"the_eddy","stations":4}`)
    expect bob.post("{game}/surveys/2/share", `{}`).status() == 403
    expect sue.post("{game}/surveys/3/share", `{}`).status() == 404
    expect sue.post("{game}/surveys/2/share", `{}`).status() == 200
    expect sue.post("{game}/surveys/2/share", `{"note":"Leave it be."}`).status() == 200

    shared = bob.get("{game}/estimates")
    expect shared.int_at("estimates.size") == 1
    expect shared.json_at("estimates.0.estimate") == bought.json_at("survey.estimate")
    expect shared.text_at("estimates.0.note") == "Leave it be."
    expect sue.get("{game}/surveys").json_at("surveys.1.is_shared") == "true"
  })
}

test "a closed bed can be surveyed, and the survey shared again once the game is over"
    with scenarios {
  with_server(() => {
    Party { ann, sue, game, .. } = set_sail(terms: Terms { years: 2 })
    game.hand_in([ann], 1, orders_json(close: ["the_eddy"]))
    game.end(1)
    expect game.shows("closed_beds") == `["the_eddy"]`

    bought = sue.post("{game}/years/2/surveys", `{"bed":"the_eddy","stations":4}`)
    expect bought.status() == 201 and bought.int_at("survey.cost") == 3_000
    expect sue.get("{game}/surveys").int_at("budget") == 27_000
    expect sue.post("{game}/surveys/1/share", `{"note":"Leave it be."}`).status() == 200

    game.end(2)
    expect sue.post("{game}/surveys/1/share", `{}`).status() == 200
    shared = ann.get("{game}/estimates")
    expect shared.int_at("estimates.size") == 1 and shared.text_at("estimates.0.note") == ""
    expect shared.json_at("estimates.0.estimate") == bought.json_at("survey.estimate")
  })
}
