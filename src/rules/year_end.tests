import server/private_rows { Private }
import ../bay { Bed }
import ../logbook { Entry }
import ../measures
import ../simulation { Orders, Sea }
import ./helpers {
  amend, at_sea, correct, divided, end_first_year, gathered, limit_of, refusal, set_ready_in,
  start_with, started, tow_motion,
}

test "a year's records never change" {
  expect refusal(at_sea(), "ann", state => end_first_year(edit state)) is none

  var ended = at_sea()
  end_first_year(edit ended)
  rule = "a year's records never change"
  expect refusal(ended, "bo", state => state.logbooks.remove(("g", "bo", 1))) == rule
  expect refusal(ended, "ann", state => state.ledgers.remove(("g", 1))) == rule
  expect refusal(ended, "ann", state => state.reports.remove(("g", 1))) == rule
}

fn alter_sea(edit state: State, change: fn(edit Sea)) {
  var sea = opened(state.seas.get("g"), "g") else panic("the game has started")
  change(edit sea)
  state.seas.put("g", Private("g", sea))
}

fn restock(edit state: State) {
  alter_sea(edit state, sea => { sea.stock[3][5] += 1 })
}

test "the stock changes only with a new ledger" {
  expect refusal(at_sea(), "ann", state => restock(edit state))
    == "the stock changes only with a new ledger"
}

const bay_rule = "a bay is stocked from its seed for its fleet, and keeps both"

test "a game starts with the stock that its seed gives its fleet" {
  expect refusal(gathered(), "ann", state => start_with(edit state, Sea(1, 2))) is none
  wrong = each(Sea(1, 3), Sea { ..Sea(1, 2), seed: 2 })
  expect refusal(gathered(), "ann", state => start_with(edit state, wrong)) == bay_rule
  expect refusal(gathered(), "ann", state => state.seas.put("g", Private("g", Sea(1, 2))))
    == bay_rule
}

test "a replay starts from the seed of the game that it repeats" {
  var replay = gathered()
  replay.seas.put("earlier", Private("earlier", Sea(7, 5)))
  amend(edit replay, game => { game.replay_of = "earlier" })
  expect refusal(replay, "ann", state => start_with(edit state, Sea(7, 2))) is none
  expect refusal(replay, "ann", state => start_with(edit state, Sea(1, 2))) == bay_rule
}

test "a year's end leaves the seed and the fleet's size alone" {
  expect refusal(at_sea(), "ann", state => {
    end_first_year(edit state)
    alter_sea(edit state, sea => if each(true, false) { sea.seed = 2 } else { sea.fleet_size = 3 })
  }) == bay_rule
}

fn entry_of(state: State, skipper: Str) -> Entry {
  opened(state.logbooks.get(("g", skipper, 1)), skipper) else panic("the skipper sailed")
}

fn write_entry(edit state: State, skipper: Str, entry: Entry) {
  state.logbooks.put(("g", skipper, 1), Private(skipper, entry))
}

test "a ledger matches the stock and the logbooks" {
  rule = "a ledger matches the stock and the logbooks"
  expect refusal(at_sea(), "ann", state => {
    end_first_year(edit state)
    restock(edit state)
  }) == rule

  expect refusal(at_sea(), "ann", state => {
    end_first_year(edit state)
    state.logbooks.remove(("g", "bo", 1))
  }) == rule

  // Only a bed's first trip is added up, so the next rule has to refuse a second.
  expect refusal(at_sea(), "ann", state => {
    end_first_year(edit state)
    bos = entry_of(state, "bo")
    write_entry(edit state, "bo", Entry { ..bos, trips: bos.trips + bos.trips })
  }) == "each logbook has its own skipper's share"

  // The year is fished as if the bed were open.
  var closed = at_sea()
  _ = closed.games.update("g", game => game.closed.add(:the_eddy))
  expect refusal(closed, "ann", state => end_first_year(edit state)) is none
  expect refusal(closed, "ann", state => {
    state = at_sea()
    end_first_year(edit state)
  }) == rule
}

test "a logbook is written only with its year's ledger" {
  (rule, entry) =
    ("a logbook is written only with its year's ledger", Entry { ring: 90, trips: [] })
  expect refusal(at_sea(), "bo", state => write_entry(edit state, "bo", entry)) == rule

  // Neither of these went to sea, so the audit wouldn't count their entry.
  expect refusal(started(), "ann", state => {
    end_first_year(edit state)
    write_entry(edit state, each("bo", "sue"), entry)
  }) == rule
}

test "a year's report comes with its ledger, and matches it" {
  rule = "a year's report comes with its ledger, and matches it"
  var ended = at_sea()
  end_first_year(edit ended)
  var report = ended.reports.get(("g", 1)) else panic("the year has ended")
  expect refusal(at_sea(), "ann", state => state.reports.put(("g", 1), report)) == rule
  expect refusal(at_sea(), "ann", state => {
    end_first_year(edit state)
    state.reports.remove(("g", 1))
  }) == rule

  match each(0..7) {
    0 => report.fleet_meat_kg += 1
    1 => report.wind = if report.wind is :westerly { :easterly } else { :westerly }
    2 => report.closed_beds.push(:south_gut)
    3 => report.voters += 1
    4 => report.votes[5].votes_to_close += 1
    5 => report.measures[:tow_limit] = limit_of(30)
    else => report.votes.truncate(5)
  }

  expect refusal(at_sea(), "ann", state => {
    end_first_year(edit state)
    state.reports.put(("g", 1), report)
  }) == rule
}

test "a year's report has the true verdict on each motion" {
  expect refusal(divided(), "ann", state => end_first_year(edit state)) is none
  expect refusal(divided(), "ann", state => {
    end_first_year(edit state)
    _ = state.reports.update(("g", 1), report => match each(0..5) {
      0 => report.verdicts[0].is_adopted = false
      1 => report.verdicts[1].is_adopted = true
      2 => report.verdicts[2].is_adopted = true
      3 => report.verdicts[2].votes_for = 0
      else => report.verdicts.truncate(2)
    })
  }) == "a year's report comes with its ledger, and matches it"
}

test "a vote isn't counted for a form that its motion was given later" {
  var before = divided()
  correct(edit before, tow_motion("bo", 5))
  set_ready_in(edit before, "bo", 1)
  expect refusal(before, "ann", state => end_first_year(edit state)) is none

  var ended = copy before
  end_first_year(edit ended)
  expect ended.reports.get(("g", 1))?.verdicts.map(it => it.votes_for) == [0, 2, 1]
  expect ended.games.get("g")?.tow_limit() == 60

  // The year ends as if the motion had always had its new form.
  expect refusal(before, "ann", state => {
    state.old_forms.remove(("g", 1, 1, 1))
    end_first_year(edit state)
    state.old_forms.put(("g", 1, 1, 1), tow_motion("bo", 50))
  }) == "a year's report comes with its ledger, and matches it"
}

test "each logbook has its own skipper's share" {
  var before = at_sea()
  wider = Orders { ring: 110, tows: Map.of_pairs([(Bed.the_eddy, 30)]), close: Set() }
  before.orders.put(("g", "bo", 1), Private("bo", wider))
  expect refusal(before, "ann", state => end_first_year(edit state)) is none

  // None of these changes what the logbooks add up to.
  expect refusal(before, "ann", state => {
    end_first_year(edit state)
    var anns = entry_of(state, "ann"), bos = entry_of(state, "bo")
    match each(0..5) {
      0 => swap(edit anns, edit bos)
      1 => swap(edit anns.trips, edit bos.trips)
      2 => {
        anns.trips[0].caught_by_age[5] += 1
        bos.trips[0].caught_by_age[5] -= 1
      }
      3 => anns.ring = 91
      else => anns.trips[0].tows = 29
    }

    write_entry(edit state, "ann", anns)
    write_entry(edit state, "bo", bos)
  }) == "each logbook has its own skipper's share"
}

fn limit_catch(edit state: State, limit_kg: measures.Value) {
  amend(edit state, game => { game.measures[:catch_limit(:the_eddy)] = limit_of(limit_kg) })
}

test "no bed yields more than its catch limit" {
  var before = at_sea()
  limit_catch(edit before, 100)
  expect refusal(before, "ann", state => end_first_year(edit state)) is none

  // The year is fished under a looser limit, and then reported under the true one.
  expect refusal(before, "ann", state => {
    limit_catch(edit state, 1_000)
    end_first_year(edit state)
    limit_catch(edit state, 100)
    _ = state.reports.update(("g", 1), report => {
      report.measures[:catch_limit(:the_eddy)] = limit_of(100)
    })
  }) == "no bed yields more than its catch limit"
}

test "only a catch limit shortens a season, and the logbooks follow the one that's reported" {
  (bed, rule) = each(
    (Bed.south_gut, "no bed yields more than its catch limit"),
    (Bed.the_eddy, "each logbook has its own skipper's share"),
  )
  expect refusal(at_sea(), "ann", state => {
    end_first_year(edit state)
    _ = state.reports.update(("g", 1), report => { report.season_tows[bed] = 15 })
  }) == rule
}
