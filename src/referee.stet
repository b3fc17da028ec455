// The one part of the server that sees the whole game: the true stock and everyone's orders. Its
// functions return only what the players are meant to learn from those.
import error
import json { Json }
import random
import server/private_rows { Private, Reader }
import ./access { Viewer }
import ./ballot
import ./bay { Bed }
import ./books { Books }
import ./editions
import ./larvae { FleetSize }
import ./logbook
import ./roster
import ./rules/hidden { entries_of, fleet_of }
import ./rules/year_end {
  books_balance, catch_is_within_limits, keeps_its_bay, report_is_true, shares_are_due,
  verdicts_are_true,
}
import ./simulation { Orders, Sea }
import ./state { State, Year }
import ./stock { Ledger }
import ./survey { Stations, Survey }

// Stocks a bay to suit the fleet that has gathered, and opens the first year.
pub fn start(edit state: State, host: Viewer, new_seed: u64) {
  host.permit(:run_game)
  if host.game.phase is not :gathering {
    fail error.conflict("The game has already started.", code: "started")
  }

  skippers = roster.members_with(state, host.game_id, :skipper).size
  if skippers == 0 {
    fail error.conflict("A game needs a skipper.", code: "no_skippers")
  }

  seed = if host.game.replay_of is some(earlier) {
    sea_of(state, private_rows.read_as(earlier)).seed
  } else {
    new_seed
  }

  state.seas.insert(host.game_id, Private(host.game_id, Sea(seed, FleetSize(skippers))))
  _ = state.games.update(host.game_id, game => game.move_to(:fishing(1)))
}

// Fishes the open year with the orders that are in, writes its records, and opens the next. A
// skipper with no orders stays in port.
pub fn end_year(edit state: State, game_id: Str, year: Year) {
  // Any route that ends a year this way keeps the rules about its books.
  claim if succeeds and books_balance(old state, state, game_id, year) returns held { held }
  claim if succeeds and shares_are_due(old state, state, game_id, year) returns held { held }
  claim if succeeds and report_is_true(old state, state, game_id, year) returns held { held }
  claim if succeeds and verdicts_are_true(old state, state, game_id, year) returns held { held }
  claim if succeeds and catch_is_within_limits(old state, state, game_id, year) returns held {
    held
  }

  claim if succeeds { keeps_its_bay(old state, state, game_id) }

  var game = state.games.get(game_id) else panic("the game exists")
  game.check_is_open(year)

  skippers = roster.skippers_at_sea(state, game_id, year)
  fleet: List<Orders> = skippers.map(skipper => {
    sealed = state.orders.get((game_id, skipper, year)) else panic("a skipper at sea has orders")
    sealed.read(private_rows.read_as(skipper)) else panic("orders are their skipper's")
  })

  sea = sea_of(state, private_rows.read_as(game_id))
  motions = state.motions_in(game_id, year)
  votes = fleet.map(orders => editions.counted_votes(state, game_id, year, orders))
  verdicts = ballot.verdicts(motions, votes, sea.fleet_size)
  Books { stock, ledger, entries, report } =
    books.write_up(sea, year, game.closed, game.measures, fleet, verdicts)
  state.seas.put(game_id, Private(game_id, Sea { ..sea, stock }))
  state.ledgers.insert((game_id, year), Private(game_id, ledger))
  for boat, skipper in skippers {
    // Each skipper so far has their own boat's entry.
    invariant every done in 0..boat {
      state.logbooks.row((game_id, skippers[done], year)) is some(row)
        and identical(row, Private(skippers[done], entries[done]))
    }

    state.logbooks.insert((game_id, skipper, year), Private(skipper, entries[boat]))
  }

  state.reports.insert((game_id, year), report)

  is_last = year >= game.terms.years
  game.move_to(if is_last { :finished } else { :fishing(year + 1) })
  game.measures = if is_last {
    Map()
  } else {
    ballot.next_measures(game.measures, year, motions, report.verdicts)
  }

  game.closed = if is_last { Set() } else { ballot.closures(fleet, game.measures) }
  state.games.put(game_id, game)

  // The rules read back the same lists that the books were written from.
  prove roster.skippers_at_sea(state, game_id, year) == skippers
  prove identical(fleet_of(state, game_id, year), fleet)

  prove every boat, entry in entries { identical(entries_of(state, game_id, year)[boat], entry) }
  prove identical(entries_of(state, game_id, year), entries)
}

// What's left of the scientist's grant.
pub fn budget(state: State, scientist: Viewer) -> Int {
  bought = state.surveys.all().under(scientist.own_rows()).values()
  scientist.game.years_begun() * survey.yearly_grant
    - bought.sum(stored => scientist.own(stored).cost)
}

// Charges the scientist for a survey, saves it, and returns it with its number. Its errors are
// drawn afresh, so that they don't hint at the seed of the weather.
pub fn sell_survey(
  edit state: State,
  scientist: Viewer,
  year: Year,
  bed: Bed,
  stations: Stations,
) -> (Int, Survey) {
  scientist.permit(:survey)
  scientist.game.check_is_open(year)
  (cost, left) = (survey.cost(bed, stations), budget(state, scientist))
  if cost > left {
    fail error.conflict("That costs ${cost}, and the grant has ${left} left.", code: "over_budget")
  }

  sea = sea_of(state, private_rows.read_as(scientist.game_id))
  var rng = random.new(Random.bytes(8).load_le64(0))
  bought = Survey {
    year,
    bed,
    stations,
    cost,
    estimate: survey.estimate(sea.stock[Int(bed)], stations, edit rng),
  }

  number = state.surveys.count_under(scientist.own_rows()) + 1
  key = scientist.key(number)
  state.surveys.insert(key, Private(key.1, bought))
  (number, bought)
}

// Returns the true stock's ledger for each year, from the first.
pub fn open_books(state: State, viewer: Viewer) -> List<Ledger> {
  claim if succeeds { viewer.game.phase is :finished }

  viewer.game.check_is_over()
  reader = private_rows.read_as(viewer.game_id)
  rows = state.ledgers.all().under(viewer.game_id).values()
  rows.map(stored => stored.read(reader) else panic("a ledger is its game's"))
}

pub data Standing is Json { skipper: Text, balance: Int }

// Returns each skipper's final balance, richest first. The logbooks themselves stay private.
pub fn standings(state: State, viewer: Viewer) -> List<Standing> {
  claim if succeeds { viewer.game.phase is :finished }

  viewer.game.check_is_over()
  var fleet = List<Standing>()
  for (member, seat) in roster.seats_in(state, viewer.game_id) {
    if seat.role is not :skipper { continue }

    reader = private_rows.read_as(member)
    entries = state.logbooks.all().under((viewer.game_id, member)).values()
    balance =
      entries.sum(stored => (stored.read(reader) else panic("a logbook is its skipper's")).profit())
    fleet.push(Standing { skipper: seat.name, balance })
  }

  fleet.sorted_by(standing => (-standing.balance, standing.skipper[..]))
}

fn sea_of(state: State, game: Reader) -> Sea {
  stored = state.seas.get(game.owner) else panic("a game that has started has a sea")
  stored.read(game) else panic("a sea is its game's")
}
