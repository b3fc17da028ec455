// What really happened on the seabed, for the players to talk over once a game is finished.
import error
import json { Json }
import server/http { Request, SignedIn }
import server/verbs { Verbs }
import ./access { Viewer }
import ./bay { Bed }
import ./referee { Standing }
import ./state { database, State, Year }
import ./stock { Ledger, Movement }
import ./dredging

pub fn add_routes(edit router: http.Router<Text>) {
  router.read("GET /games/:id/debrief", show)
  router.read("GET /games/:id/years/:year/ledger", show_ledger)
}

// Each list has an item for each year. `meat_kg` is the stock as the year opened, and has one more
// item, for what the game left behind.
pub data History is Json { bed: Bed, meat_kg: List<Int>, landed_kg: List<Int>, spat: List<Int> }

pub data Debrief is Json { standings: List<Standing>, beds: List<History> }

fn weight_kg(lines: [Movement], count: fn(Movement) -> dredging.Count) -> Int {
  stock.meat_grams(lines.map(line => count(line))) / 1_000
}

fn history(bed: Bed, ledgers: [Ledger]) -> History {
  years = ledgers.map(ledger => ledger[Int(bed)])
  History {
    bed,
    meat_kg: [weight_kg(years[0], line => line.opening)]
      + years.map(lines => weight_kg(lines, line => line.closing)),
    landed_kg: years.map(lines => weight_kg(lines, line => line.caught)),
    spat: years.map(lines => lines[0].settled),
  }
}

fn show(caller: SignedIn<Text>, request: Request, id: Str) -> Debrief {
  database.read(request, state => debrief_for(state, access.viewer_for(state, caller, id)))
}

pub fn debrief_for(state: State, viewer: Viewer) -> Debrief {
  ledgers = referee.open_books(state, viewer)
  Debrief {
    standings: referee.standings(state, viewer),
    beds: Bed.all.map(bed => history(bed, ledgers)),
  }
}

pub data BedLedger is Json { bed: Bed, ages: List<Movement> }
pub data LedgerView is Json { year: Int, beds: List<BedLedger> }

fn show_ledger(caller: SignedIn<Text>, request: Request, id: Str, year: Year) -> LedgerView {
  database.read(request, state => ledger_for(state, access.viewer_for(state, caller, id), year))
}

pub fn ledger_for(state: State, viewer: Viewer, year: Year) -> LedgerView {
  ledgers = referee.open_books(state, viewer)
  ledger = error.found(ledgers.get(year - 1))
  LedgerView { year, beds: Bed.all.map(bed => BedLedger { bed, ages: ledger[Int(bed)] }) }
}
