// What players can read about the years that have been fished.
import format
import json { Json }
import server/http { Request, SignedIn }
import server/private_rows { Private }
import server/verbs { Verbs }
import ./access { Viewer }
import ./logbook { Entry, Trip }
import ./measures { MeasureView }
import ./state { database, Report, State }

pub fn add_routes(edit router: http.Router<Text>) {
  router.read("GET /games/:id/logbook", show_logbook)
  router.read("GET /games/:id/years", list_reports)
}

pub data EntryView is Json { year: Int, ring_mm: Int, trips: List<Trip>, profit: Int }
pub data LogbookView is Json { entries: List<EntryView>, balance: Int }

fn show_logbook(caller: SignedIn<Text>, request: Request, id: Str) -> LogbookView {
  database.read(request, state => logbook_for(state, access.viewer_for(state, caller, id)))
}

// This looks up each year, since privacy.stet's proof can't follow a walk among hidden rows.
pub fn logbook_for(state: State, viewer: Viewer) -> LogbookView {
  viewer.permit(:fish)
  rows = List.filled_by(viewer.game.years_begun(), at => state.logbooks.get(viewer.key(at + 1)))
  logbook_of(rows, viewer)
}

// `rows` has an item for each year, which is none if the boat stayed in port.
fn logbook_of(rows: [Private<Entry>?], viewer: Viewer) -> LogbookView {
  var entries = List<EntryView>()
  for at, row in rows {
    entry = viewer.own(row else continue)
    entries.push(EntryView {
      year: at + 1,
      ring_mm: entry.ring,
      trips: entry.trips,
      profit: entry.profit(),
    })
  }

  LogbookView { balance: entries.sum(entry => entry.profit), entries }
}

pub data ReportView is Json { year: Int, report: format.Flat<Report>, measures: List<MeasureView> }
pub data Reports is Json { years: List<ReportView> }

fn list_reports(caller: SignedIn<Text>, request: Request, id: Str) -> Reports {
  database.read(request, state => reports_for(state, access.viewer_for(state, caller, id)))
}

pub fn reports_for(state: State, viewer: Viewer) -> Reports {
  rows = state.reports.all().under(viewer.game_id).to_list()
  Reports {
    years: rows.map((((_, year), report)) => ReportView {
      year,
      report: format.Flat(report),
      measures: measures.views(report.measures, report.season_tows, report.season_percents),
    }),
  }
}
