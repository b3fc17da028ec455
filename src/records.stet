// What players can read about the years that have been fished.
import format
import json { Json }
import server/http { Request, SignedIn }
import server/verbs { Verbs }
import ./access
import ./logbook { Trip }
import ./state { database, Report }

pub fn add_routes(edit router: http.Router<Text>) {
  router.read("GET /games/:id/logbook", show_logbook)
  router.read("GET /games/:id/years", list_reports)
}

data EntryView is Json { year: Int, ring_mm: Int, trips: List<Trip>, profit: Int }
data LogbookView is Json { entries: List<EntryView>, balance: Int }

fn show_logbook(caller: SignedIn<Text>, request: Request, id: Str) -> LogbookView {
  database.read(request, state => {
    viewer = access.viewer_for(state, caller, id)
    viewer.permit(:fish)
    var entries = List<EntryView>()
    for row in state.logbooks.all().under(viewer.own_rows()) {
      entry = viewer.own(row.value())
      entries.push(EntryView {
        year: row.key().2,
        ring_mm: entry.ring,
        trips: entry.trips,
        profit: entry.profit(),
      })
    }

    LogbookView { balance: entries.sum(entry => entry.profit), entries }
  })
}

data ReportView is Json { year: Int, report: format.Flat<Report> }
data Reports is Json { years: List<ReportView> }

fn list_reports(caller: SignedIn<Text>, request: Request, id: Str) -> Reports {
  database.read(request, state => {
    rows = state.reports.all().under(access.viewer_for(state, caller, id).game_id).to_list()
    Reports {
      years: rows.map((((_, year), report)) => ReportView { year, report: format.Flat(report) }),
    }
  })
}
