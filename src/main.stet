// The Scallop Grounds, a shared fishery game. NOTES.md lists the rules that must always hold.

import cores
import settings
import system
import server/auth
import server/config
import server/http
import server/members
import server/private_rows
import server/rate
import server/saved_state
import ./access
import ./accounts
import ./chart
import ./debrief
import ./games
import ./motions
import ./orders
import ./privacy
import ./records
import ./referee
import ./science
import ./state { database }
import ./years

// A hidden row can only be read for the member who owns it, by the referee, or by the rules.
claim never uses private_rows.read_as except [
  access.viewer_for,
  access.writer_for,
  referee.start,
  referee.end_year,
  referee.sell_survey,
  referee.open_books,
  referee.standings,
  state.State.rules,
]

// Any code can search an index, so none may be built from a hidden row.
claim never uses private_rows.Private.read_for_index

// Nothing that's saved is ever deleted, so no route may save without a limit on how often.
claim before saved_state.Database.write { rate.enforce returned _ }
claim never uses saved_state.Database.change except [accounts.add_routes]

fn add_routes(edit router: http.Router<Text>) {
  claim before http.Router.adds(_, route, _) { route.writes or privacy.is_considered(route.text) }

  accounts.add_routes(edit router)
  games.add_routes(edit router)
  chart.add_routes(edit router)
  orders.add_routes(edit router)
  motions.add_routes(edit router)
  years.add_routes(edit router)
  records.add_routes(edit router)
  science.add_routes(edit router)
  debrief.add_routes(edit router)
  router.health("/healthz", () => true)
}

fn sign_in(request: http.SignInRequest) -> auth.SignIn<Text> {
  members.identify_caller(request, database.members())
}

// HOSTS lists the names that the server answers to, and DATA is the folder for its data.
fn main() {
  system.private_file_modes()  // so that this machine's other users can't read what it saves
  host = settings.host("HOST") else "127.0.0.1"
  port = settings.port("PORT") else 8080
  http_config = http.Config { max_body: 65_536, logged_params: ["id"] }

  // Check the settings first, since opening the data may upgrade it, and that can't be undone.
  http_config.validate(host)
  with saved_state.Store = database.open() {
    cores.each(config.core_count(port), _ => {
      http.serve(
        host,
        port,
        http_config,
        sign_in,
        http.coded_errors,
        add_routes,
        store: database.upkeep(),
      )
    })
  }
}
