// Setting up a game, joining it, and seeing how it stands.
import codec
import error
import json { Json }
import server/http { Created, Reply, Request, Response, SignedIn }
import server/saved_state { Tx }
import server/verbs { Verbs }
import ./access { Viewer }
import ./allowance
import ./bay { Bed }
import ./dredging { max_skippers }
import ./measures { MeasureView }
import ./roster
import ./state { database, Codes, Game, Name, Role, Seat, State, Terms }

pub fn add_routes(edit router: http.Router<Text>) {
  router.write("POST /games", create)
  router.read("GET /games", list)
  router.read("GET /games/:id", show)
  router.write("POST /seats", join)
}

pub data Player is Json { name: Text, role: Role, is_host: Bool, is_ready: Bool }

pub data GameView is Json {
  id: Text,
  title: Text,
  your_role: Role,
  terms: Terms,
  is_replay: Bool,  // If so, some of the players may know which years will be good.
  status: Text,
  year: Int?,
  may_end_at: Moment?,
  closed_beds: List<Bed>,
  measures: List<MeasureView>,
  players: List<Player>,
  codes: Codes?,
}

fn status_of(game: Game) -> Text {
  match game.phase {
    :gathering => "gathering"
    :fishing(_) => "fishing"
    :finished => "finished"
  }
}

pub fn view(state: State, viewer: Viewer) -> GameView {
  game = viewer.game
  var players = roster.seats_in(state, viewer.game_id).map(((member, seat)) => Player {
    name: seat.name,
    role: seat.role,
    is_host: member == game.host,
    is_ready: game.phase is :fishing(year) and seat.ready_in == year,
  })

  players.sort_by(player => player.name[..])
  GameView {
    id: viewer.game_id,
    title: game.title,
    your_role: viewer.seat.role,
    terms: game.terms,
    is_replay: game.replay_of is not none,
    status: status_of(game),
    year: if game.phase is :fishing(year) { year } else { none },
    may_end_at: game.may_end_at,
    closed_beds: game.closed.keys(),
    measures: measures.views(game.measures),
    players,
    codes: viewer.codes(),
  }
}

fn show(caller: SignedIn<Text>, request: Request, id: Str) -> GameView {
  database.read(request, state => view(state, access.viewer_for(state, caller, id)))
}

data GameSummary is Json { id: Text, title: Text, your_role: Role, status: Text }
data GameList is Json { games: List<GameSummary>, next: Text? }

type PageSize = Int where 1 <= it <= 200
data Wanted is http.Query { from: Text = "", limit: PageSize = 50 }

// The caller's games, with the last that they joined first.
fn list(caller: SignedIn<Text>, request: Request, wanted: Wanted) -> GameList {
  database.read(request, state => {
    seats = state.seats.all_by(it => it.joined).under(caller.id).reversed()
    page = seats.page(wanted.from, wanted.limit, ((id, _), seat) => {
      game = state.games.get(id) else panic("a seat's game exists")
      GameSummary { id, title: game.title, your_role: seat.role, status: status_of(game) }
    })

    GameList { games: page.items, next: page.next }
  })
}

fn unguessable() -> Text { codec.hex(Random.bytes(12)) }

// `role` is the host's own.
data NewGame is Json {
  title: Name,
  role: Role = :skipper,
  terms: Terms = Terms {},
  replay_of: Text?,
}

fn create(caller: SignedIn<Text>, request: Request, new: NewGame) -> Response {
  allowance.spend(caller, request)
  database.write(request, caller, (state, tx) => {
    // A replay's debrief would give away the weather of a game that's still being played.
    if new.replay_of is some(earlier) { access.writer_for(state, tx, earlier).game.check_is_over() }

    id = unguessable()
    codes = Codes { skipper: unguessable(), scientist: unguessable() }
    state.games.insert(id, Game {
      title: new.title,
      host: tx.user_id,
      codes,
      terms: new.terms,
      replay_of: new.replay_of,
    })

    take_seat(edit state, tx, id, new.role)
    Created(view(state, access.writer_for(state, tx, id))).respond()
  })
}

data Invitation is Json { code: Text }

fn join(caller: SignedIn<Text>, request: Request, invitation: Invitation) -> Response {
  allowance.spend(caller, request)
  database.write(request, caller, (state, tx) => {
    (id, game) = error.found(state.games.find(it => it.code, invitation.code))
    role: Role = if invitation.code == game.codes.scientist { :scientist } else { :skipper }
    if state.seats.has((id, tx.user_id)) {
      fail error.conflict("You're already in this game.", code: "already_seated")
    }

    if game.phase is not :gathering {
      fail error.conflict("The game has already started.", code: "started")
    }

    places = if role is :skipper { max_skippers } else { 1 }
    if roster.members_with(state, id, role).size >= places {
      fail error.conflict("This game has no room for another in that role.", code: "role_full")
    }

    take_seat(edit state, tx, id, role)
    Created(view(state, access.writer_for(state, tx, id))).respond()
  })
}

fn take_seat(edit state: State, tx: Tx, game_id: Str, role: Role) {
  member = tx.members.get(tx.user_id) else panic("a signed-in caller is a member")
  state.seats.insert((game_id, tx.user_id), Seat { name: member.name, role, joined: tx.now })
}
