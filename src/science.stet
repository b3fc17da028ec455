// The scientist's surveys, and the estimates that they share with the fleet.
import error
import json { Json }
import server/http { Created, Reply, Request, Response, SignedIn }
import server/verbs { Verbs }
import ./access { Viewer }
import ./allowance
import ./bay { Bed }
import ./referee
import ./state { database, Bulletin, Note, State, Year }
import ./survey { Stations, Survey }

pub fn add_routes(edit router: http.Router<Text>) {
  router.write("POST /games/:id/years/:year/surveys", buy)
  router.read("GET /games/:id/surveys", list)
  router.write("POST /games/:id/surveys/:number/share", share)
  router.read("GET /games/:id/estimates", list_shared)
}

pub data SurveyView is Json { number: Int, is_shared: Bool, survey: Survey }

data Plan is Json { bed: Bed, stations: Stations }

fn buy(caller: SignedIn<Text>, request: Request, id: Str, year: Year, plan: Plan) -> Response {
  allowance.spend(caller, request)
  database.write(request, caller, (state, tx) => {
    scientist = access.writer_for(state, tx, id)
    (number, bought) = referee.sell_survey(edit state, scientist, year, plan.bed, plan.stations)
    Created(SurveyView { number, is_shared: false, survey: bought }).respond()
  })
}

pub data Surveys is Json { budget: Int, surveys: List<SurveyView> }

fn list(caller: SignedIn<Text>, request: Request, id: Str) -> Surveys {
  database.read(request, state => surveys_for(state, access.viewer_for(state, caller, id)))
}

pub fn surveys_for(state: State, viewer: Viewer) -> Surveys {
  viewer.permit(:survey)
  rows = state.surveys.all().under(viewer.own_rows()).to_list()
  Surveys {
    budget: referee.budget(state, viewer),
    surveys: rows.map(((key, stored)) => SurveyView {
      number: key.2,
      is_shared: state.bulletins.has((viewer.game_id, key.2)),
      survey: viewer.own(stored),
    }),
  }
}

data Advice is Json { note: Note = "" }

// Sharing a survey again replaces its note.
fn share(
  caller: SignedIn<Text>,
  request: Request,
  id: Str,
  number: Int,
  advice: Advice,
) -> Response {
  allowance.spend(caller, request)
  database.write(request, caller, (state, tx) => {
    viewer = access.writer_for(state, tx, id)
    viewer.permit(:survey)
    Survey { year, bed, stations, estimate, .. } =
      viewer.own(error.found(state.surveys.get(viewer.key(number))))
    var bulletin = state.bulletins.get((id, number))
      else Bulletin { year, bed, stations, estimate, note: "" }
    bulletin.note = advice.note
    state.bulletins.put((id, number), bulletin)
    http.json_of(200, bulletin)
  })
}

pub data Bulletins is Json { estimates: List<Bulletin> }

fn list_shared(caller: SignedIn<Text>, request: Request, id: Str) -> Bulletins {
  database.read(request, state => estimates_for(state, access.viewer_for(state, caller, id)))
}

pub fn estimates_for(state: State, viewer: Viewer) -> Bulletins {
  Bulletins { estimates: state.bulletins.all().under(viewer.game_id).values() }
}
