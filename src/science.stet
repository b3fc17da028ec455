// The scientist's surveys.
import json { Json }
import server/http { Created, Reply, Request, Response, SignedIn }
import server/verbs { Verbs }
import ./access
import ./bay { Bed }
import ./referee
import ./state { database, Year }
import ./survey { Stations, Survey }

pub fn add_routes(edit router: http.Router<Text>) {
  router.write("POST /games/:id/years/:year/surveys", buy)
  router.read("GET /games/:id/surveys", list)
}

data SurveyView is Json { number: Int, survey: Survey }

data Plan is Json { bed: Bed, stations: Stations }

fn buy(caller: SignedIn<Text>, request: Request, id: Str, year: Year, plan: Plan) -> Response {
  database.write(request, caller, (state, tx) => {
    scientist = access.writer_for(state, tx, id)
    (number, bought) = referee.sell_survey(edit state, scientist, year, plan.bed, plan.stations)
    Created(SurveyView { number, survey: bought }).respond()
  })
}

data Surveys is Json { budget: Int, surveys: List<SurveyView> }

fn list(caller: SignedIn<Text>, request: Request, id: Str) -> Surveys {
  database.read(request, state => {
    viewer = access.viewer_for(state, caller, id)
    viewer.permit(:survey)
    rows = state.surveys.all().under(viewer.own_rows()).to_list()
    Surveys {
      budget: referee.budget(state, viewer),
      surveys: rows.map(((key, stored)) => SurveyView {
        number: key.2,
        survey: viewer.own(stored),
      }),
    }
  })
}
