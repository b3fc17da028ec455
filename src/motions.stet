// Moving a measure, correcting the motion, and reading a year's motions.
import error
import json { Json }
import server/http { Created, Reply, Request, Response, SignedIn }
import server/verbs { Verbs }
import ./access { Viewer }
import ./allowance
import ./bay { Bed }
import ./editions
import ./measures { Edition, Kind, Motion, Value, Verdict, Years }
import ./state { database, State, Terms, Year }

pub fn add_routes(edit router: http.Router<Text>) {
  router.write("POST /games/:id/years/:year/motions", propose)
  router.write("PUT /games/:id/years/:year/motions/:number", correct)
  router.read("GET /games/:id/years/:year/motions", list)
}

// For each player in each year.
const max_motions = 6

data Form is Json { measure: Kind, bed: Bed?, value: Value?, years: Years }

fn Form.motion(self, mover: Str) -> Motion {
  subject = measures.subject_of(@measure, @bed)
    else fail error.bad_request("A closure or a catch limit needs a bed, and the others take none.")
  error.check(
    measures.value_suits(subject, @value, @years),
    "A closure or a lift takes no value, and the others need one in their range.",
  )
  Motion { mover, subject, value: @value, years: @years }
}

fn check_against(terms: Terms, motion: Motion) {
  if not terms.have_room_for(motion) {
    fail error.conflict("That's looser than the game's terms.", code: "beyond_terms")
  }
}

pub data MotionView is Json {
  number: Int,
  by: Text,
  measure: Kind,
  bed: Bed?,
  value: Value?,
  years: Years,
  corrections: Int?,
  votes_for: Int?,
  adopted: Bool?,
}

// A motion has no verdict until its year has ended.
fn view(number: Int, by: Str, motion: Motion, corrections: Int, verdict: Verdict?) -> MotionView {
  (measure, bed) = motion.subject.parts()
  MotionView {
    number,
    by,
    measure,
    bed,
    value: motion.value,
    years: motion.years,
    corrections: if corrections == 0 { none } else { corrections },
    votes_for: verdict?.votes_for,
    adopted: verdict?.is_adopted,
  }
}

fn propose(caller: SignedIn<Text>, request: Request, id: Str, year: Year, form: Form) -> Response {
  allowance.spend(caller, request)
  database.write(request, caller, (state, tx) => {
    motion = form.motion(tx.user_id)
    viewer = access.writer_for(state, tx, id)
    viewer.permit(:play)
    viewer.game.check_is_open(year)
    check_against(viewer.game.terms, motion)
    if state.motions_in(id, year).count(made => made.mover == motion.mover) >= max_motions {
      fail error.conflict(
        "A player may make {max_motions} motions a year.",
        code: "too_many_motions",
      )
    }

    number = state.motions.count_under((id, year)) + 1
    state.motions.insert((id, year, number), motion)
    Created(view(number, viewer.seat.name, motion, 0, none)).respond()
  })
}

// This mustn't depend on the orders that are in, or it would tell the mover about them.
fn correct(
  caller: SignedIn<Text>,
  request: Request,
  id: Str,
  year: Year,
  number: Int,
  form: Form,
) -> Response {
  allowance.spend(caller, request)
  database.write(request, caller, (state, tx) => {
    motion = form.motion(tx.user_id)
    viewer = access.writer_for(state, tx, id)
    viewer.permit(:play)
    viewer.game.check_is_open(year)
    viewer.permit_correction(error.found(state.motions.get((id, year, number))))
    check_against(viewer.game.terms, motion)
    if viewer.game.may_end_at is not none {
      fail error.conflict("This year has notice, so its motions stand.", code: "notice_given")
    }

    editions.correct_motion(edit state, id, year, number, motion)
    corrections = editions.times_corrected(state, id, year, number)
    http.json_of(200, view(number, viewer.seat.name, motion, corrections, none))
  })
}

pub data Motions is Json { motions: List<MotionView>, edition: Edition }

fn list(caller: SignedIn<Text>, request: Request, id: Str, year: Year) -> Motions {
  database.read(request, state => motions_for(state, access.viewer_for(state, caller, id), year))
}

pub fn motions_for(state: State, viewer: Viewer, year: Year) -> Motions {
  made = state.motions_in(viewer.game_id, year)
  report = state.reports.get((viewer.game_id, year))
  Motions {
    motions: List.filled_by(made.size, at => {
      seat = state.seats.get((viewer.game_id, made[at].mover)) else panic("a mover has a seat")
      corrections = editions.times_corrected(state, viewer.game_id, year, at + 1)
      view(at + 1, seat.name, made[at], corrections, report.map(ended => ended.verdicts[at]))
    }),
    edition: editions.current(state, viewer.game_id, year),
  }
}
