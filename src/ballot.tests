fn voting(beds: [Bed]) -> Orders { Orders { ring: 90, tows: Map(), close: Set.of(beds) } }

test "each bed needs its own majority" {
  fleet = [voting([:the_eddy, :south_gut]), voting([:the_eddy]), voting([:outer_bank])]
  expect closures(fleet, Map()) == Set.of([Bed.the_eddy])
}

test "a tie leaves a bed open, and so does a year with no votes" {
  expect closures([voting([:the_eddy]), voting([])], Map()).is_empty()
  expect closures([], Map()).is_empty()
}

test "the fleet may close the whole bay" { expect closures([voting(Bed.all)], Map()).size == 6 }

fn motion(subject: measures.Subject, value: measures.Value?, years: measures.Years) -> Motion {
  Motion { mover: "ann", subject, value, years }
}

// The numbers of the motions that are adopted.
fn adopted(motions: [Motion], cast: [Votes], skippers: Size) -> List<Int> {
  judged = verdicts(motions, cast, skippers)
  expect audit.judges_motions(judged, motions, cast, skippers)
  List.filled_by(motions.size, at => at + 1).filter(number => judged[number - 1].is_adopted)
}

test "a motion needs more than half of all the skippers, counting those in port" {
  (skippers, needed) = each((1, 1), (2, 2), (3, 2), (4, 3), (100, 51))
  motions = [motion(:tow_limit, 10, 1)]
  vote: Votes = [1]
  expect adopted(motions, List.filled(needed, vote), skippers) == [1]
  expect adopted(motions, List.filled(needed - 1, vote), skippers).is_empty()
}

test "on one subject, votes count first, then strictness, then years" {
  (ring, quota, closure) = (
    measures.Subject.smallest_ring,
    measures.Subject.catch_limit(:the_eddy),
    measures.Subject.closure(:the_eddy),
  )
  (better, worse) = each(
    (motion(ring, 100, 1), motion(ring, 99, 10)),
    (motion(quota, 499, 1), motion(quota, 500, 10)),
    (motion(:tow_limit, 0, 1), motion(:tow_limit, 1, 10)),
    (motion(ring, 60, 1), motion(ring, none, 0)),
    (motion(quota, 10_000_000, 1), motion(quota, none, 0)),
    (motion(closure, none, 1), motion(closure, none, 0)),
    (motion(closure, none, 2), motion(closure, none, 1)),
    (motion(quota, 500, 2), motion(quota, 500, 1)),
  )
  both: Votes = [1, 2]
  expect adopted([better, worse], [both, both], 3) == [1]
  expect adopted([worse, better], [both, both], 3) == [2]
  expect adopted([better, worse], [both, both, [2]], 3) == [2]
  expect adopted([worse, worse], [both, both], 3) == [1]
}

test "each measure and bed is a subject of its own" {
  motions = [
    motion(:closure(:the_eddy), none, 1),
    motion(:closure(:south_gut), none, 1),
    motion(:catch_limit(:the_eddy), 500, 1),
  ]
  expect adopted(motions, [[1, 2, 3]], 1) == [1, 2, 3]
}
