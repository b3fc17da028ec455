import ./helpers {
  amend, correct, end_first_year, from_now, moved, put_motion, refusal, seat, set_notice,
  set_ready_in, started, tow_motion,
}

test "a motion takes the next number, and keeps it and its mover" {
  rule = "a motion takes the next number, and keeps it and its mover"
  number = each(0, 2, 3)
  expect refusal(moved(), "bo", state => put_motion(edit state, number, tow_motion("bo", 10)))
    == if number == 2 { none } else { rule }
  expect refusal(moved(), "bo", state => state.motions.remove(("g", 1, 1))) == rule
  expect refusal(moved(), each("bo", "sue"), state => correct(edit state, tow_motion("sue")))
    == rule
}

test "a player moves in the open year, and within the terms" {
  rule = "a player moves in the open year, and within the terms"
  var before = started()
  seat(edit before, "ann", :observer)
  mover = each("bo", "sue", "ann", "cy")
  expect refusal(before, mover, state => put_motion(edit state, 1, tow_motion(mover, 150)))
    == if mover is "bo" | "sue" { none } else { rule }
  expect refusal(before, "bo", state => put_motion(edit state, 1, tow_motion("sue"))) == rule
  expect refusal(before, "bo", state => put_motion(edit state, 1, tow_motion("bo"), year: 2))
    == rule
  expect refusal(before, "bo", state => put_motion(edit state, 1, tow_motion("bo", 151))) == rule
}

test "only its mover corrects a motion, in the open year and within the terms" {
  rule = "a player moves in the open year, and within the terms"
  good = tow_motion("bo", 150)
  expect refusal(moved(), "bo", state => correct(edit state, good)) is none
  expect refusal(moved(), each("ann", "sue"), state => correct(edit state, good)) == rule
  expect refusal(moved(), "bo", state => correct(edit state, tow_motion("bo", 151))) == rule

  var ended = moved()
  end_first_year(edit ended)
  expect refusal(ended, "bo", state => correct(edit state, good)) == rule
}

test "a correction keeps the form that it replaced" {
  var before = moved()
  correct(edit before, tow_motion("bo", 60))
  (was, now) = (tow_motion("bo", 60), tow_motion("bo", 70))
  expect refusal(before, "bo", state => correct(edit state, now)) is none

  rule = "a correction keeps the form that it replaced"
  expect refusal(before, "bo", state => put_motion(edit state, 1, now)) == rule
  expect refusal(before, "bo", state => state.old_forms.put(("g", 1, 1, 2), was)) == rule
  expect refusal(before, "bo", state => {
    correct(edit state, now)
    match each(0..4) {
      0 => state.old_forms.remove(("g", 1, 1, 1))
      1 => state.old_forms.put(("g", 1, 1, 1), was)
      2 => state.old_forms.put(("g", 1, 1, 2), now)
      else => state.old_forms.put(("g", 1, 1, 3), was)
    }
  }) == rule
}

test "a correction leaves every skipper time to vote again" {
  var before = moved()
  amend(edit before, game => { game.terms.years = each(1, 2) })
  set_ready_in(edit before, "ann", 1)
  expect refusal(before, "bo", state => correct(edit state, tow_motion("bo", 60))) is none
  expect refusal(before, "bo", state => {
    correct(edit state, tow_motion("bo", 60))
    match each(0..3) {
      0 => set_ready_in(edit state, each("ann", "bo"), 1)
      1 => set_notice(edit state, from_now(300s))
      else => end_first_year(edit state)
    }
  }) == "a correction leaves every skipper time to vote again"
}
