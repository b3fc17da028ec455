import ../state { Role }
import ./helpers { correct, gathered, moved, refusal, seat, set_ready_in, started, tow_motion }

test "a member takes their own seat, and keeps its role" {
  rule = "a member takes their own seat, and keeps its role"
  expect refusal(gathered(), "cy", state => seat(edit state, "cy", :skipper)) is none
  expect refusal(gathered(), "ann", state => seat(edit state, "cy", :skipper)) == rule
  expect refusal(gathered(), "bo", state => seat(edit state, "bo", :scientist)) == rule
  expect refusal(gathered(), "bo", state => state.seats.remove(("g", "bo"))) == rule
}

test "only a correction touches someone else's seat, and only to make a skipper not ready" {
  rule = "only a correction touches someone else's seat, and only to make a skipper not ready"
  expect refusal(moved(), "ann", state => set_ready_in(edit state, "bo", none)) == rule
  expect refusal(moved(), "bo", state => {
    correct(edit state, tow_motion("bo", 60))
    match each(0..3) {
      0 => set_ready_in(edit state, "sue", none)
      1 => set_ready_in(edit state, "ann", 2)
      else => _ = state.seats.update(("g", "ann"), seat => { seat.name = "bo" })
    }
  }) == rule

  expect refusal(moved(), "bo", state => {
    correct(edit state, tow_motion("bo", 60))
    seat(edit state, "ann", :observer)
  }) == "a member takes their own seat, and keeps its role"
}

test "nobody joins after the start" {
  expect refusal(started(), "cy", state => seat(edit state, "cy", each(Role.all)))
    == "nobody joins after the start"
}
