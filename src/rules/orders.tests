import ../state { Terms }
import ./helpers {
  amend, correct, give_orders, give_votes, limit_of, moved, put_motion, refusal, started,
  tow_motion,
}

test "only a skipper changes their orders, and only for the open year" {
  rule = "only a skipper changes their orders, and only for the open year"
  expect refusal(started(), "bo", state => give_orders(edit state, "bo", 1)) is none
  expect refusal(started(), "ann", state => give_orders(edit state, "bo", 1)) == rule
  expect refusal(started(), "bo", state => give_orders(edit state, "bo", 2)) == rule
  expect refusal(started(), "sue", state => give_orders(edit state, "sue", 1)) == rule
}

// Bo orders 30 tows on the Eddy, with rings of 90 mm, in a game that's been set up this way.
fn refusal_of_orders(set_up: fn(edit Game)) -> Text? {
  var before = started()
  amend(edit before, set_up)
  refusal(before, "bo", state => give_orders(edit state, "bo", 1))
}

test "orders keep to the terms and measures, and off closed beds" {
  expect refusal_of_orders(game => {
    game.terms = Terms { tow_limit: 30, smallest_ring_mm: 90 }
    game.closed.add(:south_gut)
    game.measures[:tow_limit] = limit_of(30)
    game.measures[:smallest_ring] = limit_of(90)
  }) is none

  rule = "orders keep to the terms and measures, and off closed beds"
  expect refusal_of_orders(game => { game.terms.tow_limit = 29 }) == rule
  expect refusal_of_orders(game => { game.terms.smallest_ring_mm = 91 }) == rule
  expect refusal_of_orders(game => game.closed.add(:the_eddy)) == rule
  expect refusal_of_orders(game => { game.measures[:tow_limit] = limit_of(29) }) == rule
  expect refusal_of_orders(game => { game.measures[:smallest_ring] = limit_of(91) }) == rule
}

test "orders vote only for motions that were made" {
  number = each(0..=2)
  expect refusal(moved(), "bo", state => give_votes(edit state, "bo", [1, number]))
    == if number == 1 { none } else { "orders vote only for motions that were made" }
}

test "orders vote for motions as they stand" {
  var before = moved()
  put_motion(edit before, 2, tow_motion("bo"))
  correct(edit before, tow_motion("bo", 60))
  (number, seen) = (each(1, 2), each(0..=2))
  expect refusal(before, "bo", state => give_votes(edit state, "bo", [number], seen))
    == if (number, seen) is (_, 1) | (2, 0) {
      none
    } else {
      "orders vote for motions as they stand"
    }
}
