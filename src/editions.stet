// The history of a year's motions, and which votes on them count.
//
// A year opens in edition 0, and each correction of any motion begins the next. Orders name the
// edition that their skipper read. A correction can't strike votes out of them, since they're
// sealed. So the forms that it replaces are kept, and a vote is judged by those whenever it's read.
import ./measures { Edition, Motion, Votes }
import ./roster
import ./simulation { Orders }
import ./state { Seat, State }

pub fn current(state: State, game_id: Str, year: Int) -> Edition {
  // The rules go by this too, so only this claim would notice if it counted the wrong rows.
  claim result == state.old_forms.count_in(:under((game_id, year)))

  state.old_forms.count_under((game_id, year))
}

pub fn times_corrected(state: State, game_id: Str, year: Int, number: Int) -> Int {
  state.old_forms.count_under((game_id, year, number))
}

// Gives a motion this form, keeps the one that it had, and has the skippers say ready again. The
// same form again isn't a correction.
pub fn correct_motion(edit state: State, game_id: Str, year: Int, number: Int, motion: Motion) {
  claim every member: Text {
    if (old state).motions.row((game_id, year, number)) != motion
        and state.seats.row((game_id, member)) is some(seat)
        and seat.role is :skipper {
      seat.ready_in != year
    }
  }

  was = state.motions.get((game_id, year, number)) else panic("the motion exists")
  if motion == was { return }

  next_edition = current(state, game_id, year) + 1
  state.old_forms.insert((game_id, year, number, next_edition), was)
  state.motions.put((game_id, year, number), motion)
  skippers = roster.members_with(state, game_id, :skipper)
  for skipper in skippers {
    if state.seats.get((game_id, skipper)) is some(seat) and seat.ready_in == year {
      state.seats.put((game_id, skipper), Seat { ..seat, ready_in: none })
    }
  }
}

spec fn is_as_first_moved(state: State, game_id: Str, year: Int, number: Int) -> Bool {
  every edition: Edition {
    state.old_forms.row((game_id, year, number, edition)) is none
  }
}

// A vote counts if its motion now has the form that it had in the vote's edition, or its first form
// if it was moved later. That's the form that its next correction replaced, if it has had one
// since.
fn vote_counts(state: State, game_id: Str, year: Int, number: Int, edition: Edition) -> Bool {
  claim if is_as_first_moved(state, game_id, year, number) { result }

  replaced = state.old_forms.all().under((game_id, year, number))
  for row in replaced.after((game_id, year, number, edition)) {
    prove state.old_forms.row((game_id, year, number, row.key().3)) is not none
    return row.value() == state.motions.get((game_id, year, number))
  }

  true
}

pub fn counted_votes(state: State, game_id: Str, year: Int, orders: Orders) -> Votes {
  // The referee and the rules both go by this, so they wouldn't notice a vote that it made up, or
  // one that it took from a motion that was never corrected.
  claim every number in result { orders.vote_for.has(number) }
  claim every number in orders.vote_for {
    if is_as_first_moved(state, game_id, year, number) { result.has(number) }
  }

  // Nothing has been corrected since these orders' edition, so all their votes count. This only
  // saves looking up each one, and a year's end can have 60,000 of them.
  if orders.edition == current(state, game_id, year) { return orders.vote_for }

  orders.vote_for.filter(number => vote_counts(state, game_id, year, number, orders.edition))
}

// Orders are taken only if all their votes count. They also can't name an edition that hasn't been
// reached, which would vote for whatever a motion was corrected to later.
pub fn accepts(state: State, game_id: Str, year: Int, orders: Orders) -> Bool {
  orders.edition <= current(state, game_id, year)
    and orders.vote_for.all(number => vote_counts(state, game_id, year, number, orders.edition))
}
