// Who is in a game. The routes and the rules both start from these lists, so only their claims
// would notice a member who was left out or counted twice.
import ./state { Role, Seat, State }

// Returns each member's id and seat.
pub fn seats_in(state: State, game_id: Str) -> List<(Text, Seat)> {
  state.seats.all().under(game_id).to_list().map((((_, member), seat)) => (member, seat))
}

spec fn has_no_repeats(members: [Text]) -> Bool {
  every i in 0..members.size {
    every j in 0..i { members[i] != members[j] }
  }
}

fn members(state: State, game_id: Str) -> List<Text> {
  claim every member: Text {
    if state.seats.row((game_id, member)) is not none { result.has(member) }
  }

  claim has_no_repeats(result)

  state.seats.keys_in(:under(game_id)).map(key => key.1)
}

// A bay's size, and so the majority that a motion needs, come from the size of this list.
pub fn members_with(state: State, game_id: Str, role: Role) -> List<Text> {
  claim every member: Text {
    result.has(member) == (state.seats.row((game_id, member))?.role == role)
  }

  claim has_no_repeats(result)

  members(state, game_id).filter(member => state.seats.get((game_id, member))?.role == role)
}

// The skippers who have handed in orders for this year.
pub fn skippers_at_sea(state: State, game_id: Str, year: Int) -> List<Text> {
  claim every member: Text {
    result.has(member)
      == (state.seats.row((game_id, member))?.role == :skipper
        and state.orders.row((game_id, member, year)) is not none)
  }

  claim has_no_repeats(result)

  members(state, game_id).filter(member => {
    state.seats.get((game_id, member))?.role == :skipper
      and state.orders.has((game_id, member, year))
  })
}

// The skippers and scientist who haven't said that they're done with this year.
pub fn players_not_ready(state: State, game_id: Str, year: Int) -> List<Text> {
  claim every member: Text {
    result.has(member)
      == (state.seats.row((game_id, member)) is some(seat)
        and seat.role is :skipper | :scientist
        and seat.ready_in != year)
  }

  members(state, game_id).filter(member => {
    state.seats.get((game_id, member)) is some(seat)
      and seat.role is not :observer
      and seat.ready_in != year
  })
}
