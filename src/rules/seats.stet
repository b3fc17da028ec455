// The rules on who sits in a game, and who may change a seat.
import server/saved_state { Tx }
import ../editions
import ../state { Seat, State }

pub fn member_takes_own_seat(before: State, after: State, edit tx: Tx) {
  holds = after.seats.all_changes(before.seats, ((_, member), was, now) => {
    seat = now else return false
    if was is some(taken) { seat.role == taken.role } else { member == tx.user_id }
  })

  kept = tx.keeps_rule("a member takes their own seat, and keeps its role", holds)
  proved require kept
}

pub fn only_corrections_touch_other_seats(before: State, after: State, edit tx: Tx) {
  holds = after.seats.all_changes(before.seats, ((id, member), was, now) => {
    taken = was else return true
    if member == tx.user_id { return true }

    year = before.open_year(id) else return false
    taken.role is :skipper
      and now == Seat { ..taken, ready_in: none }
      and editions.current(after, id, year) > editions.current(before, id, year)
  })

  kept = tx.keeps_rule(
    "only a correction touches someone else's seat, and only to make a skipper not ready",
    holds,
  )
  proved require kept
}

pub fn nobody_joins_late(before: State, after: State, edit tx: Tx) {
  holds = after.seats.all_changes(before.seats, ((id, _), was, _) => {
    was is not none or after.games.get(id)?.phase is some(:gathering)
  })

  kept = tx.keeps_rule("nobody joins after the start", holds)
  proved require kept
}
