// The rules on making and correcting motions.
import server/saved_state { Tx }
import ../editions
import ../roster
import ../state { State }

// Orders vote for a motion by its number.
pub fn motion_keeps_number_and_mover(before: State, after: State, edit tx: Tx) {
  holds = after.motions.all_changes(before.motions, ((id, year, number), was, now) => {
    made = was else return number == before.motions.count_under((id, year)) + 1
    now?.mover == made.mover
  })

  kept = tx.keeps_rule("a motion takes the next number, and keeps it and its mover", holds)
  proved require kept
}

pub fn player_moves_within_terms(before: State, after: State, edit tx: Tx) {
  holds = after.motions.all_changes(before.motions, ((id, year, _), _, now) => {
    (game, motion) = (before.games.get(id) else return false, now else return false)
    motion.mover == tx.user_id
      and after.seats.get((id, tx.user_id))?.role is some(:skipper | :scientist)
      and before.open_year(id) == year
      and game.terms.have_room_for(motion)
  })

  kept = tx.keeps_rule("a player moves in the open year, and within the terms", holds)
  proved require kept
}

// Each motion that changed left its old form under the next edition, and nothing else was done to
// the old forms.
pub fn correction_keeps_old_form(before: State, after: State, edit tx: Tx) {
  holds = after.motions.all_changes(before.motions, ((id, year, number), was, _) => {
    next_edition = editions.current(before, id, year) + 1
    was is none or after.old_forms.get((id, year, number, next_edition)) == was
  })
    and after.old_forms.all_changes(before.old_forms, ((id, year, number, edition), was, now) => {
      was is none
        and edition == editions.current(before, id, year) + 1
        and now == before.motions.get((id, year, number))
        and now != after.motions.get((id, year, number))
    })

  kept = tx.keeps_rule("a correction keeps the form that it replaced", holds)
  proved require kept
}

// A correction sets votes aside. A skipper who still counted as ready, or a notice that had already
// begun to run, would let the year end before they could be cast again.
pub fn correction_leaves_time_to_vote(before: State, after: State, edit tx: Tx) {
  holds = after.motions.all_changes(before.motions, ((id, year, _), was, _) => {
    if was is none { return true }

    game = after.games.get(id) else return false
    game.phase == :fishing(year)
      and game.may_end_at is none
      and roster.members_with(after, id, :skipper)
        .all(skipper => after.seats.get((id, skipper))?.ready_in != year)
  })

  kept = tx.keeps_rule("a correction leaves every skipper time to vote again", holds)
  proved require kept
}
