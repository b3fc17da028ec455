// The rules on a skipper's orders.
import server/saved_state { Tx }
import ../bay { Bed }
import ../editions
import ../simulation { Orders }
import ../state { Game, State }
import ./hidden { opened }

pub fn skipper_changes_own_orders(before: State, after: State, edit tx: Tx) {
  holds = after.orders.all_changes(before.orders, ((id, member, year), _, now) => {
    member == tx.user_id
      and now?.owner == member
      and after.seats.get((id, member))?.role == :skipper
      and before.open_year(id) == year
  })

  kept = tx.keeps_rule("only a skipper changes their orders, and only for the open year", holds)
  proved require kept
}

pub fn orders_keep_to_limits(before: State, after: State, edit tx: Tx) {
  holds = after.orders.all_changes(before.orders, ((id, member, _), _, now) => {
    before.games.get(id) is some(game)
      and opened(now, member) is some(given)
      and allows(game, given)
  })

  kept = tx.keeps_rule("orders keep to the terms and measures, and off closed beds", holds)
  proved require kept
}

// The route has its own tests of these, which tell the skipper what's wrong. Keep the two apart, so
// that one slip can't change both.
fn allows(game: Game, orders: Orders) -> Bool {
  tows = Bed.all.sum(bed => orders.tows_on(bed))
  if game.measures.get(:smallest_ring)?.value is some(least) and orders.ring < least {
    return false
  }

  if game.measures.get(:tow_limit)?.value is some(most) and tows > most { return false }

  orders.ring >= game.terms.smallest_ring_mm
    and tows <= game.terms.tow_limit
    and game.closed.all(bed => orders.tows_on(bed) == 0)
}

// Otherwise a vote would count for whatever was moved under that number later.
pub fn votes_are_for_motions_made(before: State, after: State, edit tx: Tx) {
  holds = after.orders.all_changes(before.orders, ((id, member, year), _, now) => {
    opened(now, member) is some(given)
      and given.vote_for.all(number => after.motions.has((id, year, number)))
  })

  kept = tx.keeps_rule("orders vote only for motions that were made", holds)
  proved require kept
}

pub fn votes_are_for_current_forms(before: State, after: State, edit tx: Tx) {
  holds = after.orders.all_changes(before.orders, ((id, member, year), _, now) => {
    opened(now, member) is some(given) and editions.accepts(before, id, year, given)
  })

  kept = tx.keeps_rule("orders vote for motions as they stand", holds)
  proved require kept
}
