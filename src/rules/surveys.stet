// The rules on buying and sharing surveys.
import server/private_rows
import server/saved_state { Tx }
import ../state { Bulletin, State }
import ../survey
import ./hidden { opened }

pub fn scientist_pays_the_price(before: State, after: State, edit tx: Tx) {
  holds = after.surveys.all_changes(before.surveys, ((id, member, _), _, now) => {
    bought = opened(now, member) else return false
    member == tx.user_id
      and after.seats.get((id, member))?.role == :scientist
      and before.open_year(id) == bought.year
      and bought.cost == survey.cost(bought.bed, bought.stations)
  })

  kept = tx.keeps_rule("the scientist buys a survey in the open year, at its price", holds)
  proved require kept
}

pub fn surveys_are_within_the_grant(before: State, after: State, edit tx: Tx) {
  holds = after.surveys.all_changes(before.surveys, ((id, member, _), _, _) => {
    is_within_grant(after, id, member)
  })

  tx.guard_rule("only the scientist buys surveys, and within the grant", holds)
}

fn is_within_grant(state: State, id: Str, member: Str) -> Bool {
  year = state.open_year(id) else return false
  var spent = 0
  for row in state.surveys.all().under((id, member)) {
    stored = row.value()
    spent += (stored.read(private_rows.read_as(member)) else return false).cost
  }

  state.seats.get((id, member))?.role == :scientist and spent <= year * survey.yearly_grant
}

pub fn only_its_buyer_shares_a_survey(before: State, after: State, edit tx: Tx) {
  holds = after.bulletins.all_changes(before.bulletins, ((id, number), _, _) => {
    after.surveys.has((id, tx.user_id, number))
  })

  kept = tx.keeps_rule("only its buyer shares a survey", holds)
  proved require kept
}

pub fn shared_survey_shows_what_was_found(before: State, after: State, edit tx: Tx) {
  holds = after.bulletins.all_changes(before.bulletins, ((id, number), was, now) => {
    shown = now else return false
    if was is some(earlier) { return shown == Bulletin { ..earlier, note: shown.note } }
    bought = opened(after.surveys.get((id, tx.user_id, number)), tx.user_id) else return false
    (shown.year, shown.bed, shown.stations) == (bought.year, bought.bed, bought.stations)
      and shown.estimate == bought.estimate
  })

  kept = tx.keeps_rule("a shared survey shows what was found, and only its note changes", holds)
  proved require kept
}
