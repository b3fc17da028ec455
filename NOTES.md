# Notes

## Open questions
- **Is a season 0 if one tow each is too much, but a longer one isn't?** Shares are rounded down, so on
  a nearly bare bed a longer season can land less. For now, `season_tows` is always the largest number
  that's within the limit, and 0 only if there's none.

## Rules that must always hold
1. Boats on one bed share its catch by effort. Handing in my orders first, or last, gains me nothing.
2. The fleet never takes more scallops from a bed than it holds.
3. A closed bed yields nothing. A bed opens or closes only at a year's end, as the fleet has voted,
   for that one year or by a measure.
4. An age group's count changes only through recorded settlement, aging, death and catch, and the
   recorded catch is what the logbooks say was landed.
5. Nobody else is shown my orders or my logbook. Until the game is over, nobody is shown the true
   stock, and the fleet sees only the surveys that the scientist shares.
6. A year is fished once, and its records never change afterward.
7. The scientist never spends more than the grant.
8. A game keeps its host, its terms and its bay, and doesn't finish before its last year.
9. Only a host who doesn't fish ends a year on another player who isn't ready, unless that year's
   notice has run in full.
10. Notice, once given, is never shortened or moved.
11. The fleet never lands more from a bed in a year than its catch limit.
12. A measure starts, changes or ends early only by a motion that more than half of all the skippers
    voted for, and runs just as they voted it.
13. Only its mover changes a motion, and only while its year is open.
14. A motion is never looser than the game's terms.
15. A vote counts only for the form that its skipper's orders named.
16. A correction leaves its year open, with no notice and no skipper ready.
17. A catch limit never leaves a boat fewer tows than it ordered while another boat makes more than it
    on that bed.

## Other rules
- A game has up to 100 skippers and one scientist, and needs one skipper to start. Nobody joins
  after the start, and nobody leaves or changes role. A code can't be withdrawn, and each account
  that uses the skippers' code gets a boat and a vote.
- Anyone may sign up, and nothing is deleted, neither games nor accounts. A member hosts at most
  1,000 games.
- A member may send 5,000 writes about games at once, and an address 30,000. Each gets that many back
  over a day, or at a restart. Past either, a write gets 429, and reads still work. A write counts even
  if the game refuses it.
- A bed's area is its `size` times the number of skippers at the start, so any fleet is as crowded.
- The order in which skippers submit doesn't matter. A boat's effort on an age group is the tows
  that it really makes times the part of that group that its rings keep.
- Catches have no noise. What a skipper works out from their own catch, or from the totals, is fair
  inference, and doesn't break rule 5.
- `vote_to_close` closes a bed for the next year only, and needs more than half of the skippers who
  handed in orders, so a tie leaves it open.
- A player may move after saying ready, and may repeat a motion. A refused motion isn't one of their
  six. A year that hasn't begun has an empty list of motions.
- A skipper can vote only for motions that have already been made. Orders that vote for none are
  shown without `vote_for`.
- The mover's own vote is lost to a correction too. Orders are shown without a vote that's lost, and
  the rest of them stand.
- Orders that name an edition that hasn't been reached are refused even if they vote for nothing.
- A correction that puts an earlier form back is counted, and brings back the votes for that form in
  any orders that haven't been replaced.
- A correction with several faults gets the first of: 400 for its form, 404 for an outsider,
  `not_your_role`, `wrong_year`, 404 for its number, `not_your_motion`, `beyond_terms` and
  `notice_given`. The last refuses even the same form, and lasts after the notice has run.
- Motions in the last year are counted and adopted as usual, but never come into force.
- Measures are listed as closures, catch limits, the smallest ring and the tow limit, with beds in
  the chart's order.
- A catch limit on a bed that's closed, or that nobody works, has no `season_tows`. Tows that a short
  season takes away aren't made elsewhere, and still count toward the tow limit.
- A skipper with no orders stays in port and doesn't vote. Orders don't carry over to the next year.
- Orders can be replaced until the year ends, even after saying ready. There's no deadline.
- A host who doesn't fish is trusted, and gives no notice.
- Whether another player may send `end` goes by who is ready in the open year, whichever year it names.
  If they may, another year gets `wrong_year`. Otherwise, or once the game is over, it's `not_your_role`.
- Notice is timed by the server's date, so it runs on while the server is down, and lasts longer if
  the date is set back.
- Orders with tows on a closed bed are refused whole. The fleet may close every bed.
- Fuel is paid for each tow, and for the miles out to each bed worked. A balance starts at 0 and may
  go below it, which doesn't stop a boat from sailing.
- The scallops that rounding leaves over stay on the bed. None outlive age 9.
- The yearly report and the final ledgers have totals only. They're published however few boats
  sailed.
- The scientist's grant is paid as each year opens, and carries over. A survey sees every age, takes
  no scallops and works on a closed bed.
- A shared survey can't be withdrawn or have its numbers changed. Sharing it again replaces its note.
- Anyone who was in a finished game may replay it, even alone, and so learn its first stock and its
  weather. Rule 5 allows that, and a replay's players are warned by `is_replay`.
