# Notes

## Rules that must always hold
1. Boats on one bed share its catch by effort. Handing in my orders first, or last, gains me nothing.
2. The fleet never takes more scallops from a bed than it holds.
3. A closed bed yields nothing. A bed opens or closes only at a year's end, as the fleet has voted,
   for that one year or by a measure.
4. An age group's count changes only through recorded settlement, aging, death and catch, and the
   recorded catch is what the logbooks say was landed.
5. Nobody else is shown my orders or my logbook. Until the game is over, nobody is shown the true
   stock, and the fleet sees only the surveys that the scientist shares.
6. A year is fished once, and its records never change afterward.
7. The scientist never spends more than the grant.
8. A game keeps its host, its terms and its bay, and doesn't finish before its last year.
9. Only a host who doesn't fish ends a year on another player who isn't ready, unless that year's
   notice has run in full. Notice, once given, is never shortened or moved.
10. The fleet never lands more from a bed in a year than its catch limit, and the limit never leaves a
    boat fewer tows than it ordered while another boat makes more than it on that bed.
11. A measure starts, changes or ends early only by a motion that more than half of all the skippers
    voted for, and runs just as they voted it. A vote counts only for the form that its skipper's
    orders named.
12. Only its mover changes a motion, and only while its year is open. A correction leaves that year
    open, with no notice and no skipper ready.
13. A motion is never looser than the game's terms.

## Other rules
These are the ones that neither SPEC.md nor README.md gives.

**Games**
- A game has up to 100 skippers and one scientist, and needs one skipper to start. Nobody leaves or
  changes role.
- A member may send 5,000 writes about games at once, and an address 30,000. Each gets that many back
  over a day. Past either, a write gets 429, and reads still work. A write counts even if the game
  refuses it.
- The standings list the skippers by balance, richest first, and then by name.

**Orders and fishing**
- Orders can be replaced until the year ends, with no deadline, and a skipper who was ready stays so.
  They don't carry over to the next year. A skipper with no orders stays in port and doesn't vote.
- Orders with several faults get the first of `ring_too_small`, `too_many_tows`, `bed_closed`,
  `no_such_motion` and `motion_changed`, and are refused whole. They may list a closed bed with 0 tows.
- `vote_to_close` needs more than half of the skippers who handed in orders, so a tie leaves a bed open.
  The fleet may close every bed.
- A bed's area is its `size` times the number of skippers at the start, so any fleet is as crowded.
- Catches have no noise. The scallops that rounding leaves over stay on the bed, and none outlive age 9.
- Fuel is paid for each tow, and for the miles out to each bed worked. A balance starts at 0 and may
  go below it, which doesn't stop a boat from sailing.
- A catch limit on a bed that's closed, or that nobody works, has no `season_tows`. Tows that a short
  season takes away aren't made elsewhere, and still count toward the tow limit.
- The yearly report and the final ledgers have totals only, and are published however few boats
  sailed. What a skipper works out from those, from their own catch or from a replay doesn't break
  rule 5.

**Motions**
- A player may move after saying ready, and may repeat a motion. A refused motion isn't one of their
  six. A year that hasn't begun has an empty list of motions.
- Orders that vote for no motion are shown without `vote_for`. Orders that name an edition that hasn't
  been reached are refused even if they vote for nothing.
- The mover's own vote is lost to a correction, as anyone's is. A correction that puts an earlier form
  back is counted, and brings back the votes for that form in any orders that haven't been replaced.
- A correction with several faults gets the first of: 400 for its form, 404 for an outsider,
  `not_your_role`, `wrong_year`, 404 for its number, `not_your_motion`, `beyond_terms` and
  `notice_given`. The last refuses even the same form, and lasts after the notice has run.
- Motions in the last year are counted and adopted as usual, but never come into force.
- Measures are listed as closures, catch limits, the smallest ring and the tow limit, with beds in
  the chart's order.

**Ending a year**
- Whether a player other than the host may send `end` goes by who is ready in the open year, whichever
  year it names. If they may, another year gets `wrong_year`. Otherwise, or while no year is open, they
  get `not_your_role`. The host gets `wrong_year` for any year that isn't open.
- Notice runs on while the server is down, and lasts longer if the server's date is set back.

**Surveys**
- The scientist's grant is paid as each year opens, and carries over. A survey sees every age, takes
  no scallops and works on a closed bed.
- A survey can be shared even once the game is over. Sharing it again replaces its note, with an empty
  one if none is sent.
