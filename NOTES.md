# Notes

## Open questions
- **Who may sign up, and may old games be deleted?** Here anyone may, and nothing is deleted. The
  limits on writes slow a vandal to tens of MB a day for each address, but memory can still fill,
  and then every game's orders are refused. Invitations, or an expiry for games, would stop that.
- **May a host who plays end a year early?** Here they may, at once. So a host who is a skipper can
  hand in orders, end the year, and be the only one to fish and to vote, which is an exception to
  rule 1. The alternatives are a notice period, or leaving it to hosts who are observers.
- **May a replay be rehearsed?** Anyone from the original can play a replay alone, and read the
  first stock and every future year's spat of a replay that others are still playing. That's an
  exception to rule 5, so its players see `is_replay`. The alternative is to let only the original's
  host replay it, which would narrow this to one person.
- **May the totals give one skipper away?** If only one boat sailed, the yearly report has exactly
  its landed weight and its votes. If two did, each can work out the other's. The final ledgers show
  the catch of a boat that was alone on a bed. Rule 5 is read as allowing that. The alternative is
  to withhold totals that cover fewer than three boats.
- **When does a vote take effect?** The spec has tows and votes in the same turn. Here a vote closes
  a bed for the *next* year, and only that year, so nobody burns fuel on a bed that turns out closed.
- **What carries a vote?** More than half of the skippers who handed in orders that year. A tie
  leaves the bed open, and an absent skipper doesn't count against a closure.
- **"Whoever submitted first"** is read as "no matter who submitted first".
- **What is effort when rings differ?** For each age group, it's a boat's tows times the part of
  that group that its rings keep. So boats with the same rings share in proportion to their tows.
- **Is a rule other than closures put to the vote?** No. The host fixes the tow limit and the
  smallest ring when making the game.
- **May a catch give the stock away?** Catches have no noise and the formula is public, so a boat
  that's alone on a bed can work out last year's count of each age that it landed, and from that
  this year's. One tow gives ages 3 to 9 to about 1%, where the best survey's margin is 11%. Only
  the three youngest stay unseen. Rule 5 is read as allowing that. Noise would hide it, but would
  bend the sharing by effort.

## Rules that must always hold
1. Boats on one bed share its catch by effort. Handing in my orders first, or last, gains me nothing.
2. The fleet never takes more scallops from a bed than it holds.
3. A closed bed yields nothing, and only the vote at a year's end opens or closes one.
4. An age group's count changes only through recorded settlement, aging, death and catch, and the
   recorded catch is what the logbooks say was landed.
5. Nobody else is shown my orders or my logbook. Until the game is over, nobody is shown the true
   stock, and the fleet sees only the surveys that the scientist shares.
6. A year is fished once, and its records never change afterward.
7. The scientist never spends more than the grant.
8. A game keeps its host, its terms and its bay, and doesn't finish before its last year.

## Other rules
- A game has up to 100 skippers and one scientist, and needs one skipper to start. Nobody joins
  after the start, and nobody leaves or changes role. A code can't be withdrawn, and each account
  that uses the skippers' code gets a boat and a vote.
- A member hosts at most 1,000 games. Games and accounts can't be deleted.
- A member may send 5,000 writes about games at once, and an address 30,000. Each gets that many back
  over a day, or at a restart. Past either, a write gets 429, and reads still work. A write counts even
  if the game refuses it.
- A bed's area is its `size` times the number of skippers at the start, so any fleet is as crowded.
- A skipper with no orders stays in port and doesn't vote. Orders don't carry over to the next year.
- Orders can be replaced until the year ends, even after saying ready. There's no deadline.
- Orders with tows on a closed bed are refused whole. The fleet may close every bed.
- Fuel is paid for each tow, and for the miles out to each bed worked. A balance starts at 0 and may
  go below it, which doesn't stop a boat from sailing.
- The scallops that rounding leaves over stay on the bed. None outlive age 9.
- The yearly report and the final ledgers have totals only.
- The scientist's grant is paid as each year opens, and carries over. A survey sees every age, takes
  no scallops and works on a closed bed.
- A shared survey can't be withdrawn or have its numbers changed. Sharing it again replaces its note.
- Anyone who was in a finished game may replay it.
