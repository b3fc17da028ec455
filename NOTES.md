# Notes

## Open questions
- **When does a vote take effect?** The spec has tows and votes in the same turn. Here a vote closes
  a bed for the *next* year, and only that year, so nobody burns fuel on a bed that turns out closed.
- **What carries a vote?** More than half of the skippers who handed in orders that year. A tie
  leaves the bed open, and an absent skipper doesn't count against a closure.
- **"Whoever submitted first"** is read as "no matter who submitted first".
- **What is effort when rings differ?** For each age group, it's a boat's tows times the part of
  that group that its rings keep. So boats with the same rings share in proportion to their tows.

## Rules that must always hold
1. Boats on one bed share its catch by effort. Handing in my orders first, or last, gains me nothing.
2. The fleet never takes more scallops from a bed than it holds.
3. A closed bed yields nothing.
4. An age group's count changes only through recorded settlement, aging, death and catch, and the
   recorded catch is what the logbooks say was landed.
5. Nobody else sees my orders or my logbook. Until the game is over, nobody sees the true stock, and
   the fleet sees only the surveys that the scientist shares.
6. A year is fished once, and its records never change afterward.
7. The scientist never spends more than the grant.
