# Reviews

## 2027-01-07, at c39331f
**No bug found**, apart from the gaps below, which NOTES.md or README.md already names.

### Tried, on the built server
- 250 random games (1,048 years, 4,348 corrections, 75 kills) against a separate model of the rules.
  Votes, measures, closures, seasons, catches and balances all agreed, and the ledgers added up.
- Eight skippers racing orders and corrections against a year's end and a kill, 40 times. Nothing that
  was acknowledged was lost, and no year ended twice. Surveys bought together kept within the grant.
- Strangers, another member's page cursor, repeats with an `Idempotency-Key` and notice across a
  restart, odd names and JSON, numbers at their limits, and README.md's two examples.
- 100 skippers voting for 606 motions, each corrected 200 times, with a catch limit on every bed.
  The year ended in 0.2 s.
- A journal that was cut short, emptied, altered or removed, and a second server on the same data. Each
  refused to start. Data reached by a link worked, and replacing it while in use made a write get 503.

### For the owner to decide, worst first
1. **A correction can bind the fleet to a measure that no voter saw.** Sue moves a 500 kg catch limit.
   Three skippers of four read it. She corrects it to `{"measure": "tow_limit", "value": 0, "years": 10}`,
   and then their orders arrive with `"vote_for": [1]`. It was adopted with 3 votes, and in year 2 one
   tow got 409 `too_many_tows`. Their replies gave no sign of the change. NOTES.md speaks of "a moment
   before", but the gap lasts from reading the list to sending the orders. A skipper who had voted
   before a correction, and sent the same orders again without a key, also voted for the new form.
   Rule 12 says that a measure runs "just as they voted it". Should a vote name the form that was read?
2. **A mover can veto a majority.** Dan moves a 500 kg limit. The other three skippers vote for it, and
   they and the scientist say ready. He corrects it to 501 kg and says ready, which ends the year. It
   got 0 votes, and they had no time to vote again. So an opponent can move a popular measure first,
   and then sink it. Should a correction make the skippers say ready again?
3. **A host who doesn't fish can cut the fleet off for an ally or a second account.** One skipper of
   three ordered 150 tows and voted to close every bed, and the observer host ended the year at once.
   That boat alone earned $83,433, and all six beds closed. NOTES.md trusts such a host.
4. **A replay's true stock can be read while it's being played.** Bob replayed a finished game alone,
   while also in a three-boat replay of it. His own ledger, times three, gave that game's first stock
   on the Middle Ground to within one scallop at each age. NOTES.md allows this.
5. **A small fleet's report gives its orders away.** With one boat at sea, `GET /years` showed the
   others its exact 5,327 kg and each of its votes to close. NOTES.md allows this.
6. **Members can shut others out.** With 128 MB, twelve accounts at two addresses ended about 46,000
   empty years in under 20 s. Further years then got 507, and newcomers 503. Separately, eight accounts
   used up one address's writes, and a neighbor's orders got 429. README.md says to admit only members.

### What's called proved
In a scratch copy, `stet prove` passed with these three slips at once. The committed code has none of
them, and the tests weren't run on the copy.
- A motion may have a tow limit 100 above the game's terms. README.md called "within the terms" proved.
- A year's votes are counted for the previous year's motions. README.md didn't name that gap.
- Every vote carries over a correction. README.md named that gap, but also called it proved that a
  measure is one that a majority voted for.

## 2027-01-07, at 2624b39
**No bug found.** This review looked where the one above didn't. That one's six gaps still stand.

### Tried, on the built server
- Data written by three earlier builds (aa24a49, 362f145 and 47c9ff4), upgraded directly and through
  each in turn, with games at every stage. Every `GET` kept its values, and so did sessions and keys. An
  older build refused the upgraded data, and left it whole.
- Those 80 games, finished and then replayed with the same orders and motions. Their ledgers, reports
  and debriefs came out the same.
- 40 games (1,580 years), with deaths, spat, debriefs, standings and the grant worked out again from the
  ledgers, the logbooks, `GET /bay` and the code's constants. Surveys were unbiased, and 95% of about
  30,000 estimates were within their margin.
- One bay with 1, 3 and 100 boats, which each earned the same to within 0.1%. Narrow rings and hard
  towing paid in year 1 and lost over 15. A bay that was fished out still played to year 100.
- A kill after the journal had been rewritten, SIGTERM while busy, writes failing at a limit on file
  size, and a restart with memory full. Nothing that was acknowledged was lost.
- One `Idempotency-Key` across members, routes, bodies and a logout, and floods of keyed writes.
- 1,010 games made by 16 callers at once, of which 1,000 were kept, and paging while joining more.
- Odd notes, codes, cursors and paths. Years 0 and 101 get 404 and not `wrong_year`, which seems fair,
  since no game can have them.

### For the owner to decide, worst first
Each follows a rule that NOTES.md or README.md gives.
1. **One skipper can outvote the fleet with extra accounts.** Ann hosts Bob and Cara. Bob uses the
   skippers' code twice more, as "аnn" and "cаra", each with a Cyrillic "а". His motion for ten years of
   no tows was adopted, with 3 votes of 5. Ann can see the extra seats before the start, but can't remove
   them or tell which Cara is real, so all she can do is make a new game. Should a host be able to
   remove a seat?
2. **A tight catch limit can go wholly to the biggest order, or to nobody.** Under a 500 kg limit on the
   Middle Ground, three boats ordered 150, 20 and 20 tows. The season was 4%, so the first landed 451 kg
   and the others made no tow. Two bays of three went that way. Under a 200 kg limit, three boats that
   each ordered 90 tows got a 1% season and landed nothing, in all three bays. Tows that are cut cost no
   fuel, so it pays to order far too many. Should tows be rounded down to whole ones?
3. **A game whose host goes missing can never finish.** Ann hosts as a skipper, and doesn't come back.
   All the others said ready, and their `end` got 403 `not_your_role`. So they never get the debrief or
   a replay. A forgotten password would do the same once her session ends, since no route resets one.
   Should the other players be able to give notice?
4. **One address can fill the server if it restarts.** This adds to gap 6 above, since a restart gives
   every allowance back. With 128 MB, eight accounts at one address ended empty years until 429, and did
   so again after a restart. A game at another address then got 507 for its orders.
