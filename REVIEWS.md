# Reviews

## 2027-01-07, at c39331f
**No bug found**, apart from the gaps below, which NOTES.md or README.md already names.

### Tried, on the built server
- 250 random games (1,048 years, 4,348 corrections, 75 kills) against a separate model of the rules.
  Votes, measures, closures, seasons, catches and balances all agreed, and the ledgers added up.
- Eight skippers racing orders and corrections against a year's end and a kill, 40 times. Nothing that
  was acknowledged was lost, and no year ended twice. Surveys bought together kept within the grant.
- Strangers, another member's page cursor, repeats with an `Idempotency-Key` and notice across a
  restart, odd names and JSON, numbers at their limits, and README.md's two examples.
- 100 skippers voting for 606 motions, each corrected 200 times, with a catch limit on every bed.
  The year ended in 0.2 s.
- A journal that was cut short, emptied, altered or removed, and a second server on the same data. Each
  refused to start. Data reached by a link worked, and replacing it while in use made a write get 503.

### For the owner to decide, worst first
1. **A correction can bind the fleet to a measure that no voter saw.** Sue moves a 500 kg catch limit.
   Three skippers of four read it. She corrects it to `{"measure": "tow_limit", "value": 0, "years": 10}`,
   and then their orders arrive with `"vote_for": [1]`. It was adopted with 3 votes, and in year 2 one
   tow got 409 `too_many_tows`. Their replies gave no sign of the change. NOTES.md speaks of "a moment
   before", but the gap lasts from reading the list to sending the orders. A skipper who had voted
   before a correction, and sent the same orders again without a key, also voted for the new form.
   Rule 12 says that a measure runs "just as they voted it". Should a vote name the form that was read?
2. **A mover can veto a majority.** Dan moves a 500 kg limit. The other three skippers vote for it, and
   they and the scientist say ready. He corrects it to 501 kg and says ready, which ends the year. It
   got 0 votes, and they had no time to vote again. So an opponent can move a popular measure first,
   and then sink it. Should a correction make the skippers say ready again?
3. **A host who doesn't fish can cut the fleet off for an ally or a second account.** One skipper of
   three ordered 150 tows and voted to close every bed, and the observer host ended the year at once.
   That boat alone earned $83,433, and all six beds closed. NOTES.md trusts such a host.
4. **A replay's true stock can be read while it's being played.** Bob replayed a finished game alone,
   while also in a three-boat replay of it. His own ledger, times three, gave that game's first stock
   on the Middle Ground to within one scallop at each age. NOTES.md allows this.
5. **A small fleet's report gives its orders away.** With one boat at sea, `GET /years` showed the
   others its exact 5,327 kg and each of its votes to close. NOTES.md allows this.
6. **Members can shut others out.** With 128 MB, twelve accounts at two addresses ended about 46,000
   empty years in under 20 s. Further years then got 507, and newcomers 503. Separately, eight accounts
   used up one address's writes, and a neighbor's orders got 429. README.md says to admit only members.

### What's called proved
In a scratch copy, `stet prove` passed with these three slips at once. The committed code has none of
them, and the tests weren't run on the copy.
- A motion may have a tow limit 100 above the game's terms. README.md called "within the terms" proved.
- A year's votes are counted for the previous year's motions. README.md didn't name that gap.
- Every vote carries over a correction. README.md named that gap, but also called it proved that a
  measure is one that a majority voted for.
