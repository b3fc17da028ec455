# The Scallop Grounds

The Scallop Grounds is a shared fishery game, in which a fishing association's members can try out
management ideas on an imaginary bay. It's a server with a JSON API, and it stores its own data.

Each turn is a year. Skippers choose where to dredge, what rings to use and which beds to vote closed,
while young scallops that they can't see drift, settle and grow. A scientist buys surveys and decides
which to share, and the fleet can vote in lasting measures, such as a catch limit. When the game is
over, everyone sees what really happened on the seabed, and can replay the same bay under other terms.

## Running it

Build the server and start it, from the top of the project.

    stet build
    tmp/main

It listens on http://127.0.0.1:8080, and saves to data/. Set `HOST`, `PORT` and `DATA` to change
those, and `HOSTS` to the names that it's reached by. Behind a proxy, set `STET_BEHIND_PROXY=https`,
or every player will count as one address, and share its limits on sign-ups and writes.

The service is meant for an association's own network, or to sit behind something that admits only
its members. "Known gaps", below, says why.

## A first game

With a new server running, paste this into another terminal. It needs Bash, curl and Python 3. Ann
signs up, plays one year alone, and reads her logbook and the debrief. Others would join before the
start, by sending one of the `codes` from the new game's reply to `POST /seats`.

```sh
field() { python3 -c "import json, sys; print(json.load(sys.stdin)['$1'])"; }
token=$(curl -s 127.0.0.1:8080/join --json '{"name": "ann", "password": "a long password"}' | field token)
ann() { path=$1; shift; curl -s "127.0.0.1:8080$path" -H "Authorization: Bearer $token" "$@"; echo; }

game=/games/$(ann /games --json '{"title": "Spring trial", "terms": {"years": 1}}' | field id)
ann $game/start -X POST
ann $game/years/1/orders -X PUT --json '{
  "ring_mm": 95,
  "tows": [{"bed": "middle_ground", "count": 40}, {"bed": "harbor_flats", "count": 20}],
  "vote_to_close": ["the_eddy"]
}'
ann $game/years/1/ready -X POST
ann $game/logbook
ann $game/debrief
```

## Voting in a catch limit

In the same terminal, Ann makes a second game, and moves to limit the Middle Ground to 500 kg a year,
for three years. Moving isn't voting, so her orders vote for it too. She's the only skipper, so that's
a majority.

```sh
game=/games/$(ann /games --json '{"title": "Quota trial"}' | field id)
ann $game/start -X POST
ann $game/years/1/motions --json '{"measure": "catch_limit", "bed": "middle_ground", "value": 500, "years": 3}'
ann $game/years/1/orders -X PUT --json '{"ring_mm": 95, "vote_for": [1]}'
ann $game/years/1/ready -X POST
ann $game/years/1/motions  # "votes_for": 1, "adopted": true
ann $game                  # `measures` has the limit, with "last_year": 4

ann $game/years/2/orders -X PUT --json '{"ring_mm": 95, "tows": [{"bed": "middle_ground", "count": 100}]}'
ann $game/years/2/ready -X POST
ann $game/years            # Year 2 landed at most 500 kg, and its limit has `season_tows`
ann $game/logbook          # She made that many of her 100 tows
```

## How a year goes

1. Skippers hand in sealed orders, which they can replace. The scientist surveys and shares. Any of
   them may make motions, and correct their own.
2. The year ends when every player is ready, or when it's ended early, which may take notice (below).
3. The boats fish, for as long as any catch limit lets them. A boat's effort on an age group is the
   tows that it makes times the part of that group that its rings keep. It lands
   `stock × its effort ÷ (the fleet's effort + the bed's area)`, rounded down.
4. Scallops die, naturally or crushed by dredges. The grown survivors spawn, and their larvae drift
   with the year's wind. Then every group ages, and the spat settle.
5. Each skipper's logbook gets their catch, sales and fuel. Beds that won a majority close for the
   next year only, and the motions that are adopted come into force.

Narrow rings and hard towing pay this year and cost the whole fleet later. Big scallops sell for
more by the kilogram, and a bed's future depends on the beds upstream of it.

## Ending a year early

A host who is a skipper has to give notice before ending a year on another player who isn't ready.
Their first `end` of that year only gives it, and answers 202 with `{"may_end_at": …}`, the UTC time
that's `notice_seconds` away. Everyone sees that time in the game. Before it, another `end` gets 409
`notice_running`, and from then on it ends the year, with 204. Notice never ends a year by itself, so
play goes on until someone does. It's for one year only, and lasts through a restart. Once all the
other players are ready, `end` works at once, as it always does for a host who is an observer or the
scientist.

While the host is the only player who isn't ready, any other skipper or the scientist may send `end`.
Otherwise they get 403 `not_your_role`. They always owe notice, and get the same replies as a host. A
year has one notice, whoever gave it. So a game can go on without its host, at one notice a year, but
this doesn't help if another player is missing too.

## Motions and measures

A skipper or the scientist may make six motions a year, and can't withdraw them. Each is
`{measure, bed?, value?, years}`, and its subject is its `measure` and `bed`.

| `measure` | `bed` | `value` |
|-|-|-|
| `closure` | needed | none |
| `catch_limit` | needed | kilograms of meat a year for the whole fleet, 1 to 10,000,000 |
| `smallest_ring` | none | millimeters, 60 to 120 |
| `tow_limit` | none | tows for each boat and year, 0 to 1,000 |

`years` is 1 to 10, or 0, with no value, to lift the subject's measure. A value that's looser than the
game's terms gets 409 `beyond_terms`, and a seventh motion gets 409 `too_many_motions`.

Skippers vote in secret, by listing motions' numbers in their orders' `vote_for`. An unknown number
gets 409 `no_such_motion`. A motion passes if more than half of all the game's skippers vote for it,
counting those in port. Of those that pass on one subject, one is adopted: most votes, then strictest
(a lift is least strict), then most years, then lowest number. From the next year it replaces its
subject's measure, even a stricter or longer one, and runs for its `years`.

The game's `measures` are those in force, each `{measure, bed?, value?, last_year}`. Orders that break
one get `ring_too_small`, `too_many_tows` or `bed_closed`. A bed is in `closed_beds` whether a measure
or `vote_to_close` closed it, and a lift doesn't undo that vote.

## Correcting a motion

While its year is open, a motion's mover may correct it by sending a whole new form, which is checked
as a new motion's is. Other players get 403 `not_your_motion`. The motion keeps its number, and gains
`corrections`, the number of times that it has changed. That isn't one of the mover's six.

A year's list of motions has an `edition`, which is the number of corrections made in that year. Orders
name the one that their skipper read as `motions_edition`, by default 0, and are shown with it unless
it's 0. A vote is for the form that its motion had in that edition, or for its first form if it was
moved later. If that isn't its form now, or the edition hasn't been reached, the orders get 409
`motion_changed`, and any earlier ones stand.

A vote counts only if the motion ends the year in that form. So after a correction, the skippers who
had voted for it no longer see that vote in their orders, and have to hand them in again with the new
edition if they want the new form. The mover isn't told whether there were any.

To give them time, a correction that changes a motion makes every skipper not ready, including the
mover, whoever has voted. Their orders stay in, and the scientist stays as she was. Once a year has
notice, every correction gets 409 `notice_given`, though new motions are still allowed. **A skipper who
says ready again without looking at the motions still loses that vote.**

## Catch limits

A catch limit refuses no orders, but may set a season on its bed. If the tows as ordered keep
within it, nobody is cut. Otherwise each boat makes its ordered tows there or `season_tows`, whichever
is fewer. That's the largest whole number at which the fleet's catch, counted in grams, is within the
limit, and it's 0 only if no other number is. Catch, fuel, crushing and the logbook go by the tows that
were made, and a boat that's left with none makes no trip there.

The year's report shows `season_tows` with each limit that cut a boat. Years that an earlier version
ended show `season_percent` instead, which is the part of its ordered tows that each boat made.

## Routes

Send `Authorization: Bearer TOKEN` on all but the first two rows. A refusal is
`{"error": CODE, "message": …}`. A write about a game that has an `Idempotency-Key` header is safe to
send again for a day. So the `end` that follows a notice needs a new key, or it gets the same 202.

| Route | Who | What |
|-|-|-|
| `GET /bay` | anyone | The beds, currents, age groups and prices |
| `POST /join`, `POST /login` | anyone | `{name, password}` gives a `token` |
| `POST /logout` | a member | Ends the session |
| `POST /games` | a member | `{title, role?, terms?, replay_of?}` makes a game, with the caller as host |
| `GET /games?from=&limit=` | a member | Their games. Pass a page's `next` as `from` |
| `POST /seats` | a member | `{code}` joins a game, as a skipper or as its scientist |

The host's `role` is `skipper` (the default), `scientist` or `observer`. `terms` has `years` (1 to
100, by default 15), `tow_limit` for each boat and year (up to 1,000, by default 150),
`smallest_ring_mm` (60 to 120, by default 60) and `notice_seconds` (30 to 604,800, by default 300).
`replay_of` is the id of a finished game.

These are under `/games/:id`, and only for those in that game.

| Route | Who | What |
|-|-|-|
| `GET` | all | The year, its `may_end_at` if it has notice, the closed beds, the measures and who is ready. The host also sees the codes |
| `POST /start` | host | Stocks the bay and opens year 1 |
| `PUT`, `GET /years/:year/orders` | skipper | `{ring_mm, tows: [{bed, count}], vote_to_close: [bed], vote_for?: [number], motions_edition?}` |
| `POST /years/:year/motions` | skipper, scientist | Makes a motion, and gives its `number` and who it's `by` |
| `PUT /years/:year/motions/:number` | its mover | Replaces the motion's form, and gives its `corrections` |
| `GET /years/:year/motions` | all | That year's `edition` and `motions`, with `votes_for` and `adopted` once it has ended |
| `POST /years/:year/ready` | skipper, scientist | Done with this year |
| `POST /years/:year/end` | host, or a player who waits only for the host | Ends the year (204), or gives notice (202) |
| `GET /logbook` | skipper | Their own catches, fuel and balance |
| `GET /years` | all | Each past year's wind, total landings, votes and measures, with any `season_tows` |
| `POST /years/:year/surveys` | scientist | `{bed, stations}` buys an estimate of each age group |
| `GET /surveys` | scientist | Their surveys and budget |
| `POST /surveys/:number/share` | scientist | `{note?}` shows a survey to the fleet |
| `GET /estimates` | all | The shared surveys |
| `GET /debrief` | all, once it's over | The standings, and each bed's true history |
| `GET /years/:year/ledger` | all, once it's over | Each age group's settlement, aging, death and catch |

## Known gaps

The game relies on its players' good faith in these ways.

- **Anyone who can reach the server can crowd others out.** Anyone may sign up, and neither games nor
  accounts are ever deleted. Writes are limited for each member and each address, but a few accounts at
  two addresses can still fill a small server's memory. So can one address if the server restarts, since
  that gives every allowance back. A few accounts can also use up the writes of an address that they
  share with others.
- **One person can hold several seats.** Each account that uses the skippers' code gets a boat and a
  vote, and its name may look just like another's. The host can't withdraw a code or remove a seat, so
  the only remedy is a new game.
- **A host who doesn't fish is trusted.** They can end a year at once, even to favor an ally or to keep
  skippers from voting again after a correction.
- **A mover can hold up a year.** Until someone gives notice, each of their corrections makes the
  skippers say ready again.
- **A game stalls if its host and another player both go missing.** No route resets a forgotten password.
- **A replay's stock is no secret.** Anyone who was in a finished game can read its first stock in its
  ledgers, and may replay it alone, even while playing in another replay of it. A replay's players are
  warned by `is_replay`.
- **A small fleet's report gives its orders away.** If only one or two boats sail, the totals show their
  landings and votes.

## What's proved, and what's only tested

`stet prove` checks the proofs, and `stet test --scripts` runs the tests.

### Proved

Where one of these is a rule in src/rules/, it's proved for every route, and checked again on every save.

- **The catch is shared fairly.** Each skipper who handed in orders, and nobody else, gets a logbook
  entry with their own ring and tows and just the catch that the formula gives. So handing in first
  gains nothing, and more effort never lands fewer of an age group. Wider rings never keep a larger
  part of one, and no ring keeps the two youngest.
- **The books add up.** The fleet takes no more than a bed holds, and nothing from a closed bed. Each
  age group changes by just the settlement, aging, death and catch in its ledger, and that catch is
  the logbooks'. A year's report has its true total, wind, closures, measures and votes. Logbook
  entries, ledgers, reports and surveys are never edited or removed.
- **A catch limit holds to the gram.** It sets a season only if the tows as ordered would go over it,
  and then the longest that's within it. Tows are cut only to the season that the report stores, so
  no boat is cut while another makes more than it on that bed.
- **Orders keep to the rules.** Only their skipper changes them, and only in the open year. They keep
  to the terms, measures and closures, and name no motion or edition that doesn't exist yet.
- **Only a vote closes a bed or changes a measure.** Both happen only as a year ends. Next year's
  closed beds are just those that won the vote or that a measure closes. Motions are adopted by a
  majority of all the skippers, as described above, and a measure runs as its motion's last form says,
  until it's replaced or the game ends. A motion gets only votes that were cast for its number, and
  all of them if it was never corrected.
- **A motion is its mover's.** Only a player makes one and only its mover corrects it, both in the
  open year and after a check against the terms. It keeps its number and its earlier forms. A
  correction leaves the year open, with no notice and no skipper ready, and making a skipper not
  ready in that way is all that's ever done to someone else's seat.
- **Nobody is cut off without notice,** except by a host who doesn't fish. Only the host gives notice
  or ends a year early, or else a player who is waiting for nobody but the host. Notice is for the
  full `notice_seconds`, is never moved or withdrawn, and goes when its year ends.
- **A game runs its course.** It keeps its host, its terms, and its bay's size and random seed. It takes
  no players after the start, moves on one recorded year at a time, and finishes with its last. A
  replay is of a finished game that its host was in, and has that game's seed.
- **Surveys aren't doctored.** Only the scientist buys one, at its listed price. Once shared, it shows
  what was found, can't be withdrawn, and changes only in its note.
- **Reading a game shows no secret.** Beyond the yearly reports, the shared surveys and a finished game's
  debrief and ledgers, no `GET` under `/games/:id` tells anything of the true stock, or of anyone else's
  orders, logbook or surveys, even when it refuses. Outsiders are always refused. Hidden data is read
  only for its owner, by the referee (src/referee.stet) or by the rules.
- **Every write about a game passes a rate limit** before it saves.

### Checked on every save, but not proved

The scientist stays within the grant, and a member hosts at most 1,000 games.

### Only tested

Among the tests, generated games of three boats are compared with a plain version of the rules, from
request to reply. Every route is also tried in pairs of worlds that differ only in one secret.

- **Requests and replies.** It's only tested that a good request is accepted, that what's saved is what
  was sent, and that replies show it rightly. The same goes for the order of refusals, who may start a
  game, the limits on seats, motions and writes, races, and surviving a crash.
- **The bay's figures.** The proofs accept any deaths, aging and settlement that add up, so their sizes
  and the larvae's drift are only tested. So are the first stock, the wind, the part of an age group
  that a ring keeps and a survey's price, which the proofs take from the game's own code.
- **Money and science.** Sales, fuel, balances, standings and the debrief's histories are only tested,
  and so is how well a survey measures its own bed.
- **Finding motions.** Finding a year's motions by their numbers, and the form that one had in an
  edition, is only tested. So is which votes are taken or count after a correction, and that the check
  against the terms refuses a looser motion.
- **Ending a year.** It's only tested that a year does end when it may, even with one member missing,
  and that a player is marked ready only by saying so.
- **Other secrets.** It's only tested that writes give no secret away, that only the host sees the
  codes, and that `GET /games` shows only the caller's games. The pairs of worlds try corrections with
  just a few forms. Those for orders and the stock leave out `end`, which is meant to publish totals.

### Where the proofs stop

- They trust the store, sign-in and the server's clock, so setting that forward would cut notice short.
  They say nothing of a request that panics, which saves nothing.
- Those about secrets cover the nine routes in src/privacy.stet, and a new route that only reads fails
  them until it's named there. They trust each handler to send what its function there returns. They
  don't cover timing, a write that copies a secret into a public table or tests an exact guess at one,
  or what can be worked out from what's published ("Known gaps").
