# The Scallop Grounds

A shared fishery game, served as a JSON API. Each turn is a year. Skippers choose where to dredge,
what rings to use and which beds to vote closed, while young scallops that they can't see drift,
settle and grow. A scientist buys surveys and decides which to share, and the fleet can vote in lasting
measures, such as a catch limit. When the game is over, everyone sees what really happened on the
seabed, and can replay the same bay under other terms.

## Running it

    stet build
    tmp/main

It listens on http://127.0.0.1:8080, and saves to data/. Set `HOST`, `PORT` and `DATA` to change
those, and `HOSTS` to the names that it's reached by. Behind a proxy, set `STET_BEHIND_PROXY=https`,
or every player will count as one address, and share its limits on sign-ups and writes.

The service is meant for an association's own network, or to sit behind something that admits only
its members. "Known gaps", below, says why.

## A first game

Ann plays one year alone. Others would join before the start, by sending one of the `codes` from
the new game's reply to `POST /seats`.

```sh
field() { python3 -c "import json, sys; print(json.load(sys.stdin)['$1'])"; }
token=$(curl -s 127.0.0.1:8080/join --json '{"name": "ann", "password": "a long password"}' | field token)
ann() { path=$1; shift; curl -s "127.0.0.1:8080$path" -H "Authorization: Bearer $token" "$@"; echo; }

game=/games/$(ann /games --json '{"title": "Spring trial", "terms": {"years": 1}}' | field id)
ann $game/start -X POST
ann $game/years/1/orders -X PUT --json '{
  "ring_mm": 95,
  "tows": [{"bed": "middle_ground", "count": 40}, {"bed": "harbor_flats", "count": 20}],
  "vote_to_close": ["the_eddy"]
}'
ann $game/years/1/ready -X POST
ann $game/logbook
ann $game/debrief
```

## Voting in a catch limit

In a second game, Ann moves to limit the Middle Ground to 500 kg a year, for three years. Moving isn't
voting, so her orders vote for it too. She's the only skipper, so that's a majority.

```sh
game=/games/$(ann /games --json '{"title": "Quota trial"}' | field id)
ann $game/start -X POST
ann $game/years/1/motions --json '{"measure": "catch_limit", "bed": "middle_ground", "value": 500, "years": 3}'
ann $game/years/1/orders -X PUT --json '{"ring_mm": 95, "vote_for": [1]}'
ann $game/years/1/ready -X POST
ann $game/years/1/motions  # "votes_for": 1, "adopted": true
ann $game                  # `measures` has the limit, with "last_year": 4

ann $game/years/2/orders -X PUT --json '{"ring_mm": 95, "tows": [{"bed": "middle_ground", "count": 100}]}'
ann $game/years/2/ready -X POST
ann $game/years            # Year 2 landed at most 500 kg, and its limit has `season_tows`
ann $game/logbook          # She made that many of her 100 tows
```

## How a year goes

1. Skippers hand in sealed orders, which they can replace. The scientist surveys and shares. Any of
   them may make motions, and correct their own.
2. The year ends when every player is ready, or when it's ended early, which may take notice (below).
3. The boats fish, for as long as any catch limit lets them. A boat's effort on an age group is the
   tows that it makes times the part of that group that its rings keep. It lands
   `stock × its effort ÷ (the fleet's effort + the bed's area)`, rounded down.
4. Scallops die, naturally or crushed by dredges. The grown survivors spawn, and their larvae drift
   with the year's wind. Then every group ages, and the spat settle.
5. Each skipper's logbook gets their catch, sales and fuel. Beds that won a majority close for the
   next year, and the motions that are adopted come into force.

Narrow rings and hard towing pay this year and cost the whole fleet later. Big scallops sell for
more by the kilogram, and a bed's future depends on the beds upstream of it.

A host who is a skipper has to give notice before ending a year on another player who isn't ready.
Their first `end` of that year only gives it, and answers 202 with `{"may_end_at": …}`, the UTC time
that's `notice_seconds` away. Everyone sees that time in the game. Before it, another `end` gets 409
`notice_running`, and from then on it ends the year, with 204. Notice never ends a year by itself, so
play goes on until someone does. It's for one year only, and lasts through a restart. Once all the
other players are ready, `end` works at once, as it always does for a host who is an observer or the
scientist.

While the host is the only player who isn't ready, any other skipper or the scientist may send `end`.
Otherwise they get 403 `not_your_role`. They always owe notice, and get the same replies as a host. A
year has one notice, whoever gave it. So a game can go on without its host, at one notice a year, but
this doesn't help if another player is missing too.

## Motions and measures

A skipper or the scientist may make six motions a year, and can't withdraw them. Each is
`{measure, bed?, value?, years}`, and its subject is its `measure` and `bed`.

| `measure` | `bed` | `value` |
|-|-|-|
| `closure` | needed | none |
| `catch_limit` | needed | kilograms of meat a year for the whole fleet, 1 to 10,000,000 |
| `smallest_ring` | none | millimeters, 60 to 120 |
| `tow_limit` | none | tows for each boat and year, 0 to 1,000 |

`years` is 1 to 10, or 0, with no value, to lift the subject's measure. A value that's looser than the
game's terms gets 409 `beyond_terms`, and a seventh motion gets 409 `too_many_motions`.

Skippers vote in secret, by listing motions' numbers in their orders' `vote_for`. An unknown number
gets 409 `no_such_motion`. A motion passes if more than half of all the game's skippers vote for it,
counting those in port. Of those that pass on one subject, one is adopted: most votes, then strictest
(a lift is least strict), then most years, then lowest number. From the next year it replaces its
subject's measure, even a stricter or longer one, and runs for its `years`.

While its year is open, a motion's mover may correct it by sending a whole new form, which is checked
as a new motion's is. Other players get 403 `not_your_motion`. The motion keeps its number, and gains
`corrections`, the number of times that it has changed. That isn't one of the mover's six.

A year's list of motions has an `edition`, which is the number of corrections made in that year. Orders
name the one that their skipper read as `motions_edition`, by default 0, and are shown with it unless
it's 0. A vote is for the form that its motion had in that edition, or for its first form if it was
moved later. If that isn't its form now, or the edition hasn't been reached, the orders get 409
`motion_changed`, and any earlier ones stand.

A vote counts only if the motion ends the year in that form. So after a correction, the skippers who
had voted for it no longer see that vote in their orders, and have to hand them in again with the new
edition if they want the new form. The mover isn't told whether there were any.

To give them time, a correction that changes a motion makes every skipper not ready, including the
mover, whoever has voted. Their orders stay in, and the scientist stays as she was. Once a year has
notice, every correction gets 409 `notice_given`, though new motions are still allowed. **A skipper who
says ready again without looking at the motions still loses that vote.**

The game's `measures` are those in force, each `{measure, bed?, value?, last_year}`. Orders that break
one get `ring_too_small`, `too_many_tows` or `bed_closed`. A bed is in `closed_beds` whether a measure
or `vote_to_close` closed it, and a lift doesn't undo that vote.

A catch limit refuses no orders, but may shorten the season on its bed. If the tows as ordered keep
within it, nobody is cut. Otherwise each boat makes its ordered tows there or `season_tows`, whichever
is fewer. That's the largest whole number at which the fleet's catch, counted in grams, is within the
limit, and it's 0 only if no other number is. Catch, fuel, crushing and the logbook go by the tows that
were made, and a boat that's left with none makes no trip there.

The year's report shows `season_tows` with each limit that cut a boat. Years that an earlier version
ended show `season_percent` instead, which is the part of its ordered tows that each boat made.

## Routes

Send `Authorization: Bearer TOKEN` on all but the first two rows. A refusal is
`{"error": CODE, "message": …}`. A write about a game that has an `Idempotency-Key` header is safe to
send again for a day. So the `end` that follows a notice needs a new key, or it gets the same 202.

| Route | Who | What |
|-|-|-|
| `GET /bay` | anyone | The beds, currents, age groups and prices |
| `POST /join`, `POST /login` | anyone | `{name, password}` gives a `token` |
| `POST /logout` | a member | Ends the session |
| `POST /games` | a member | `{title, role?, terms?, replay_of?}` makes a game, with the caller as host |
| `GET /games?from=&limit=` | a member | Their games. Pass a page's `next` as `from` |
| `POST /seats` | a member | `{code}` joins a game, as a skipper or as its scientist |

The host's `role` is `skipper` (the default), `scientist` or `observer`. `terms` has `years` (1 to
100, by default 15), `tow_limit` for each boat and year (up to 1,000, by default 150),
`smallest_ring_mm` (60 to 120, by default 60) and `notice_seconds` (30 to 604,800, by default 300).
`replay_of` is the id of a finished game.

These are under `/games/:id`, and only for those in that game.

| Route | Who | What |
|-|-|-|
| `GET` | all | The year, its `may_end_at` if it has notice, the closed beds, the measures and who is ready. The host also sees the codes |
| `POST /start` | host | Stocks the bay and opens year 1 |
| `PUT`, `GET /years/:year/orders` | skipper | `{ring_mm, tows: [{bed, count}], vote_to_close: [bed], vote_for?: [number], motions_edition?}` |
| `POST /years/:year/motions` | skipper, scientist | Makes a motion, and gives its `number` and who it's `by` |
| `PUT /years/:year/motions/:number` | its mover | Replaces the motion's form, and gives its `corrections` |
| `GET /years/:year/motions` | all | That year's `edition` and `motions`, with `votes_for` and `adopted` once it has ended |
| `POST /years/:year/ready` | skipper, scientist | Done with this year |
| `POST /years/:year/end` | host, or a player who waits only for the host | Ends the year (204), or gives notice (202) |
| `GET /logbook` | skipper | Their own catches, fuel and balance |
| `GET /years` | all | Each past year's wind, total landings, votes and measures, with any `season_tows` |
| `POST /years/:year/surveys` | scientist | `{bed, stations}` buys an estimate of each age group |
| `GET /surveys` | scientist | Their surveys and budget |
| `POST /surveys/:number/share` | scientist | `{note?}` shows a survey to the fleet |
| `GET /estimates` | all | The shared surveys |
| `GET /debrief` | all, once it's over | The standings, and each bed's true history |
| `GET /years/:year/ledger` | all, once it's over | Each age group's settlement, aging, death and catch |

## Known gaps

The game relies on its players' good faith in these ways.

- **Anyone who can reach the server can crowd others out.** Anyone may sign up, and neither games nor
  accounts are ever deleted. Writes are limited for each member and each address, but a few accounts at
  two addresses can still fill a small server's memory. So can one address if the server restarts, since
  that gives every allowance back. A few accounts can also use up the writes of an address that they
  share with others.
- **One person can hold several seats.** Each account that uses the skippers' code gets a boat and a
  vote, and its name may look just like another's. The host can't withdraw a code or remove a seat, so
  the only remedy is a new game.
- **A host who doesn't fish is trusted.** They can end a year at once, even to favor an ally or to keep
  skippers from voting again after a correction.
- **A mover can hold up a year.** Until someone gives notice, each of their corrections makes the
  skippers say ready again.
- **A game stalls if its host and another player both go missing.** No route resets a forgotten password.
- **A replay's stock is no secret.** Anyone who was in a finished game can read its first stock in its
  ledgers, and may replay it alone, even while playing in another replay of it. A replay's players are
  warned by `is_replay`.
- **A small fleet's report gives its orders away.** If only one or two boats sail, the totals show their
  landings and votes.

## What's proved, and what isn't

**Proved** of the simulation, for any stock and orders, whenever it completes a year:
- Each boat's catch follows the formula above, so its place among the orders makes no difference,
  and it never lands fewer of an age group than a boat that put less effort on it.
- The fleet takes no more of an age group than the bed holds, and nothing from a closed bed.
- Each age group's count changes by exactly its recorded settlement, aging, death and catch.
- A bed is closed just when more of the orders are for that than against, or a measure closes it.
- A catch limit sets a season only if the tows as ordered would go over it, and then the most tows
  that keep within it.
- Wider rings never keep a larger part of an age group, and none keep the two youngest.

**Proved** of every change that any route saves, and checked again as it's saved (`State.rules`):
- Each skipper who handed in orders gets a logbook entry for the year, with their own ring and tows
  and just the catch that the formula gives them. Nobody else gets one, and a closed bed yields nothing.
- The fleet never lands more from a bed than its catch limit, to the gram. Only a catch limit cuts
  tows, and only down to the `season_tows` that the year's report stores. So no boat is left fewer tows
  than it ordered while another makes more than it on that bed.
- Only a skipper or the scientist makes a motion, and only its mover changes it, both in the open year.
  It keeps its number, its earlier forms are kept, and nobody votes for it before it's made.
- Each new or corrected motion is checked against the game's terms, so that it's never looser. That
  the check itself is right is only tested. Orders keep to the terms whatever a measure says.
- A motion gets only the votes that were cast for its number, and all of them if it was never
  corrected. Orders that are saved name no edition that hasn't been reached. Finding the form that a
  motion had in an edition is only tested, and so is which votes are taken or count after a correction.
- A correction leaves its year open, with no notice and no skipper ready. Nothing else changes another
  player's seat, and a correction only makes a skipper not ready.
- Motions are adopted on their votes as "Motions and measures" says. A measure starts, changes or ends
  early only by a motion whose number more than half of all the skippers voted for. It follows that
  motion's last form, and runs from the next year for its years, unless it's replaced or the game ends.
- The stock changes only along with a ledger, which matches the stock before and after, adds up, and
  has the catch that the logbooks have. The year's report has that ledger's total, and the year's true
  wind, closures, measures and votes.
- Logbook entries, ledgers, yearly reports and surveys are never edited or removed.
- A bed opens or closes only as a year ends. Next year's closed beds are just those that won the vote
  or that a measure closes.
- A game keeps its host and terms, takes no players after the start, moves on one recorded year at a
  time, and finishes with its last. Its bay keeps its size, and the random seed that sets its first
  stock and its weather.
- Only a host who doesn't fish ends a year on another player who isn't ready, except at or after the
  year's `may_end_at`. Nobody but the host ends one on any player other than the host.
- Notice is given only by the host, or by a player while nobody but the host isn't ready. Its
  `may_end_at` is `notice_seconds` from then. It's never moved or withdrawn, and goes when its year ends.
- A replay is of a finished game that its host was in, and has that game's seed.
- Only a skipper changes their orders, only for the open year, and within the terms, measures
  and closures.
- Only the scientist buys a survey, at its listed price. Once shared it shows what was found, and
  only its note can change.

**Proved** of what's hidden:
- Beyond the published totals and shared surveys, a `GET` under `/games/:id` tells nothing of the true
  stock, the ledgers, or anyone else's orders or logbook, even when it refuses. Only the scientist
  learns of unshared surveys. The debrief and the ledgers are left out of this once the game is over.
- Someone who isn't in the game gets a refusal from each of those `GET`s.
- Hidden data is read only for its owner, by the code that runs the game (src/referee.stet), or by
  the checks on each save.

**Proved** of every route but sign-up, login and logout: it passes a rate limit before it saves. The
limits themselves are only tested.

**Where the proofs stop:**
- They trust the store and sign-in, and say nothing of a request that panics, which saves nothing.
- Notice is timed by the server's clock, so setting that forward would cut it short.
- They don't show that a good request is accepted, or that the orders or the motion saved are the
  ones sent. That includes the edition that orders name.
- Finding a year's motions by their numbers is only tested. So are the wind, a survey's price and the
  part of an age group that a ring keeps. The proofs take all of those from the game's own code.
- A secret may still be worked out. If only one or two boats sail, the totals give away their landings
  and votes. A finished game's ledgers give away the first stock of any replay of it.
- The proofs about `GET`s cover the nine routes listed in src/privacy.stet. A new route that only
  reads fails the proof until it's named there. They trust each handler to send what its function
  there returns, and don't cover timing, the replies to writes, or a write that copies a secret into
  a public table or tests an exact guess at one.

**Only checked on every save:** the scientist stays within the grant, and a member hosts at most 1,000
games.

**Only tested:**
- Sales, fuel, balances and standings. Generated games of three boats are compared with a plain
  version of the rules, which also covers their catches, closures, motions, corrections and measures
  from request to reply.
- The limit of six motions, and how replies show motions, corrections, measures and seasons.
- That no route, read or write, gives away orders, logbooks, unshared surveys or the true stock. Each
  is played in two worlds that differ only in that secret. Ending a year is left out for orders and
  the stock, since it's meant to publish the totals and the wind. Corrections are tried with a few
  chosen forms, and other writes with generated ones.
- The first stock, and how many scallops die, age and settle. The proofs accept any numbers that add
  up, and don't tie the larvae's drift to the reported wind.
- That a survey measures its own bed, its accuracy, and the debrief's histories.
- That only the host sees the codes, and that no reply, even to `GET /games`, shows a game that the
  caller isn't in.
- That a year does end when it may, even with one member missing, the replies about notice, and that a
  player is marked ready only by saying so.
- Who may start a game, the limits on seats, races, and surviving crashes.
