#!/usr/bin/env python3
"""The largest fleet makes all the motions that a year allows, votes for every one, and fishes under
the tightest catch limit on every bed. In a third year under those limits, every motion is corrected
many times after the skippers have voted and said ready. That's the slowest year's end that there is.
"""
from concurrent.futures import ThreadPoolExecutor

from harness import MAX_SKIPPERS, list_beds, print_slowest, running_server, set_sail, sign_up_largest_fleet

CORRECTIONS = 40  # of each motion, which is most of what the address may still write


def longest_tows(beds):
    """Each bed has a boat that orders all that it can there, so every season is tried."""
    spread = [{"bed": bed, "count": 166} for bed in beds]
    return [[{"bed": bed, "count": 1000}] for bed in beds] + [spread] * (MAX_SKIPPERS - len(beds))


def limit_catches(game, scientist, skippers, beds):
    players = [scientist, *skippers]
    numbers = list(range(1, 6 * len(players) + 1))
    for year in 1, 2:
        path = f"{game}/years/{year}"
        for at, player in enumerate(players):
            for bed in beds:
                motion = {"measure": "catch_limit", "bed": bed, "value": len(players) - at, "years": 10}
                player.post(f"{path}/motions", motion, 201)
        for skipper, tows in zip(skippers, longest_tows(beds)):
            skipper.put(f"{path}/orders", {"ring_mm": 60, "tows": tows, "vote_for": numbers * 20})
        for player in players:
            player.post(f"{path}/ready")

        motions = scientist.get(f"{path}/motions")["motions"]
        assert [motion["votes_for"] for motion in motions] == [MAX_SKIPPERS] * len(numbers)
        assert [motion["number"] for motion in motions if motion["adopted"]] == numbers[-6:]

    report = scientist.get(f"{game}/years")["years"][1]
    assert [(limit["value"], limit["season_tows"]) for limit in report["measures"]] == [(1, 0)] * 6
    assert report["fleet_meat_kg"] == 0


def correct_motions(game, scientist, skippers, beds):
    path, movers = f"{game}/years/3", [scientist, *skippers] * 6
    for mover in movers:
        mover.post(f"{path}/motions", {"measure": "tow_limit", "value": 0, "years": 1}, 201)
    numbers = list(range(1, len(movers) + 1))
    for skipper, tows in zip(skippers, longest_tows(beds)):
        skipper.put(f"{path}/orders", {"ring_mm": 60, "tows": tows, "vote_for": numbers})
        skipper.post(f"{path}/ready")

    def correct(number):
        # The even ones end in the form that was voted for.
        for tows in [*range(2, CORRECTIONS + 1), number % 2]:
            form = {"measure": "tow_limit", "value": tows, "years": 1}
            movers[number - 1].put(f"{path}/motions/{number}", form)

    with ThreadPoolExecutor(16) as pool:
        list(pool.map(correct, numbers))

    stale = skippers[0].get(f"{path}/orders")
    assert stale["vote_for"] == numbers[1::2]
    assert not any(player["is_ready"] for player in scientist.get(game)["players"])
    skippers[0].put(f"{path}/orders", stale)
    refusal = skippers[0].put(f"{path}/orders", {**stale, "vote_for": numbers[1::2] + [1]}, 409)
    assert refusal["error"] == "motion_changed"
    for player in [scientist, *skippers]:
        player.post(f"{path}/ready")
    motions = scientist.get(f"{path}/motions")["motions"]
    assert [motion["corrections"] for motion in motions] == [CORRECTIONS] * len(numbers)
    assert [motion["votes_for"] for motion in motions] == [0, MAX_SKIPPERS] * (len(numbers) // 2)


with running_server():
    scientist, skippers = sign_up_largest_fleet()
    game, beds = set_sail(skippers[0], skippers, scientist, tow_limit=1000), list_beds()
    limit_catches(game, scientist, skippers, beds)
    correct_motions(game, scientist, skippers, beds)
print_slowest()
