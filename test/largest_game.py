#!/usr/bin/env python3
"""Plays the largest game that the limits allow: 100 skippers for 100 years, with every bed worked and
the whole grant spent. All its players share one address, and have to stay within their allowance of
writes. Then it kills the server, and reads the game back.
"""
from concurrent.futures import ThreadPoolExecutor

from harness import gather, list_beds, print_slowest, running_server, sign_up, sign_up_largest_fleet

YEARS = 100


def play(scientist, skippers):
    game = gather(scientist, skippers, scientist, title="𝄞" * 80, years=YEARS, tow_limit=1000)
    invitation = {"code": scientist.get(game)["codes"]["skipper"]}
    assert sign_up("latecomer").post("/seats", invitation, 409)["error"] == "role_full"
    scientist.post(f"{game}/start")

    beds, budget = list_beds(), 0
    with ThreadPoolExecutor(16) as pool:
        for year in range(1, YEARS + 1):
            path = f"{game}/years/{year}"

            def hand_in(boat):
                # The last year is a rush, with as many tows as the terms allow.
                count = 166 if year == YEARS else 1 + boat % 20
                tows = [{"bed": bed, "count": count} for bed in beds]
                skippers[boat].put(f"{path}/orders", {"ring_mm": 60 + boat % 61, "tows": tows})
                skippers[boat].post(f"{path}/ready")

            list(pool.map(hand_in, range(len(skippers))))
            budget += 15_000
            while budget >= 1_500:
                bought = scientist.post(f"{path}/surveys", {"bed": "harbor_flats", "stations": 1})
                scientist.post(f"{game}/surveys/{bought['number']}/share", {"note": "𝄞" * 500})
                budget -= bought["survey"]["cost"]
            scientist.post(f"{path}/end")

    return game


def read_back(game, scientist, skippers):
    assert scientist.get(game)["status"] == "finished"
    assert scientist.get(f"{game}/surveys")["budget"] == 0
    assert len(skippers[0].get(f"{game}/estimates")["estimates"]) == 10 * YEARS
    assert len(skippers[0].get(f"{game}/years")["years"]) == YEARS

    logbooks = [skipper.get(f"{game}/logbook") for skipper in skippers]
    standings = scientist.get(f"{game}/debrief")["standings"]
    assert [row["balance"] for row in standings] == sorted((log["balance"] for log in logbooks), reverse=True)

    for year in range(YEARS):
        for at, bed in enumerate(scientist.get(f"{game}/years/{year + 1}/ledger")["beds"]):
            for age, line in enumerate(bed["ages"]):
                landed = sum(log["entries"][year]["trips"][at]["caught_by_age"][age] for log in logbooks)
                assert landed == line["caught"] <= line["opening"]


with running_server():
    players = sign_up_largest_fleet()
    finished = play(*players)
with running_server():
    read_back(finished, *players)
print_slowest()
