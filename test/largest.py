#!/usr/bin/env python3
"""Plays the largest game that the limits allow on the built server: 100 skippers for 100 years,
with every bed worked and the whole grant spent. All its players share one address, and have to stay
within their allowance of writes. Then it kills the server, and reads the game back. Next,
a skipper hosts the same fleet, and gives it the longest notice, and is then given the same. Last, the
fleet makes all the motions that a year allows, votes for every one, and fishes under the tightest catch
limit on every bed. In a third year, every motion is corrected many times after the skippers have voted
and said ready.
"""
import http.client
import json
import os
import subprocess
import threading
import time
from concurrent.futures import ThreadPoolExecutor

SKIPPERS, YEARS = 100, 100
CORRECTIONS = 40  # of each motion, which is most of what the address may still write
connections = threading.local()
slowest = {}


def start():
    server = subprocess.Popen(
        [os.environ["PROGRAM"]], stdout=subprocess.PIPE, stderr=subprocess.DEVNULL
    )
    assert server.stdout.readline(), "the server didn't start"
    return server


def call(token, method, path, body=None, status=None):
    if getattr(connections, "open", None) is None:
        connections.open = http.client.HTTPConnection("127.0.0.1", int(os.environ["PORT"]))
    headers = {"content-type": "application/json"}
    if token:
        headers["authorization"] = f"Bearer {token}"

    began = time.monotonic()
    connections.open.request(method, path, None if body is None else json.dumps(body), headers)
    reply = connections.open.getresponse()
    text = reply.read()
    route = path.rstrip("/0123456789").rsplit("/", 1)[1]
    slowest[route] = max(slowest.get(route, 0), time.monotonic() - began)

    assert reply.status == status if status else reply.status < 300, (path, reply.status, text)
    return json.loads(text) if text else None


def sign_up(name):
    return call(None, "POST", "/join", {"name": name, "password": "a long password"})["token"]


def play():
    scientist = sign_up("scientist")
    *skippers, latecomer = [sign_up(f"skipper{n}") for n in range(SKIPPERS + 1)]
    terms = {"years": YEARS, "tow_limit": 1000}
    made = call(scientist, "POST", "/games", {"title": "𝄞" * 80, "role": "scientist", "terms": terms})
    game, invitation = f"/games/{made['id']}", {"code": made["codes"]["skipper"]}
    for skipper in skippers:
        call(skipper, "POST", "/seats", invitation)
    assert call(latecomer, "POST", "/seats", invitation, 409)["error"] == "role_full"
    call(scientist, "POST", f"{game}/start")

    beds = [bed["bed"] for bed in call(None, "GET", "/bay")["beds"]]
    budget = 0
    with ThreadPoolExecutor(16) as pool:
        for year in range(1, YEARS + 1):
            path = f"{game}/years/{year}"

            def hand_in(boat):
                # The last year is a rush, with as many tows as the terms allow.
                count = 166 if year == YEARS else 1 + boat % 20
                tows = [{"bed": bed, "count": count} for bed in beds]
                call(skippers[boat], "PUT", f"{path}/orders", {"ring_mm": 60 + boat % 61, "tows": tows})
                call(skippers[boat], "POST", f"{path}/ready")

            list(pool.map(hand_in, range(SKIPPERS)))
            budget += 15_000
            while budget >= 1_500:
                bought = call(scientist, "POST", f"{path}/surveys", {"bed": "harbor_flats", "stations": 1})
                call(scientist, "POST", f"{game}/surveys/{bought['number']}/share", {"note": "𝄞" * 500})
                budget -= bought["survey"]["cost"]
            call(scientist, "POST", f"{path}/end")

    return game, scientist, skippers


def set_sail(terms, scientist, skippers):
    host, *others = skippers
    made = call(host, "POST", "/games", {"title": "Another", "terms": terms})
    game = f"/games/{made['id']}"
    for skipper in others:
        call(skipper, "POST", "/seats", {"code": made["codes"]["skipper"]})
    call(scientist, "POST", "/seats", {"code": made["codes"]["scientist"]})
    call(host, "POST", f"{game}/start")
    return game


def give_notice(scientist, skippers):
    host, *others = skippers
    game = set_sail({"notice_seconds": 604_800}, scientist, skippers)
    notice = call(host, "POST", f"{game}/years/1/end", status=202)
    for player in [scientist, *others]:
        assert call(host, "POST", f"{game}/years/1/end", status=409)["error"] == "notice_running"
        assert call(player, "GET", game)["may_end_at"] == notice["may_end_at"]
        call(player, "POST", f"{game}/years/1/ready")
    call(host, "POST", f"{game}/years/1/end", status=204)

    for player in [scientist, *others]:
        call(player, "POST", f"{game}/years/2/end", status=403)
        call(player, "POST", f"{game}/years/2/ready")
    call(scientist, "POST", f"{game}/years/2/end", status=202)
    for player in others:
        assert call(player, "POST", f"{game}/years/2/end", status=409)["error"] == "notice_running"


def longest_tows():
    """Each bed has a boat that orders all that it can there, so every length of season is tried."""
    beds = [bed["bed"] for bed in call(None, "GET", "/bay")["beds"]]
    spread = [{"bed": bed, "count": 166} for bed in beds]
    return [[{"bed": bed, "count": 1000}] for bed in beds] + [spread] * (SKIPPERS - len(beds))


def limit_catches(scientist, skippers):
    game = set_sail({"tow_limit": 1000}, scientist, skippers)
    beds = [bed["bed"] for bed in call(None, "GET", "/bay")["beds"]]
    players = [scientist, *skippers]
    numbers = list(range(1, 6 * len(players) + 1))
    for year in 1, 2:
        path = f"{game}/years/{year}"
        for at, player in enumerate(players):
            for bed in beds:
                motion = {"measure": "catch_limit", "bed": bed, "value": len(players) - at, "years": 10}
                call(player, "POST", f"{path}/motions", motion, 201)
        for skipper, tows in zip(skippers, longest_tows()):
            call(skipper, "PUT", f"{path}/orders", {"ring_mm": 60, "tows": tows, "vote_for": numbers * 20})
        for player in players:
            call(player, "POST", f"{path}/ready")

        motions = call(scientist, "GET", f"{path}/motions")["motions"]
        assert [motion["votes_for"] for motion in motions] == [SKIPPERS] * len(numbers)
        assert [motion["number"] for motion in motions if motion["adopted"]] == numbers[-6:]

    report = call(scientist, "GET", f"{game}/years")["years"][1]
    assert [(limit["value"], limit["season_tows"]) for limit in report["measures"]] == [(1, 0)] * 6
    assert report["fleet_meat_kg"] == 0
    return game


def correct_motions(game, scientist, skippers):
    path, movers = f"{game}/years/3", [scientist, *skippers] * 6
    for mover in movers:
        call(mover, "POST", f"{path}/motions", {"measure": "tow_limit", "value": 0, "years": 1}, 201)
    numbers = list(range(1, len(movers) + 1))
    for skipper, tows in zip(skippers, longest_tows()):
        call(skipper, "PUT", f"{path}/orders", {"ring_mm": 60, "tows": tows, "vote_for": numbers})
        call(skipper, "POST", f"{path}/ready")

    def correct(number):
        # The even ones end in the form that was voted for.
        for tows in [*range(2, CORRECTIONS + 1), number % 2]:
            form = {"measure": "tow_limit", "value": tows, "years": 1}
            call(movers[number - 1], "PUT", f"{path}/motions/{number}", form, 200)

    with ThreadPoolExecutor(16) as pool:
        list(pool.map(correct, numbers))

    assert call(skippers[0], "GET", f"{path}/orders")["vote_for"] == numbers[1::2]
    assert not any(player["is_ready"] for player in call(scientist, "GET", game)["players"])
    stale = call(skippers[0], "GET", f"{path}/orders")
    call(skippers[0], "PUT", f"{path}/orders", stale, 200)
    refusal = call(skippers[0], "PUT", f"{path}/orders", {**stale, "vote_for": numbers[1::2] + [1]}, 409)
    assert refusal["error"] == "motion_changed"
    for player in [scientist, *skippers]:
        call(player, "POST", f"{path}/ready")
    motions = call(scientist, "GET", f"{path}/motions")["motions"]
    assert [motion["corrections"] for motion in motions] == [CORRECTIONS] * len(numbers)
    assert [motion["votes_for"] for motion in motions] == [0, SKIPPERS] * (len(numbers) // 2)


def check(game, scientist, skippers):
    assert call(scientist, "GET", game)["status"] == "finished"
    assert call(scientist, "GET", f"{game}/surveys")["budget"] == 0
    assert len(call(skippers[0], "GET", f"{game}/estimates")["estimates"]) == 10 * YEARS
    assert len(call(skippers[0], "GET", f"{game}/years")["years"]) == YEARS

    logbooks = [call(skipper, "GET", f"{game}/logbook") for skipper in skippers]
    standings = call(scientist, "GET", f"{game}/debrief")["standings"]
    assert [row["balance"] for row in standings] == sorted((log["balance"] for log in logbooks), reverse=True)

    for year in range(YEARS):
        for at, bed in enumerate(call(scientist, "GET", f"{game}/years/{year + 1}/ledger")["beds"]):
            for age, line in enumerate(bed["ages"]):
                landed = sum(log["entries"][year]["trips"][at]["caught_by_age"][age] for log in logbooks)
                assert landed == line["caught"] <= line["opening"]


server = start()
try:
    players = play()
    server.kill()
    server.wait()
    connections.open = None
    server = start()
    check(*players)
    give_notice(*players[1:])
    correct_motions(limit_catches(*players[1:]), *players[1:])
    print("slowest, in ms:", {route: round(1000 * s) for route, s in slowest.items()})
finally:
    server.kill()
    server.wait()
