#!/usr/bin/env python3
"""Plays on in games that earlier servers stored. In all but the last, Ann hosts as a skipper, and Bob
is the other skipper.

data/before_notice.zip is from before the terms had `notice_seconds`. The game has two years. Year 1
is open, and Bob has handed in 100 tows.

data/before_motions.zip is from before motions. The game has three years. Year 2 is open, with the
Eddy closed, and Bob has handed in 50 tows on the Middle Ground.

data/before_corrections.zip is from before a motion could be corrected. It has two games in year 1,
and in each Ann has moved a catch limit of 50 kg. "Moved" has no orders. In "Voted" she has moved a
tow limit too, and both skippers have voted for both.

data/before_editions.zip is from before orders named an edition, when a season was a percent. Hal hosts
as an observer, and year 3 is open. A limit of 1,000 kg on the Middle Ground cut year 2's season. Sue
has corrected a motion, and then Ann, Bob and Cara have voted for it, with 150, 20 and 20 tows there.
"""
import http.client
import json
import os
import shutil
import subprocess
import time
import zipfile
from contextlib import contextmanager
from datetime import datetime
from pathlib import Path


def unpack(name):
    shutil.rmtree("data", ignore_errors=True)
    with zipfile.ZipFile(Path(__file__).parent / "data" / name) as stored:
        stored.extractall()


@contextmanager
def running_server():
    server = subprocess.Popen([os.environ["PROGRAM"]], stdout=subprocess.PIPE, stderr=subprocess.DEVNULL)
    try:
        assert server.stdout.readline(), "the server didn't start"
        yield
    finally:
        server.kill()
        server.wait()


def call(token, method, path, status, body=None):
    connection = http.client.HTTPConnection("127.0.0.1", int(os.environ["PORT"]))
    headers = {"content-type": "application/json"}
    if token:
        headers["authorization"] = f"Bearer {token}"

    connection.request(method, path, None if body is None else json.dumps(body), headers)
    reply = connection.getresponse()
    text = reply.read()
    assert reply.status == status, (path, reply.status, text)
    return json.loads(text) if text else None


def log_in(name):
    return call(None, "POST", "/login", 200, {"name": name, "password": "a long password"})["token"]


@running_server()
def play_with_notice():
    ann, bob = log_in("ann"), log_in("bob")
    game = "/games/" + call(bob, "GET", "/games", 200)["games"][0]["id"]
    terms = call(bob, "GET", game, 200)["terms"]
    assert terms == {"years": 2, "tow_limit": 150, "smallest_ring_mm": 60, "notice_seconds": 300}

    notice = call(ann, "POST", f"{game}/years/1/end", 202)
    left = datetime.fromisoformat(notice["may_end_at"].replace("Z", "+00:00")).timestamp() - time.time()
    assert 270 < left <= 300, left

    for year in 1, 2:
        call(bob, "POST", f"{game}/years/{year}/ready", 204)
        call(ann, "POST", f"{game}/years/{year}/end", 204)

    assert call(bob, "GET", game, 200)["status"] == "finished"
    assert call(bob, "GET", f"{game}/logbook", 200)["entries"][0]["trips"][0]["tows"] == 100


def play_with_motions():
    limit = {"measure": "catch_limit", "bed": "middle_ground", "value": 500}
    tows = [{"bed": "middle_ground", "count": 50}]

    with running_server():
        ann, bob = log_in("ann"), log_in("bob")
        game = "/games/" + call(bob, "GET", "/games", 200)["games"][0]["id"]
        shown = call(bob, "GET", game, 200)
        assert (shown["year"], shown["measures"], shown["closed_beds"]) == (2, [], ["the_eddy"])
        [report] = call(bob, "GET", f"{game}/years", 200)["years"]
        assert (report["measures"], report["fleet_meat_kg"]) == ([], 2846)
        assert call(bob, "GET", f"{game}/years/1/motions", 200) == {"motions": [], "edition": 0}
        orders = call(bob, "GET", f"{game}/years/2/orders", 200)
        assert orders == {"ring_mm": 90, "tows": tows, "vote_to_close": []}

        call(ann, "POST", f"{game}/years/2/motions", 201, {**limit, "years": 5})
        for skipper in ann, bob:
            call(skipper, "PUT", f"{game}/years/2/orders", 200, {**orders, "vote_for": [1]})

    with running_server():
        for skipper in ann, bob:
            call(skipper, "POST", f"{game}/years/2/ready", 204)

    with running_server():
        [motion] = call(bob, "GET", f"{game}/years/2/motions", 200)["motions"]
        assert (motion["votes_for"], motion["adopted"]) == (2, True)
        assert call(bob, "GET", game, 200)["measures"] == [{**limit, "last_year": 7}]
        call(bob, "PUT", f"{game}/years/3/orders", 200, orders)
        for skipper in ann, bob:
            call(skipper, "POST", f"{game}/years/3/ready", 204)

    with running_server():
        report = call(bob, "GET", f"{game}/years", 200)["years"][2]
        assert 0 < report["fleet_meat_kg"] <= 500 and report["measures"][0]["season_tows"] < 50
        shown = call(bob, "GET", game, 200)
        assert (shown["status"], shown["measures"]) == ("finished", [])

        replay = "/games/" + call(bob, "POST", "/games", 201, {"title": "Again", "replay_of": shown["id"]})["id"]
        call(bob, "POST", f"{replay}/start", 204)
        assert call(bob, "GET", replay, 200)["measures"] == []


def play_with_corrections():
    form = {"measure": "catch_limit", "bed": "middle_ground", "value": 500, "years": 3}
    motion = {"number": 1, "by": "ann", **form}

    with running_server():
        ann, bob = log_in("ann"), log_in("bob")
        games = {game["title"]: "/games/" + game["id"] for game in call(bob, "GET", "/games", 200)["games"]}
        moved, voted = f"{games['Moved']}/years/1", f"{games['Voted']}/years/1"
        assert call(bob, "GET", f"{moved}/motions", 200)["motions"] == [{**motion, "value": 50}]
        assert call(bob, "GET", f"{voted}/orders", 200)["vote_for"] == [1, 2]
        for year in moved, voted:
            call(ann, "PUT", f"{year}/motions/1", 200, form)

    with running_server():
        assert call(bob, "GET", f"{moved}/motions", 200)["motions"] == [{**motion, "corrections": 1}]
        assert call(bob, "GET", f"{voted}/orders", 200)["vote_for"] == [2]
        call(ann, "PUT", f"{voted}/orders", 200, {"ring_mm": 90, "vote_for": [1, 2], "motions_edition": 1})
        for skipper in ann, bob:
            call(skipper, "POST", f"{voted}/ready", 204)
        motions = call(bob, "GET", f"{voted}/motions", 200)["motions"]
        assert [(motion["votes_for"], motion["adopted"]) for motion in motions] == [(1, False), (2, True)]


def play_with_editions():
    limit = {"measure": "catch_limit", "bed": "middle_ground", "value": 1000, "last_year": 4}
    unworked = {**limit, "bed": "the_eddy", "last_year": 2}

    def check_second_year():
        report = call(bob, "GET", f"{game}/years", 200)["years"][1]
        assert report["measures"] == [{**limit, "season_percent": 5}, {**unworked, "season_percent": 100}]
        assert report["fleet_meat_kg"] == 895
        trips = [call(skipper, "GET", f"{game}/logbook", 200)["entries"][1]["trips"] for skipper in (ann, bob)]
        assert [(trip["tows"], trip["meat_kg"], trip["fuel"]) for [trip] in trips] == [(7, 696, 4600), (1, 99, 2800)]

    with running_server():
        hal, ann, bob, cara = map(log_in, ["hal", "ann", "bob", "cara"])
        game = "/games/" + call(bob, "GET", "/games", 200)["games"][0]["id"]
        check_second_year()
        assert call(bob, "GET", f"{game}/years/3/motions", 200)["edition"] == 1
        orders = call(bob, "GET", f"{game}/years/3/orders", 200)
        assert (orders["vote_for"], orders["motions_edition"]) == ([1], 1)
        assert call(bob, "PUT", f"{game}/years/3/orders", 200, orders) == orders
        call(hal, "POST", f"{game}/years/3/end", 204)

    with running_server():
        check_second_year()
        [motion] = call(bob, "GET", f"{game}/years/3/motions", 200)["motions"]
        assert (motion["votes_for"], motion["adopted"]) == (3, True)
        report = call(bob, "GET", f"{game}/years", 200)["years"][2]
        assert (report["measures"], report["fleet_meat_kg"]) == ([{**limit, "season_tows": 2}], 721)
        for skipper in ann, bob, cara:
            assert call(skipper, "GET", f"{game}/logbook", 200)["entries"][2]["trips"][0]["tows"] == 2


unpack("before_notice.zip")
play_with_notice()
unpack("before_motions.zip")
play_with_motions()
unpack("before_corrections.zip")
play_with_corrections()
unpack("before_editions.zip")
play_with_editions()
