#!/usr/bin/env python3
"""Plays on in games that earlier servers stored. In all but the last, Ann hosts as a skipper, and Bob
is the other skipper.

data/before_notice.zip is from before the terms had `notice_seconds`. The game has two years. Year 1
is open, and Bob has handed in 100 tows.

data/before_motions.zip is from before motions. The game has three years. Year 2 is open, with the
Eddy closed, and Bob has handed in 50 tows on the Middle Ground.

data/before_corrections.zip is from before a motion could be corrected. It has two games in year 1,
and in each Ann has moved a catch limit of 50 kg. "Moved" has no orders. In "Voted" she has moved a
tow limit too, and both skippers have voted for both.

data/before_editions.zip is from before orders named an edition, when a season was a percent. Hal hosts
as an observer, and year 3 is open. A limit of 1,000 kg on the Middle Ground cut year 2's season. Sue
has corrected a motion, and then Ann, Bob and Cara have voted for it, with 150, 20 and 20 tows there.
"""
import shutil
import time
import zipfile
from datetime import datetime
from pathlib import Path

from harness import log_in, running_server


def unpack(name):
    shutil.rmtree("data", ignore_errors=True)
    with zipfile.ZipFile(Path(__file__).parent / "data" / name) as stored:
        stored.extractall()


@running_server()
def play_with_notice():
    ann, bob = log_in("ann"), log_in("bob")
    game = "/games/" + bob.get("/games")["games"][0]["id"]
    terms = bob.get(game)["terms"]
    assert terms == {"years": 2, "tow_limit": 150, "smallest_ring_mm": 60, "notice_seconds": 300}

    notice = ann.post(f"{game}/years/1/end", status=202)
    left = datetime.fromisoformat(notice["may_end_at"].replace("Z", "+00:00")).timestamp() - time.time()
    assert 270 < left <= 300, left

    for year in 1, 2:
        bob.post(f"{game}/years/{year}/ready", status=204)
        ann.post(f"{game}/years/{year}/end", status=204)

    assert bob.get(game)["status"] == "finished"
    assert bob.get(f"{game}/logbook")["entries"][0]["trips"][0]["tows"] == 100


def play_with_motions():
    limit = {"measure": "catch_limit", "bed": "middle_ground", "value": 500}
    tows = [{"bed": "middle_ground", "count": 50}]

    with running_server():
        ann, bob = log_in("ann"), log_in("bob")
        game = "/games/" + bob.get("/games")["games"][0]["id"]
        shown = bob.get(game)
        assert (shown["year"], shown["measures"], shown["closed_beds"]) == (2, [], ["the_eddy"])
        [report] = bob.get(f"{game}/years")["years"]
        assert (report["measures"], report["fleet_meat_kg"]) == ([], 2846)
        assert bob.get(f"{game}/years/1/motions") == {"motions": [], "edition": 0}
        orders = bob.get(f"{game}/years/2/orders")
        assert orders == {"ring_mm": 90, "tows": tows, "vote_to_close": []}

        ann.post(f"{game}/years/2/motions", {**limit, "years": 5}, 201)
        for skipper in ann, bob:
            skipper.put(f"{game}/years/2/orders", {**orders, "vote_for": [1]})

    with running_server():
        for skipper in ann, bob:
            skipper.post(f"{game}/years/2/ready", status=204)

    with running_server():
        [motion] = bob.get(f"{game}/years/2/motions")["motions"]
        assert (motion["votes_for"], motion["adopted"]) == (2, True)
        assert bob.get(game)["measures"] == [{**limit, "last_year": 7}]
        bob.put(f"{game}/years/3/orders", orders)
        for skipper in ann, bob:
            skipper.post(f"{game}/years/3/ready", status=204)

    with running_server():
        report = bob.get(f"{game}/years")["years"][2]
        assert 0 < report["fleet_meat_kg"] <= 500 and report["measures"][0]["season_tows"] < 50
        shown = bob.get(game)
        assert (shown["status"], shown["measures"]) == ("finished", [])

        replay = "/games/" + bob.post("/games", {"title": "Again", "replay_of": shown["id"]}, 201)["id"]
        bob.post(f"{replay}/start", status=204)
        assert bob.get(replay)["measures"] == []


def play_with_corrections():
    form = {"measure": "catch_limit", "bed": "middle_ground", "value": 500, "years": 3}
    motion = {"number": 1, "by": "ann", **form}

    with running_server():
        ann, bob = log_in("ann"), log_in("bob")
        games = {game["title"]: "/games/" + game["id"] for game in bob.get("/games")["games"]}
        moved, voted = f"{games['Moved']}/years/1", f"{games['Voted']}/years/1"
        assert bob.get(f"{moved}/motions")["motions"] == [{**motion, "value": 50}]
        assert bob.get(f"{voted}/orders")["vote_for"] == [1, 2]
        for year in moved, voted:
            ann.put(f"{year}/motions/1", form)

    with running_server():
        assert bob.get(f"{moved}/motions")["motions"] == [{**motion, "corrections": 1}]
        assert bob.get(f"{voted}/orders")["vote_for"] == [2]
        ann.put(f"{voted}/orders", {"ring_mm": 90, "vote_for": [1, 2], "motions_edition": 1})
        for skipper in ann, bob:
            skipper.post(f"{voted}/ready", status=204)
        motions = bob.get(f"{voted}/motions")["motions"]
        assert [(motion["votes_for"], motion["adopted"]) for motion in motions] == [(1, False), (2, True)]


def play_with_editions():
    limit = {"measure": "catch_limit", "bed": "middle_ground", "value": 1000, "last_year": 4}
    unworked = {**limit, "bed": "the_eddy", "last_year": 2}

    def check_second_year():
        report = bob.get(f"{game}/years")["years"][1]
        assert report["measures"] == [{**limit, "season_percent": 5}, {**unworked, "season_percent": 100}]
        assert report["fleet_meat_kg"] == 895
        trips = [skipper.get(f"{game}/logbook")["entries"][1]["trips"] for skipper in (ann, bob)]
        assert [(trip["tows"], trip["meat_kg"], trip["fuel"]) for [trip] in trips] == [(7, 696, 4600), (1, 99, 2800)]

    with running_server():
        hal, ann, bob, cara = map(log_in, ["hal", "ann", "bob", "cara"])
        game = "/games/" + bob.get("/games")["games"][0]["id"]
        check_second_year()
        assert bob.get(f"{game}/years/3/motions")["edition"] == 1
        orders = bob.get(f"{game}/years/3/orders")
        assert (orders["vote_for"], orders["motions_edition"]) == ([1], 1)
        assert bob.put(f"{game}/years/3/orders", orders) == orders
        hal.post(f"{game}/years/3/end", status=204)

    with running_server():
        check_second_year()
        [motion] = bob.get(f"{game}/years/3/motions")["motions"]
        assert (motion["votes_for"], motion["adopted"]) == (3, True)
        report = bob.get(f"{game}/years")["years"][2]
        assert (report["measures"], report["fleet_meat_kg"]) == ([{**limit, "season_tows": 2}], 721)
        for skipper in ann, bob, cara:
            assert skipper.get(f"{game}/logbook")["entries"][2]["trips"][0]["tows"] == 2


unpack("before_notice.zip")
play_with_notice()
unpack("before_motions.zip")
play_with_motions()
unpack("before_corrections.zip")
play_with_corrections()
unpack("before_editions.zip")
play_with_editions()
