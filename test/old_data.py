#!/usr/bin/env python3
"""Plays a game to its end that was stored before the terms had `notice_seconds`.

The server of that time wrote data/before_notice.zip. In it, Ann hosts a two-year game as a skipper.
Year 1 is open, and Bob, the other skipper, has handed in 100 tows.
"""
import http.client
import json
import os
import subprocess
import time
import zipfile
from datetime import datetime
from pathlib import Path


def call(token, method, path, status, body=None):
    connection = http.client.HTTPConnection("127.0.0.1", int(os.environ["PORT"]))
    headers = {"content-type": "application/json"}
    if token:
        headers["authorization"] = f"Bearer {token}"

    connection.request(method, path, None if body is None else json.dumps(body), headers)
    reply = connection.getresponse()
    text = reply.read()
    assert reply.status == status, (path, reply.status, text)
    return json.loads(text) if text else None


def log_in(name):
    return call(None, "POST", "/login", 200, {"name": name, "password": "a long password"})["token"]


def play():
    ann, bob = log_in("ann"), log_in("bob")
    game = "/games/" + call(bob, "GET", "/games", 200)["games"][0]["id"]
    terms = call(bob, "GET", game, 200)["terms"]
    assert terms == {"years": 2, "tow_limit": 150, "smallest_ring_mm": 60, "notice_seconds": 300}

    notice = call(ann, "POST", f"{game}/years/1/end", 202)
    left = datetime.fromisoformat(notice["may_end_at"].replace("Z", "+00:00")).timestamp() - time.time()
    assert 270 < left <= 300, left

    for year in 1, 2:
        call(bob, "POST", f"{game}/years/{year}/ready", 204)
        call(ann, "POST", f"{game}/years/{year}/end", 204)

    assert call(bob, "GET", game, 200)["status"] == "finished"
    assert call(bob, "GET", f"{game}/logbook", 200)["entries"][0]["trips"][0]["tows"] == 100


with zipfile.ZipFile(Path(__file__).parent / "data" / "before_notice.zip") as stored:
    stored.extractall()

server = subprocess.Popen([os.environ["PROGRAM"]], stdout=subprocess.PIPE, stderr=subprocess.DEVNULL)
try:
    assert server.stdout.readline(), "the server didn't start"
    play()
finally:
    server.kill()
    server.wait()
