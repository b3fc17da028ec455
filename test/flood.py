#!/usr/bin/env python3
"""Floods a server that has 128 MB with years that nobody fishes, each of which stores a ledger for
good. The flood comes first from one account, and then from many at one address. A second such
server is flooded with orders that vote for every motion. Other people's games have to go on.
"""
import http.client
import json
import os
import subprocess
from concurrent.futures import ThreadPoolExecutor

HALL, HARBOR = "192.0.2.1", "198.51.100.1"


class Refused(Exception):
    pass


class Member:
    def __init__(self, name, address):
        self.connection = http.client.HTTPConnection("127.0.0.1", int(os.environ["PORT"]))
        self.headers = {"content-type": "application/json", "x-forwarded-for": address}
        token = self.post("/join", {"name": name, "password": "a long password"})["token"]
        self.headers["authorization"] = f"Bearer {token}"

    def send(self, method, path, body):
        self.connection.request(method, path, None if body is None else json.dumps(body), self.headers)
        reply = self.connection.getresponse()
        text = reply.read()
        if reply.status >= 300:
            raise Refused(reply.status, path, text)
        return json.loads(text) if text else None

    def post(self, path, body=None):
        return self.send("POST", path, body)

    def start_game(self):
        game = "/games/" + self.post("/games", {"title": "Spring", "terms": {"years": 100}})["id"]
        self.post(f"{game}/start")
        return game


def flood(member):
    try:
        while True:
            game = member.start_game()
            for year in range(1, 101):
                member.post(f"{game}/years/{year}/end")
    except Refused as refusal:
        assert refusal.args[0] == 429, refusal


def play(member):
    game = member.start_game()
    for year in range(1, 16):
        orders = {"ring_mm": 90, "tows": [{"bed": "the_eddy", "count": 10}]}
        member.send("PUT", f"{game}/years/{year}/orders", orders)
        member.post(f"{game}/years/{year}/ready")


def flood_with_years():
    flood(Member("vandal", HALL))
    play(Member("neighbor", HALL))

    gang = [Member(f"vandal{n}", HALL) for n in range(16)]
    with ThreadPoolExecutor(len(gang)) as pool:
        list(pool.map(flood, gang))


def flood_with_votes():
    gang = [Member(f"vandal{n}", HALL) for n in range(100)]
    made = gang[0].post("/games", {"title": "Spring", "terms": {"years": 100}})
    game = f"/games/{made['id']}"
    for member in gang[1:]:
        member.post("/seats", {"code": made["codes"]["skipper"]})
    gang[0].post(f"{game}/start")

    orders = {"ring_mm": 90, "vote_for": list(range(1, 6 * len(gang) + 1))}
    try:
        for year in range(1, 101):
            for member in gang * 6:
                member.post(f"{game}/years/{year}/motions", {"measure": "tow_limit", "years": 0})
            for member in gang:
                member.send("PUT", f"{game}/years/{year}/orders", orders)
                member.post(f"{game}/years/{year}/ready")
    except Refused as refusal:
        assert refusal.args[0] == 429, refusal


for attack in flood_with_years, flood_with_votes:
    server = subprocess.Popen(
        [os.environ["PROGRAM"]],
        stdout=subprocess.PIPE,
        stderr=subprocess.DEVNULL,
        env={**os.environ, "DATA": attack.__name__, "STET_MEMORY": "128M", "STET_BEHIND_PROXY": "http"},
    )
    try:
        assert server.stdout.readline(), "the server didn't start"
        attack()
        play(Member("stranger", HARBOR))
    finally:
        server.kill()
        server.wait()
