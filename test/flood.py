#!/usr/bin/env python3
"""Floods a server that has 128 MB with years that nobody fishes, each of which stores a ledger for
good. The flood comes first from one account, and then from many at one address. A second such
server is flooded with orders that vote for every motion. Other people's games have to go on.
"""
from concurrent.futures import ThreadPoolExecutor
from contextlib import contextmanager

from harness import MAX_SKIPPERS, UnexpectedStatus, running_server, set_sail, sign_up

HALL, HARBOR = "192.0.2.1", "198.51.100.1"


@contextmanager
def until_out_of_writes():
    try:
        yield
    except UnexpectedStatus as refusal:
        assert refusal.status == 429, refusal


def flood(member):
    with until_out_of_writes():
        while True:
            game = set_sail(member, [member], years=100)
            for year in range(1, 101):
                member.post(f"{game}/years/{year}/end")


def play(member):
    game = set_sail(member, [member], years=100)
    for year in range(1, 16):
        orders = {"ring_mm": 90, "tows": [{"bed": "the_eddy", "count": 10}]}
        member.put(f"{game}/years/{year}/orders", orders)
        member.post(f"{game}/years/{year}/ready")


def flood_with_years():
    flood(sign_up("vandal", HALL))
    play(sign_up("neighbor", HALL))

    gang = [sign_up(f"vandal{n}", HALL) for n in range(16)]
    with ThreadPoolExecutor(len(gang)) as pool:
        list(pool.map(flood, gang))


def flood_with_votes():
    gang = [sign_up(f"vandal{n}", HALL) for n in range(MAX_SKIPPERS)]
    game = set_sail(gang[0], gang, years=100)
    orders = {"ring_mm": 90, "vote_for": list(range(1, 6 * len(gang) + 1))}
    with until_out_of_writes():
        for year in range(1, 101):
            for member in gang * 6:
                member.post(f"{game}/years/{year}/motions", {"measure": "tow_limit", "years": 0})
            for member in gang:
                member.put(f"{game}/years/{year}/orders", orders)
                member.post(f"{game}/years/{year}/ready")


for attack in flood_with_years, flood_with_votes:
    with running_server(DATA=attack.__name__, STET_MEMORY="128M", STET_BEHIND_PROXY="http"):
        attack()
        play(sign_up("stranger", HARBOR))
