#!/usr/bin/env python3
"""A skipper hosts the largest fleet, gives it the longest notice, and is then given the same."""
from harness import print_slowest, running_server, set_sail, sign_up_largest_fleet

with running_server():
    scientist, skippers = sign_up_largest_fleet()
    host, *others = skippers
    game = set_sail(host, skippers, scientist, notice_seconds=604_800)

    notice = host.post(f"{game}/years/1/end", status=202)
    for player in [scientist, *others]:
        assert host.post(f"{game}/years/1/end", status=409)["error"] == "notice_running"
        assert player.get(game)["may_end_at"] == notice["may_end_at"]
        player.post(f"{game}/years/1/ready")
    host.post(f"{game}/years/1/end", status=204)

    for player in [scientist, *others]:
        player.post(f"{game}/years/2/end", status=403)
        player.post(f"{game}/years/2/ready")
    scientist.post(f"{game}/years/2/end", status=202)
    for player in others:
        assert player.post(f"{game}/years/2/end", status=409)["error"] == "notice_running"
print_slowest()
