#!/usr/bin/env python3
"""On real cores, an analyst counts March's days while a carrier submits without pause."""
from concurrent.futures import ThreadPoolExecutor
from datetime import datetime, timezone

from client import BLOCK, Server, add_analyst, add_carrier, call, submit

MARCH = f"/blocks/{BLOCK}/days?from=2026-03-01&until=2026-04-01"
NUMBERS = [f"{BLOCK}{line:03}" for line in range(1000)]


def now():
    return datetime.now(timezone.utc).isoformat(timespec="milliseconds").replace("+00:00", "Z")


def port_in_each(key, acknowledged):
    for number in NUMBERS:
        submit(key, [{"number": number, "effective": "2026-03-01", "action": "port_in"}])
        acknowledged.append(now())


def served(reply):
    return sum(row["served"] for row in reply["carriers"])


def ask_again(analyst, reply):
    assert call(analyst, f"{MARCH}&as_of={reply['as_of']}") == reply


def ask_meanwhile(analyst, acknowledged, picks_moment):
    replies = []
    for _ in range(200):
        count = len(acknowledged)
        reply = call(analyst, f"{MARCH}&as_of={now()}" if picks_moment else MARCH)
        assert served(reply) >= 31 * count and served(reply) + reply["unassigned"] == 31_000
        ask_again(analyst, reply)
        replies.append(reply)
    return replies


def check_against_stamps(analyst, replies, acknowledged):
    stamps = [call(analyst, f"/numbers/{number}/events")["items"][0]["received_at"] for number in NUMBERS]
    assert all(stamp <= at for stamp, at in zip(stamps, acknowledged)), "a stamp ran ahead of the clock"
    for reply in replies:
        assert served(reply) == 31 * sum(stamp <= reply["as_of"] for stamp in stamps)
        ask_again(analyst, reply)


with Server() as server:
    analyst, zeta = add_analyst(server.admin), add_carrier(server.admin, "zeta")

    acknowledged = []
    with ThreadPoolExecutor(2) as pool:
        askers = [pool.submit(ask_meanwhile, analyst, acknowledged, picks) for picks in (False, True)]
        port_in_each(zeta, acknowledged)
        replies = [reply for asker in askers for reply in asker.result()]
    check_against_stamps(analyst, replies, acknowledged)

    server.crash_and_restart()
    check_against_stamps(analyst, replies, acknowledged)
