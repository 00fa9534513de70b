#!/usr/bin/env python3
"""Runs the built server with a number that many carriers have spent their whole limits on."""
from concurrent.futures import ThreadPoolExecutor

from client import BLOCK, MAX_EVENTS, add_carrier, call, day, event, start, submit, timed_get

CARRIERS = [f"carrier-{i}".ljust(32, "x") for i in range(6)]
DAYS = len(CARRIERS) * MAX_EVENTS
LINE = 7


def carrier_on(offset):
    return CARRIERS[offset % len(CARRIERS)]


def crowd_number(admin):
    """The carriers take turns to port the number in, a day each."""
    keys = [add_carrier(admin, carrier) for carrier in CARRIERS]

    def take_turns(first):
        submit(keys[first], [event(LINE, offset) for offset in range(first, DAYS, len(keys))])

    with ThreadPoolExecutor(3) as pool:
        list(pool.map(take_turns, range(len(keys))))


def check_answer(admin, offset):
    rows = timed_get(admin, f"/blocks/{BLOCK}/serving?on={day(offset)}")["numbers"]
    expected = [carrier_on(offset) if line == LINE else None for line in range(1000)]
    assert [row["carrier"] for row in rows] == expected


server = start()
try:
    admin = call(None, "/login", {"name": "root", "password": "a long password"})["token"]
    call(admin, "/blocks", {"block": BLOCK})
    crowd_number(admin)
    check_answer(admin, DAYS - 1)
finally:
    server.kill()
