#!/usr/bin/env python3
"""Whatever the server accepts, it has to answer for. Many carriers spend their whole limits on one
number, which is the costliest place, and then each route that reads events must give its whole reply."""
from concurrent.futures import ThreadPoolExecutor

from client import BLOCK, MAX_EVENTS, Server, add_carrier, carriers_on, day, event, submit, timed_get

CARRIERS = [f"carrier-{i}".ljust(32, "x") for i in range(12)]
DAYS = len(CARRIERS) * MAX_EVENTS
LINE = 7


def whose_turn(offset):
    return CARRIERS[offset % len(CARRIERS)]


def crowd_number(admin):
    """The carriers take turns to port the number in, a day each."""
    keys = [add_carrier(admin, carrier) for carrier in CARRIERS]

    def take_turns(first):
        submit(keys[first], [event(LINE, offset) for offset in range(first, DAYS, len(keys))])

    with ThreadPoolExecutor(3) as pool:
        list(pool.map(take_turns, range(len(keys))))


def check_answer(admin, offset):
    expected = [whose_turn(offset) if line == LINE else None for line in range(1000)]
    assert carriers_on(admin, day(offset)) == expected


def expected_periods():
    days = [day(offset) for offset in range(DAYS)] + [None]
    yield (None, days[0], "unassigned", None)
    for offset in range(DAYS):
        yield (days[offset], days[offset + 1], "served", whose_turn(offset))


def check_history(admin):
    periods = timed_get(admin, f"/numbers/{BLOCK}{LINE:03}/history")["periods"]
    for period, expected in zip(periods, expected_periods(), strict=True):
        assert tuple(period.values()) == expected


def expected_rows():
    yield ["number", "from", "until", "status", "carrier"]
    for line in range(1000):
        for period in expected_periods() if line == LINE else [(None, None, "unassigned", None)]:
            # Every code here has a digit, so the sheet marks it as text.
            *cells, carrier = period
            yield [f"'{BLOCK}{line:03}", *(cell or "" for cell in cells), f"'{carrier}" if carrier else ""]


def check_sheet(admin):
    for row, expected in zip(timed_get(admin, f"/blocks/{BLOCK}/history.csv"), expected_rows(), strict=True):
        assert row == expected


def check_events(admin):
    items = timed_get(admin, f"/numbers/{BLOCK}{LINE:03}/events?limit=1000")["items"]
    assert len(items) == 1000


if __name__ == "__main__":
    with Server() as server:
        crowd_number(server.admin)
        check_answer(server.admin, DAYS - 1)
        check_history(server.admin)
        check_sheet(server.admin)
        check_events(server.admin)
