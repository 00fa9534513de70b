#!/usr/bin/env python3
"""Runs the built server with a block that three carriers have filled to their limits."""
from concurrent.futures import ThreadPoolExecutor

from client import BLOCK, LONG_AGO, MAX_EVENTS, Server, add_carrier, call, carriers_on, day, event, refusal, submit, timed_get

ACME, BELL, CORA = (name.ljust(32, "x") for name in ("acme", "bell", "cora"))


def check_corrections_race_readers(admin, keys):
    """On real cores, the answer after each correction has it, while others fill the cache."""
    call(admin, "/blocks", {"block": "1212555"})
    path = "/blocks/1212555/serving?on=2030-01-01"
    with ThreadPoolExecutor(4) as pool:
        for offset in range(60):
            carrier = (ACME, BELL)[offset % 2]
            readers = [pool.submit(call, admin, path) for _ in range(4)]
            submit(keys[carrier], [event(0, offset) | {"number": "1212555000"}], "1212555")
            assert call(admin, path)["numbers"][0]["carrier"] == carrier
            for reader in readers:
                reader.result()


def fill_block(keys):
    """Acme and Bell swap every number daily for 200 days, and report the newest first. Then Cora
    gains and releases the last number on alternate days, and restates one port 50,000 times."""
    events = {
        ACME: [event(line, offset) for offset in range(198, -1, -2) for line in range(1000)],
        BELL: [event(line, offset) for offset in range(199, 0, -2) for line in range(1000)],
        CORA: [event(999, 200 + i, ("port_in", "release")[i % 2]) for i in range(50_000)]
        + [event(999, 200, version=2 + i) for i in range(50_000)],
    }
    assert all(len(own) == MAX_EVENTS for own in events.values())
    with ThreadPoolExecutor(3) as pool:
        list(pool.map(lambda carrier: submit(keys[carrier], events[carrier]), events))
    assert refusal(keys[ACME], f"/blocks/{BLOCK}/events", {"events": [event(0, 500)]}) == (409, "too_many_events")


def check_full_block(admin):
    assert carriers_on(admin, day(100)) == [ACME] * 1000
    for _ in range(2):  # The second answer is remembered.
        assert carriers_on(admin, "9999-12-31") == [BELL] * 999 + [None]
    assert len(timed_get(admin, f"/numbers/{BLOCK}999/history")["periods"]) == 1 + 200 + 50_000
    assert len(timed_get(admin, f"/numbers/{BLOCK}999/events?limit=1000")["items"]) == 1000
    rows = timed_get(admin, f"/blocks/{BLOCK}/history.csv")
    assert len(rows) == 1 + 1000 * 201 + 50_000
    assert rows[2] == [f"'{BLOCK}000", day(0), day(1), "served", ACME]

    # Four of the largest reads at once are all answered. More may get the library's 429.
    paths = [f"/blocks/{BLOCK}/serving?on={day(60_000 + i)}" for i in range(2)]
    with ThreadPoolExecutor(4) as pool:
        list(pool.map(lambda path: call(admin, path), paths + [f"/blocks/{BLOCK}/history.csv"] * 2))


def check_full_audit(admin):
    days = timed_get(admin, f"/blocks/{BLOCK}/days?from={day(0)}&until={day(200)}")
    assert [(row["carrier"], row["served"]) for row in days["carriers"]] == [(ACME, 100_000), (BELL, 100_000)]
    as_of = days["as_of"]
    assert timed_get(admin, f"/blocks/{BLOCK}/serving?on={day(100)}&as_of={as_of}")["numbers"][0]["carrier"] == ACME
    assert len(timed_get(admin, f"/blocks/{BLOCK}/history.csv?as_of={as_of}")) == 1 + 1000 * 201 + 50_000
    assert timed_get(admin, f"/blocks/{BLOCK}/changes?since={as_of}")["changes"] == []
    assert len(timed_get(admin, f"/blocks/{BLOCK}/changes?since={LONG_AGO}")["changes"]) == 1000 * 200 + 25_000


with Server() as server:
    keys = {carrier: add_carrier(server.admin, carrier) for carrier in (ACME, BELL, CORA)}
    check_corrections_race_readers(server.admin, keys)
    fill_block(keys)

    # The events are really on the disk.
    server.crash_and_restart()
    check_full_block(server.admin)
    check_full_audit(server.admin)
    server.stop_cleanly()
