#!/usr/bin/env python3
"""Voids keys that have used up their carrier's room, and checks that the carrier can carry on,
and that such a void can be taken back."""
from client import (
    BLOCK, MAX_BATCH, MAX_EVENTS, Server, add_analyst, add_carrier, call, carriers_on, day, event, issue_key, receipt,
    refusal, submit,
)

EVENTS_PATH = f"/blocks/{BLOCK}/events"


def check_void_gives_room_back(admin, analyst):
    add_carrier(admin, "acme")
    call(admin, "/carriers", {"carrier": "bell"})
    old, new = issue_key(admin, "bell"), issue_key(admin, "bell")
    path = f"/carriers/bell/keys/{old['id']}"
    submit(old["key"], [event(i % 1000, 0, version=2 + i) for i in range(MAX_EVENTS)])
    call(admin, path, method="DELETE")
    assert carriers_on(analyst, day(0)) == ["bell"] * 1000

    one_more = {"events": [event(0, 0)]}
    assert refusal(new["key"], EVENTS_PATH, one_more) == (409, "too_many_events")
    assert refusal(analyst, f"{path}/void", {}) == (403, "forbidden")
    assert refusal(admin, f"{path}/void".replace("bell", "acme"), {}) == (404, "not_found")
    for _ in range(2):
        assert call(admin, f"{path}/void", method="POST") is None
    assert call(new["key"], EVENTS_PATH, one_more) == receipt(stored=1)
    assert carriers_on(analyst, day(0)) == ["bell"] + [None] * 999

    # This leaves bell over its limit.
    assert call(admin, f"{path}/void", method="DELETE") is None
    assert carriers_on(analyst, day(0)) == ["bell"] * 1000
    assert refusal(new["key"], EVENTS_PATH, {"events": [event(0, 0), event(1, 0)]}) == (409, "too_many_events")
    assert call(new["key"], EVENTS_PATH, one_more) == receipt(duplicates=1, overridden=[0])


def check_costliest_receipt(admin):
    """A receipt looks at each key that sent each of its numbers and dates, so the carrier's room is
    filled by many keys that all send the same ones, each at a lower version than the last."""
    call(admin, "/carriers", {"carrier": "cora"})
    keys = [issue_key(admin, "cora") for _ in range(MAX_EVENTS // MAX_BATCH)]
    for at, key in enumerate(keys):
        batch = {"events": [event(line, 1, version=len(keys) - at) for line in range(MAX_BATCH)]}
        assert call(key["key"], EVENTS_PATH, batch)["overridden"] == list(range(MAX_BATCH) if at else [])

    for key in keys[:-1]:
        call(admin, f"/carriers/cora/keys/{key['id']}/void", method="POST")
    assert call(keys[-1]["key"], EVENTS_PATH, batch) == receipt(duplicates=MAX_BATCH)


def check_costliest_withdrawals(admin):
    """One port-in lies under as many withdrawals as there's room for, on its date and the next."""
    key = add_carrier(admin, "dana")
    withdrawals = [event(0, 2 + i % 2, "withdraw", version=2 + i) for i in range(MAX_EVENTS - 1)]
    submit(key, [event(0, 2)] + withdrawals)
    reply = call(key, EVENTS_PATH, {"events": withdrawals[:MAX_BATCH]})
    assert reply["unmatched"] == list(range(1, MAX_BATCH, 2))


with Server() as server:
    check_void_gives_room_back(server.admin, add_analyst(server.admin))
    check_costliest_receipt(server.admin)
    check_costliest_withdrawals(server.admin)
