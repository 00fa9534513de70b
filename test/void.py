#!/usr/bin/env python3
"""Voids keys that have used up their carrier's room, and checks that the carrier can carry on,
and that such a void can be taken back."""
import urllib.error

from client import BLOCK, MAX_BATCH, MAX_EVENTS, add_carrier, call, day, event, issue_key, start, submit

EVENTS_PATH = f"/blocks/{BLOCK}/events"


def refusal(token, path, body):
    try:
        call(token, path, body)
    except urllib.error.HTTPError as error:
        return error.code


def carriers_on(member, offset):
    return [row["carrier"] for row in call(member, f"/blocks/{BLOCK}/serving?on={day(offset)}")["numbers"]]


def check_void_gives_room_back(admin, analyst):
    add_carrier(admin, "acme")
    call(admin, "/carriers", {"carrier": "bell"})
    old, new = issue_key(admin, "bell"), issue_key(admin, "bell")
    path = f"/carriers/bell/keys/{old['id']}"
    submit(old["key"], [event(i % 1000, 0, version=2 + i) for i in range(MAX_EVENTS)])
    call(admin, path, method="DELETE")
    assert carriers_on(analyst, 0) == ["bell"] * 1000

    one_more = {"events": [event(0, 0)]}
    assert refusal(new["key"], EVENTS_PATH, one_more) == 409
    assert refusal(analyst, f"{path}/void", {}) == 403
    assert refusal(admin, f"{path}/void".replace("bell", "acme"), {}) == 404
    for _ in range(2):
        assert call(admin, f"{path}/void", method="POST") is None
    assert call(new["key"], EVENTS_PATH, one_more) == {"stored": 1, "duplicates": 0, "overridden": [], "unmatched": []}
    assert carriers_on(analyst, 0) == ["bell"] + [None] * 999

    # This leaves bell over its limit.
    assert call(admin, f"{path}/void", method="DELETE") is None
    assert carriers_on(analyst, 0) == ["bell"] * 1000
    assert refusal(new["key"], EVENTS_PATH, {"events": [event(0, 0), event(1, 0)]}) == 409
    assert call(new["key"], EVENTS_PATH, one_more) == {"stored": 0, "duplicates": 1, "overridden": [0], "unmatched": []}


def check_costliest_receipt(admin):
    """A receipt looks at each key that sent each of its numbers and dates, so the carrier's room is
    filled by many keys that all send the same ones, each at a lower version than the last."""
    call(admin, "/carriers", {"carrier": "cora"})
    keys = [issue_key(admin, "cora") for _ in range(MAX_EVENTS // MAX_BATCH)]
    for at, key in enumerate(keys):
        batch = {"events": [event(line, 1, version=len(keys) - at) for line in range(MAX_BATCH)]}
        assert call(key["key"], EVENTS_PATH, batch)["overridden"] == list(range(MAX_BATCH) if at else [])

    for key in keys[:-1]:
        call(admin, f"/carriers/cora/keys/{key['id']}/void", method="POST")
    assert call(keys[-1]["key"], EVENTS_PATH, batch) == {"stored": 0, "duplicates": MAX_BATCH, "overridden": [], "unmatched": []}


def check_costliest_withdrawals(admin):
    """One port-in lies under as many withdrawals as there's room for, on its date and the next."""
    key = add_carrier(admin, "dana")
    withdrawals = [event(0, 2 + i % 2, "withdraw", version=2 + i) for i in range(MAX_EVENTS - 1)]
    submit(key, [event(0, 2)] + withdrawals)
    receipt = call(key, EVENTS_PATH, {"events": withdrawals[:MAX_BATCH]})
    assert receipt["unmatched"] == list(range(1, MAX_BATCH, 2))


server = start()
try:
    admin = call(None, "/login", {"name": "root", "password": "a long password"})["token"]
    ann = {"name": "ann", "password": "another long password"}
    call(admin, "/members", ann)
    call(admin, "/blocks", {"block": BLOCK})
    check_void_gives_room_back(admin, call(None, "/login", ann)["token"])
    check_costliest_receipt(admin)
    check_costliest_withdrawals(admin)
finally:
    server.kill()
