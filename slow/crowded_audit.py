#!/usr/bin/env python3
"""Audits the block of test/crowded.py. It takes about a minute, so the gate doesn't run it.

    stet build && DATA=$(mktemp -d) PROGRAM=tmp/main PORT=8081 URL=http://127.0.0.1:8081 slow/crowded_audit.py
"""
import sys
from itertools import islice
from pathlib import Path

sys.path.append(str(Path(__file__).resolve().parent.parent / "test"))
from client import BLOCK, LONG_AGO, MAX_EVENTS, Server, call, day, timed_get
from crowded import CARRIERS, DAYS, LINE, crowd_number, expected_periods


def check_first_changes(admin):
    """Every period but the first is a change since the block had no events."""
    rows = timed_get(admin, f"/blocks/{BLOCK}/changes?since={LONG_AGO}")["changes"]
    for row, (begins, ends, *answer) in zip(rows, islice(expected_periods(), 1, None), strict=True):
        assert tuple(row.values()) == (f"{BLOCK}{LINE:03}", begins, ends, "unassigned", None, *answer)
    assert len(timed_get(admin, f"/blocks/{BLOCK}/changes.csv?since={LONG_AGO}")) == 1 + DAYS


def check_void_after_bill(admin):
    """Each of the void key's days goes to the carrier of the day before, until it's taken back."""
    bill = timed_get(admin, f"/blocks/{BLOCK}/days?from=0000-01-01&until={day(DAYS)}")
    assert bill["carriers"] == [{"carrier": code, "served": MAX_EVENTS, "disputed": 0} for code in sorted(CARRIERS)]

    keys = f"/carriers/{CARRIERS[1]}/keys"
    void = f"{keys}/{call(admin, keys)['items'][0]['id']}/void"
    call(admin, void, method="POST")
    since_bill = f"/blocks/{BLOCK}/changes?since={bill['as_of']}"
    during = timed_get(admin, since_bill)
    rows = during["changes"]
    assert [(row["from"], row["until"], row["was_carrier"], row["carrier"]) for row in rows] == [
        (day(offset), day(offset + 1), CARRIERS[1], CARRIERS[0]) for offset in range(1, DAYS, len(CARRIERS))
    ]

    call(admin, void, method="DELETE")
    assert timed_get(admin, since_bill)["changes"] == []
    assert timed_get(admin, f"{since_bill}&as_of={during['as_of']}") == during


with Server() as server:
    crowd_number(server.admin)
    check_first_changes(server.admin)
    check_void_after_bill(server.admin)
