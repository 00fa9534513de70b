"""What the scripts use to start the built server and call it."""
import csv
import io
import json
import os
import subprocess
import time
import urllib.request
from datetime import date, timedelta

# The longest names make the largest requests and replies.
BLOCK = "999999999999"
MAX_BATCH = 1000
MAX_EVENTS = 100_000
LONG_AGO = "2020-01-01T00:00:00Z"


def start():
    admin = {"ADMIN_NAME": "root", "ADMIN_PASSWORD": "a long password"}
    server = subprocess.Popen([os.environ["PROGRAM"]], env=os.environ | admin, stdout=subprocess.PIPE)
    assert server.stdout.readline(), "the server didn't start"
    return server


def call(token, path, body=None, method=None):
    headers = {"content-type": "application/json"}
    if token:
        headers["authorization"] = f"Bearer {token}"
    data = None if body is None else json.dumps(body, indent=4).encode()
    request = urllib.request.Request(os.environ["URL"] + path, data, headers, method=method)
    with urllib.request.urlopen(request, timeout=60) as reply:
        text = reply.read().decode("utf-8-sig")
    if reply.status == 204:
        return None
    return list(csv.reader(io.StringIO(text))) if ".csv" in path else json.loads(text)


def timed_get(token, path):
    began = time.monotonic()
    reply = call(token, path)
    print(f"{time.monotonic() - began:6.3f} s  GET {path}")
    return reply


def issue_key(admin, carrier):
    return call(admin, f"/carriers/{carrier}/keys", {"label": "porting system"})


def add_carrier(admin, carrier):
    call(admin, "/carriers", {"carrier": carrier})
    return issue_key(admin, carrier)["key"]


def day(offset):
    return str(date(2000, 1, 1) + timedelta(offset))


def event(line, offset, action="port_in", version=1):
    return {"number": f"{BLOCK}{line:03}", "effective": day(offset), "action": action, "version": version}


def submit(key, events, block=BLOCK):
    for at in range(0, len(events), MAX_BATCH):
        batch = events[at:at + MAX_BATCH]
        assert call(key, f"/blocks/{block}/events", {"events": batch})["stored"] == len(batch)
