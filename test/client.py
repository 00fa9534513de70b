"""What the scripts use to start the built server and call it."""
import csv
import io
import json
import os
import subprocess
import time
import urllib.error
import urllib.request
from datetime import date, timedelta

# The longest names make the largest requests and replies.
BLOCK = "999999999999"
MAX_BATCH = 1000
MAX_EVENTS = 100_000
LONG_AGO = "2020-01-01T00:00:00Z"
ROOT = {"name": "root", "password": "a long password"}


class Server:
    """The built server, with BLOCK registered and `admin` logged in. It's killed after a `with`."""

    def __enter__(self):
        self._start()
        try:
            self.admin = log_in(ROOT)
            call(self.admin, "/blocks", {"block": BLOCK})
        except BaseException:
            self._kill()
            raise
        return self

    def __exit__(self, *_):
        self._kill()

    def crash_and_restart(self):
        self._kill()
        self._start()

    def stop_cleanly(self):
        self.process.terminate()
        assert self.process.wait(30) == 0, "the server didn't stop cleanly"

    def _start(self):
        admin = {"ADMIN_NAME": ROOT["name"], "ADMIN_PASSWORD": ROOT["password"]}
        self.process = subprocess.Popen([os.environ["PROGRAM"]], env=os.environ | admin, stdout=subprocess.PIPE)
        assert self.process.stdout.readline(), "the server didn't start"

    def _kill(self):
        self.process.kill()
        self.process.wait()


def call(token, path, body=None, method=None):
    headers = {"content-type": "application/json"}
    if token:
        headers["authorization"] = f"Bearer {token}"
    data = None if body is None else json.dumps(body, indent=4).encode()
    request = urllib.request.Request(os.environ["URL"] + path, data, headers, method=method)
    with urllib.request.urlopen(request, timeout=60) as reply:
        text = reply.read().decode("utf-8-sig")
    if reply.status == 204:
        return None
    return list(csv.reader(io.StringIO(text))) if ".csv" in path else json.loads(text)


def timed_get(token, path):
    began = time.monotonic()
    reply = call(token, path)
    print(f"{time.monotonic() - began:6.3f} s  GET {path}")
    return reply


def refusal(token, path, body):
    """Returns the status and the `error` of a call that has to be refused."""
    try:
        call(token, path, body)
    except urllib.error.HTTPError as reply:
        return reply.code, json.load(reply)["error"]
    raise AssertionError(f"{path} wasn't refused")


def log_in(login):
    return call(None, "/login", login)["token"]


def add_analyst(admin):
    ann = {"name": "ann", "password": "another long password"}
    call(admin, "/members", ann)
    return log_in(ann)


def issue_key(admin, carrier):
    return call(admin, f"/carriers/{carrier}/keys", {"label": "porting system"})


def add_carrier(admin, carrier):
    call(admin, "/carriers", {"carrier": carrier})
    return issue_key(admin, carrier)["key"]


def day(offset):
    return str(date(2000, 1, 1) + timedelta(offset))


def event(line, offset, action="port_in", version=1):
    return {"number": f"{BLOCK}{line:03}", "effective": day(offset), "action": action, "version": version}


def submit(key, events, block=BLOCK):
    for at in range(0, len(events), MAX_BATCH):
        batch = events[at:at + MAX_BATCH]
        assert call(key, f"/blocks/{block}/events", {"events": batch})["stored"] == len(batch)


def receipt(**fields):
    """Returns a receipt, given the fields that aren't 0 or empty."""
    return {"stored": 0, "duplicates": 0, "overridden": [], "unmatched": []} | fields


def carriers_on(member, on):
    """Returns the carrier of each of BLOCK's numbers on a date, or None."""
    return [row["carrier"] for row in timed_get(member, f"/blocks/{BLOCK}/serving?on={on}")["numbers"]]
