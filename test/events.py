#!/usr/bin/env python3
"""Starts the built server on data from before the event log, and grows it to ten years of history
and 100,000 events.

old/before-the-log.tar.gz is what the last version with no log saved after DISCONNECT and RUN 1000,
with --speed 0 --start 2027-06-01T06:45:00Z.

The test runner sets PROGRAM and PORT, and starts this in an empty folder.
"""
import os
import socket
import subprocess
import time
from concurrent.futures import ThreadPoolExecutor
from pathlib import Path

PROGRAM, PORT = os.environ["PROGRAM"], int(os.environ["PORT"])
TOKEN = os.urandom(16).hex()
LONGEST_NAME = "~" * 255
LONGEST_STEP = 31 * 24 * 3600
CALLERS, ROUNDS = 50, 1000
servers = []


def start():
    server = subprocess.Popen(
        [PROGRAM, "--listen", f"127.0.0.1:{PORT}", "--speed", "0"],
        env={**os.environ, "TOKENS": f"{LONGEST_NAME}:{TOKEN}"},
        stdout=subprocess.PIPE,
    )
    servers.append(server)
    assert server.stdout.readline().startswith(b"listening on")
    return server


class Client:
    def __init__(self):
        self.stream = socket.create_connection(("127.0.0.1", PORT), timeout=60).makefile("rw")
        assert self.ask(f"LOGIN {TOKEN}") == []

    def ask(self, request):
        """Returns the reply's records, or the reason that it was refused."""
        print(request, file=self.stream, flush=True)
        status, rest = self.stream.readline().split()
        return rest if status == "ERR" else [self.stream.readline()[:-1] for _ in range(int(rest))]

    def pages(self, request_after):
        """Reads every page. `request_after` makes the request for the one after an event."""
        rows = []
        while page := self.ask(request_after(number(rows[-1]) if rows else 0)):
            rows += page
        return rows


def number(record):
    return int(record.split()[1].removeprefix("number="))


def check_old_data(client):
    power_down = "event number=1 at=2027-06-01T07:01:40Z interval=2 kind=power_down"
    assert client.ask("EVENTS 1 10") == [power_down]
    assert client.ask("INTERVALS 1 1")[0].endswith(" flags=disconnected")
    assert client.ask("WHY 1") == [] and client.ask("WHY 2") == [power_down]
    assert "reconnect_in" not in client.ask("STATUS")[0]

    assert client.ask("DISCONNECT") == [] and client.ask("RECONNECT") == []
    assert client.ask("WHY 2") == [power_down]
    assert client.ask("EVENTS 2 10") == [
        "event number=2 at=2027-06-01T07:01:41Z interval=2 kind=reconnect by=" + "%7E" * 255
    ]


def log_events(caller):
    client = Client()
    for turn in range(ROUNDS):
        assert len(client.ask(f"SETCLOCK {2100 + caller}-01-01T00:00:0{turn % 2}Z")) == 1
        assert client.ask("RECONNECT") == "voltage_present"


def main():
    subprocess.run(["tar", "-xzf", Path(__file__).parent / "old/before-the-log.tar.gz"], check=True)
    server = start()
    client = Client()
    check_old_data(client)

    # Events 3 and 1 flag all ten years, and the rest fall in the interval that's open after them.
    for request in ["DISCONNECT", "GENERATOR ON"] + [f"OUTAGE {LONGEST_STEP}"] * 118:
        assert client.ask(request) == []
    client.ask("SETCLOCK 2099-01-01T00:00:00Z")
    with ThreadPoolExecutor(CALLERS) as pool:
        list(pool.map(log_events, range(CALLERS)))

    server.kill()
    server.wait()
    start()
    client = Client()
    events = client.pages(lambda last: f"EVENTS {last + 1} 1000")
    assert [number(event) for event in events] == list(range(1, 2 * CALLERS * ROUNDS + 5))
    last_interval = number(client.ask("TOTALS")[-1])
    assert last_interval > 10 * 365 * 96
    assert client.pages(lambda last: f"WHY {last_interval} {last or ''}") == [
        event for event in events if " kind=reconnect" not in event
    ]

    # These take well under a second, since none of them has to search the log.
    began = time.monotonic()
    for interval in range(3, last_interval, 100):
        assert client.ask(f"WHY {interval}") == [events[0], events[2]]
    for first in range(1, len(events), 100):
        assert client.ask(f"EVENTS {first} 1") == [events[first - 1]]
    assert time.monotonic() - began < 10


try:
    main()
finally:
    for started in servers:
        started.kill()
