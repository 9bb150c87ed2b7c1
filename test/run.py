#!/usr/bin/env python3
"""Drives the built server through a year, with the largest steps and pages that it allows.

The test runner sets PROGRAM and PORT, and starts this in an empty folder.
"""
import os
import socket
import subprocess
import time
from concurrent.futures import ThreadPoolExecutor

PROGRAM, PORT = os.environ["PROGRAM"], int(os.environ["PORT"])
TOKEN = os.urandom(16).hex()
LONGEST_STEP = 31 * 24 * 3600
servers = []


def start(speed):
    server = subprocess.Popen(
        [PROGRAM, "--listen", f"127.0.0.1:{PORT}", "--speed", speed, "--start", "2027-01-01T00:00:00Z"],
        env={**os.environ, "TOKENS": f"utility:{TOKEN}"},
        stdout=subprocess.PIPE,
    )
    servers.append(server)
    assert server.stdout.readline().startswith(b"listening on")
    return server


class Client:
    def __init__(self):
        self.stream = socket.create_connection(("127.0.0.1", PORT), timeout=60).makefile("rw")
        self.ask(f"LOGIN {TOKEN}")

    def ask(self, request):
        """Returns the reply's records, each as a dictionary of its fields."""
        print(request, file=self.stream, flush=True)
        status, count = self.stream.readline().split()
        assert status == "OK", f"{request}: {count}"
        lines = [self.stream.readline() for _ in range(int(count))]
        return [dict(field.split("=") for field in line.split()[1:]) for line in lines]

    def by_number(self):
        rows = []
        while page := self.ask(f"INTERVALS {len(rows) + 1} 1000"):
            rows += page
        return rows

    def by_time(self):
        rows, after = [], ""
        while page := self.ask(f"RANGE 1970-01-01T00:00:00Z 9999-01-01T00:00:00Z {after}"):
            rows += page
            after = page[-1]["number"]
        return rows


def sums(records):
    return {
        (tariff, field): sum(int(record[field]) for record in records if record["tariff"] == tariff)
        for tariff in ["off_peak", "shoulder", "peak"]
        for field in ["import_wh", "export_wh"]
    }


def audit(client):
    """Checks the totals against the intervals that they were read with, and returns those."""
    *totals, open_interval = client.ask("TOTALS")
    rows = client.by_number()[: int(open_interval["number"]) - 1]
    assert sums(rows + [open_interval]) == sums(totals)
    return rows


def check_longest_timer(client):
    client.ask(f"DISCONNECT {LONGEST_STEP}")
    client.ask(f"RUN {LONGEST_STEP - 1}")
    assert client.ask("STATUS")[0]["reconnect_in"] == "1"
    client.ask(f"DISCONNECT {LONGEST_STEP}")
    client.ask(f"RUN {LONGEST_STEP}")
    assert client.ask("STATUS")[0]["supply"] == "connected"


def main():
    server = start("0")
    client = Client()
    bills = []
    for month in range(1, 13):
        client.ask(f"RUN {LONGEST_STEP}")
        client.ask(f"OUTAGE {LONGEST_STEP if month == 6 else 1000}")
        bills.append(client.ask(f"CLOSE {month}"))
        client.ask(f"SETCLOCK {2027 + month // 12}-{month % 12 + 1:02}-01T00:00:07Z")

    check_longest_timer(client)
    rows = audit(client)
    assert len(rows) > 13 * 31 * 96 and all(sums(rows).values())
    assert client.by_time() == sorted(rows, key=lambda row: row["start"])
    for heading, *usage in bills:
        billed = rows[int(heading["first_interval"]) - 1 :][: int(heading["intervals"])]
        assert sums(billed) == sums(usage)
        # The peak is at least any interval's average, give or take a carried watt-hour.
        assert int(heading["peak_w"]) >= 4 * (max(int(row["import_wh"]) for row in billed) - 1)

    second = subprocess.run([PROGRAM, "--listen", "127.0.0.1:0"], timeout=30)
    assert second.returncode == 3, "a second server shared the data"

    # After a kill, collectors audit the meter together while it runs at full speed.
    server.kill()
    server.wait()
    server = start("3600")
    deadline = time.monotonic() + 30
    while not Client().ask(f"INTERVALS {len(rows) + 4} 1"):
        assert time.monotonic() < deadline, "the meter doesn't run by itself"
        time.sleep(0.2)
    with ThreadPoolExecutor(4) as pool:
        for later in pool.map(lambda _: audit(Client()), range(4)):
            assert later[: len(rows)] == rows and "outage" in later[len(rows)]["flags"]

    server.terminate()
    assert server.wait(30) == 0


try:
    main()
finally:
    for started in servers:
        started.kill()
