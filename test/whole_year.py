#!/usr/bin/env python3
"""Drives the built server through a year, with the largest steps and pages that it allows."""
import subprocess
import time
from concurrent.futures import ThreadPoolExecutor

from harness import LONGEST_STEP, PROGRAM, Client, fields, number, running_server


def sums(records):
    rows = [fields(record) for record in records]
    return {
        (tariff, field): sum(int(row[field]) for row in rows if row["tariff"] == tariff)
        for tariff in ["off_peak", "shoulder", "peak"]
        for field in ["import_wh", "export_wh"]
    }


def audit(client):
    """Checks the totals against the intervals that they were read with, and returns those."""
    *totals, open_interval = client.ask("TOTALS")
    intervals = client.pages(lambda last: f"INTERVALS {last + 1} 1000")[: number(open_interval) - 1]
    assert sums(intervals + [open_interval]) == sums(totals)
    return intervals


def run_year(client):
    """Returns each month's bill."""
    bills = []
    for month in range(1, 13):
        client.ask(f"RUN {LONGEST_STEP}")
        client.ask(f"OUTAGE {LONGEST_STEP if month == 6 else 1000}")
        bills.append(client.ask(f"CLOSE {month}"))
        client.ask(f"SETCLOCK {2027 + month // 12}-{month % 12 + 1:02}-01T00:00:07Z")
    return bills


def check_longest_timer(client):
    client.ask(f"DISCONNECT {LONGEST_STEP}")
    client.ask(f"RUN {LONGEST_STEP - 1}")
    assert fields(client.ask("STATUS")[0])["reconnect_in"] == "1"
    client.ask(f"DISCONNECT {LONGEST_STEP}")
    client.ask(f"RUN {LONGEST_STEP}")
    assert fields(client.ask("STATUS")[0])["supply"] == "connected"


def check_range(client, intervals):
    all_time = "1970-01-01T00:00:00Z 9999-01-01T00:00:00Z"
    by_time = client.pages(lambda last: f"RANGE {all_time} {last or ''}")
    assert by_time == sorted(intervals, key=lambda interval: fields(interval)["start"])


def check_bill(bill, intervals):
    heading, usage = fields(bill[0]), bill[1:]
    billed = intervals[int(heading["first_interval"]) - 1 :][: int(heading["intervals"])]
    assert sums(billed) == sums(usage)

    # The peak is at least any interval's average, give or take a carried watt-hour.
    most = max(int(fields(interval)["import_wh"]) for interval in billed)
    assert int(heading["peak_w"]) >= 4 * (most - 1)


def check_audits_while_running(earlier):
    """Collectors audit the meter together, once it has gone past the intervals in `earlier`."""
    deadline = time.monotonic() + 30
    while not Client().log_in().ask(f"INTERVALS {len(earlier) + 4} 1"):
        assert time.monotonic() < deadline, "the meter doesn't run by itself"
        time.sleep(0.2)
    with ThreadPoolExecutor(4) as pool:
        for later in pool.map(lambda _: audit(Client().log_in()), range(4)):
            assert later[: len(earlier)] == earlier
            assert "outage" in fields(later[len(earlier)])["flags"]


def main():
    with running_server():
        client = Client().log_in()
        bills = run_year(client)
        check_longest_timer(client)
        intervals = audit(client)
        assert len(intervals) > 13 * 31 * 96 and all(sums(intervals).values())
        check_range(client, intervals)
        for bill in bills:
            check_bill(bill, intervals)

        second = subprocess.run([PROGRAM, "--listen", "127.0.0.1:0"], timeout=30)
        assert second.returncode == 3, "a second server shared the data"

    with running_server(speed=3600) as server:
        check_audits_while_running(intervals)
        server.terminate()
        assert server.wait(30) == 0


main()
