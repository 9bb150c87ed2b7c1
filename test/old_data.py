#!/usr/bin/env python3
"""Starts the built server on data from before the event log.

old/before-the-log.tar.gz is what a version with no log saved after DISCONNECT and RUN 1000, with
--speed 0 --start 2027-06-01T06:45:00Z.
"""
import subprocess
from pathlib import Path

from harness import LONGEST_STEP, Client, number, running_server

POWER_DOWN = "event number=1 at=2027-06-01T07:01:40Z interval=2 kind=power_down"
RECONNECT = "event number=2 at=2027-06-01T07:01:41Z interval=2 kind=reconnect by=utility"
DISCONNECT = "event number=3 at=2027-06-01T07:01:41Z interval=2 kind=disconnect by=utility"


def check_no_events_are_made_up(client):
    assert client.ask("EVENTS 1 10") == [POWER_DOWN]
    assert client.ask("INTERVALS 1 1")[0].endswith(" flags=disconnected")
    assert client.ask("WHY 1") == [] and client.ask("WHY 2") == [POWER_DOWN]
    assert "reconnect_in" not in client.ask("STATUS")[0]

    assert client.ask("DISCONNECT") == [] and client.ask("RECONNECT") == []
    assert client.ask("WHY 2") == [POWER_DOWN]
    assert client.ask("EVENTS 2 10") == [RECONNECT]


def check_new_flags_are_explained(client):
    assert client.ask("EVENTS 1 10") == [POWER_DOWN, RECONNECT, DISCONNECT]
    assert client.ask("WHY 1") == []
    open_interval = number(client.ask("TOTALS")[-1])
    assert open_interval > 31 * 96
    for interval in range(2, open_interval + 1):
        assert client.ask(f"WHY {interval}") == [POWER_DOWN, DISCONNECT]


def main():
    subprocess.run(["tar", "-xzf", Path(__file__).parent / "old/before-the-log.tar.gz"], check=True)
    with running_server():
        client = Client().log_in()
        check_no_events_are_made_up(client)
        assert client.ask("DISCONNECT") == [] and client.ask(f"OUTAGE {LONGEST_STEP}") == []

    with running_server():
        check_new_flags_are_explained(Client())


main()
