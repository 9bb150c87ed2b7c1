#!/usr/bin/env python3
"""Grows the built server's data to ten years and 100,000 events, and reads it back after a kill."""
import time
from concurrent.futures import ThreadPoolExecutor

from harness import LONGEST_STEP, Client, Refused, fields, number, running_server

LONGEST_NAME = "~" * 255
CALLERS, ROUNDS = 50, 1000


def log_events(caller):
    """Logs a correction and a refusal in each round."""
    client = Client().log_in()
    for turn in range(ROUNDS):
        assert len(client.ask(f"SETCLOCK {2100 + caller}-01-01T00:00:0{turn % 2}Z")) == 1
        try:
            client.ask("RECONNECT")
        except Refused as refusal:
            assert str(refusal) == "voltage_present", refusal
        else:
            raise AssertionError("the switch closed onto the generator")


def grow(client):
    """Events 1 and 2 flag all ten years, and the rest fall in the interval that's open after."""
    for request in ["DISCONNECT", "GENERATOR ON"] + [f"OUTAGE {LONGEST_STEP}"] * 118:
        assert client.ask(request) == []
    client.ask("SETCLOCK 2099-01-01T00:00:00Z")
    with ThreadPoolExecutor(CALLERS) as pool:
        list(pool.map(log_events, range(CALLERS)))


def check_pages(client, events, open_interval):
    assert [number(event) for event in events] == list(range(1, 2 * CALLERS * ROUNDS + 4))
    assert fields(events[0])["by"] == "%7E" * 255
    assert client.pages(lambda last: f"WHY {open_interval} {last or ''}") == [
        event for event in events if fields(event)["kind"] != "reconnect_refused"
    ]


def check_lookups_are_quick(client, events, open_interval):
    """These take well under a second, since none of them has to search the log."""
    began = time.monotonic()
    for interval in range(1, open_interval, 100):
        assert client.ask(f"WHY {interval}") == events[:2]
    for first in range(1, len(events), 100):
        assert client.ask(f"EVENTS {first} 1") == [events[first - 1]]
    assert time.monotonic() - began < 10


def main():
    with running_server(token_name=LONGEST_NAME):
        grow(Client().log_in())

    with running_server():
        client = Client()
        events = client.pages(lambda last: f"EVENTS {last + 1} 1000")
        open_interval = number(client.ask("TOTALS")[-1])
        assert open_interval > 10 * 365 * 96
        check_pages(client, events, open_interval)
        check_lookups_are_quick(client, events, open_interval)


main()
