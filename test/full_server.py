#!/usr/bin/env python3
"""Fills the built server with connections, and checks who makes room for the next caller."""
import itertools
import time

from harness import Client, Closed, Refused, running_server

MAX_FILES = 256
IDLE_SECONDS = 7  # A caller with no login may lose its place after five.


def connect():
    return Client(timeout=30)


def logs_in(caller):
    try:
        caller.log_in()
    except Refused as refusal:
        assert str(refusal) == "busy", refusal
        return False
    return True


def is_answered(caller):
    """Sends STATUS. The server has to answer it, or else say that it's busy and close."""
    try:
        [record] = caller.ask("STATUS")
    except Refused as refusal:
        assert str(refusal) == "busy", refusal
        assert caller.read_until_closed() == "", "something followed the refusal"
        return False
    assert record.startswith("meter ")
    return True


def has_lost_its_place(caller):
    try:
        assert is_answered(caller)
    except Closed:
        return True
    return False


def fill(gets_in):
    """Connects callers until one is turned away, and returns the others."""
    callers = []
    while gets_in(caller := connect()):
        callers.append(caller)
        assert len(callers) < MAX_FILES, "the server never filled up"
    assert len(callers) > MAX_FILES // 2, f"the server was full with {len(callers)} callers"
    return callers


def check_refusal():
    callers = fill(is_answered)
    assert not is_answered(connect())
    assert all(is_answered(caller) for caller in callers)

    for caller in callers[:10]:
        caller.close()
    deadline = time.monotonic() + 30
    while not is_answered(connect()):  # The server may not have seen them leave yet.
        assert time.monotonic() < deadline, "the server is still full"
        time.sleep(0.1)
    assert all(is_answered(caller) for caller in callers[10:])


def check_idle_readers_make_room():
    first = connect()
    assert logs_in(first) and first.ask("DISCONNECT") == []
    readers = fill(is_answered)
    time.sleep(IDLE_SECONDS)

    late = connect()
    assert logs_in(late) and late.ask("RECONNECT") == []
    assert first.ask("RUN 1") == []
    assert sum(has_lost_its_place(reader) for reader in readers) == 1


def check_logins_keep_their_places():
    callers = fill(logs_in)
    time.sleep(IDLE_SECONDS)
    assert not logs_in(connect())
    assert all(is_answered(caller) for caller in callers)


def check_every_kind_of_idle_caller():
    """Whatever callers last sent, new ones get all the places with no login, and no others."""
    last_words = ["", "STATUS\n", "STA", "RUN 1\n", "LOGIN\n", "EVENTS 1 1\n" * 9]
    kinds = itertools.cycle(itertools.product([False, True], last_words))
    members = []

    def settles(caller):
        has_login, words = next(kinds)
        if not (logs_in(caller) if has_login else is_answered(caller)):
            return False
        caller.send(words)
        if has_login:
            members.append(caller)
        return True

    callers = fill(settles)
    time.sleep(IDLE_SECONDS)
    newcomers = []
    for _ in range(len(callers) - len(members)):
        newcomers.append(connect())
        assert logs_in(newcomers[-1])
    assert not logs_in(connect())
    assert all(is_answered(caller) for caller in newcomers)
    for member in members:
        member.send("?\n")  # A connection that's still open refuses this.
        assert member.read_until_closed().endswith("ERR unknown_command\n")


for check in [
    check_refusal,
    check_logins_keep_their_places,
    check_idle_readers_make_room,
    check_every_kind_of_idle_caller,
]:
    with running_server(max_files=MAX_FILES):
        check()
