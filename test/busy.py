#!/usr/bin/env python3
"""Fills the built server with connections, and checks who makes room for the next caller.

The test runner sets PROGRAM and PORT, and starts this in an empty folder.
"""
import itertools
import os
import resource
import socket
import subprocess
import time
from contextlib import contextmanager

PROGRAM, PORT = os.environ["PROGRAM"], int(os.environ["PORT"])
TOKEN = os.urandom(16).hex()
MAX_FILES = 256
BUSY, DONE = b"ERR busy\n", b"OK 0\n"
IDLE_SECONDS = 7  # A caller with no login may lose its place after five.


@contextmanager
def new_server():
    server = subprocess.Popen(
        [PROGRAM, "--listen", f"127.0.0.1:{PORT}", "--speed", "0"],
        env={**os.environ, "TOKENS": f"utility:{TOKEN}"},
        stdout=subprocess.PIPE,
        preexec_fn=lambda: resource.setrlimit(resource.RLIMIT_NOFILE, (MAX_FILES, MAX_FILES)),
    )
    try:
        assert server.stdout.readline().startswith(b"listening on")
        yield
    finally:
        server.kill()
        server.wait()


def connect():
    return socket.create_connection(("127.0.0.1", PORT), timeout=30).makefile("rwb")


def ask(caller, request):
    """Returns the first line of the reply."""
    caller.write(f"{request}\n".encode())
    caller.flush()
    return caller.readline()


def logs_in(caller):
    reply = ask(caller, f"LOGIN {TOKEN}")
    assert reply in [DONE, BUSY], reply
    return reply == DONE


def is_answered(caller):
    """Sends STATUS. The server has to answer it, or else say that it's busy and close."""
    reply = ask(caller, "STATUS")
    if reply == BUSY:
        assert caller.read() == b"", "something followed the refusal"
        return False
    assert reply == b"OK 1\n", reply
    assert caller.readline().startswith(b"meter ")
    return True


def fill(gets_in):
    """Connects callers until one is turned away, and returns the others."""
    callers = []
    while gets_in(caller := connect()):
        callers.append(caller)
        assert len(callers) < MAX_FILES, "the server never filled up"
    assert len(callers) > MAX_FILES // 2, f"the server was full with {len(callers)} callers"
    return callers


def check_refusal():
    callers = fill(is_answered)
    assert not is_answered(connect())
    assert all(is_answered(caller) for caller in callers)

    for caller in callers[:10]:
        caller.close()
    deadline = time.monotonic() + 30
    while not is_answered(connect()):  # The server may not have seen them leave yet.
        assert time.monotonic() < deadline, "the server is still full"
        time.sleep(0.1)
    assert all(is_answered(caller) for caller in callers[10:])


def check_idle_readers_make_room():
    first = connect()
    assert logs_in(first) and ask(first, "DISCONNECT") == DONE
    readers = fill(is_answered)
    time.sleep(IDLE_SECONDS)

    late = connect()
    assert logs_in(late) and ask(late, "RECONNECT") == DONE
    assert ask(first, "RUN 1") == DONE
    replies = [ask(reader, "STATUS") for reader in readers]
    assert replies.count(b"") == 1 and replies.count(b"OK 1\n") == len(readers) - 1


def check_logins_keep_their_places():
    callers = fill(logs_in)
    time.sleep(IDLE_SECONDS)
    assert not logs_in(connect())
    assert all(is_answered(caller) for caller in callers)


def check_every_kind_of_idle_caller():
    """Whatever callers last sent, new ones get all the places with no login, and no others."""
    last_words = [b"", b"STATUS\n", b"STA", b"RUN 1\n", b"LOGIN\n", b"EVENTS 1 1\n" * 9]
    kinds = itertools.cycle(itertools.product([False, True], last_words))
    members = []

    def settles(caller):
        has_login, words = next(kinds)
        if not (logs_in(caller) if has_login else is_answered(caller)):
            return False
        caller.write(words)
        caller.flush()
        if has_login:
            members.append(caller)
        return True

    callers = fill(settles)
    time.sleep(IDLE_SECONDS)
    newcomers = []
    for _ in range(len(callers) - len(members)):
        newcomers.append(connect())
        assert logs_in(newcomers[-1])
    assert not logs_in(connect())
    assert all(is_answered(caller) for caller in newcomers)
    for member in members:
        member.write(b"?\n")  # A connection that's still open refuses this.
        member.flush()
        assert member.read().endswith(b"ERR unknown_command\n")


for check in [
    check_refusal,
    check_logins_keep_their_places,
    check_idle_readers_make_room,
    check_every_kind_of_idle_caller,
]:
    with new_server():
        check()
