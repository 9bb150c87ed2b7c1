#!/usr/bin/env python3
"""Fills the built server with connections, and checks what it tells the next caller.

The test runner sets PROGRAM and PORT, and starts this in an empty folder.
"""
import os
import resource
import socket
import subprocess
import time

PROGRAM, PORT = os.environ["PROGRAM"], int(os.environ["PORT"])
MAX_FILES = 256
BUSY = b"ERR busy\n"


def connect():
    return socket.create_connection(("127.0.0.1", PORT), timeout=30).makefile("rwb")


def is_answered(caller):
    """Sends STATUS. The server has to answer it, or else say that it's busy and close."""
    caller.write(b"STATUS\n")
    caller.flush()
    reply = caller.readline()
    if reply == BUSY:
        assert caller.read() == b"", "something followed the refusal"
        return False
    assert reply == b"OK 1\n", reply
    assert caller.readline().startswith(b"meter ")
    return True


def main():
    callers = []
    while is_answered(caller := connect()):
        callers.append(caller)
        assert len(callers) < MAX_FILES, "the server never filled up"
    assert len(callers) > MAX_FILES // 2, f"the server was full with {len(callers)} callers"

    assert not is_answered(connect())
    assert all(is_answered(caller) for caller in callers)

    for caller in callers[:10]:
        caller.close()
    deadline = time.monotonic() + 30
    while not is_answered(connect()):  # The server may not have seen them leave yet.
        assert time.monotonic() < deadline, "the server is still full"
        time.sleep(0.1)
    assert all(is_answered(caller) for caller in callers[10:])


server = subprocess.Popen(
    [PROGRAM, "--listen", f"127.0.0.1:{PORT}", "--speed", "0"],
    stdout=subprocess.PIPE,
    preexec_fn=lambda: resource.setrlimit(resource.RLIMIT_NOFILE, (MAX_FILES, MAX_FILES)),
)
try:
    assert server.stdout.readline().startswith(b"listening on")
    main()
finally:
    server.kill()
