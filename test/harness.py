"""Starts the built server and talks to it, for the scripts in this folder.

The test runner sets PROGRAM and PORT, and starts each script in an empty folder.
"""
import os
import resource
import socket
import subprocess
from contextlib import contextmanager

PROGRAM, PORT = os.environ["PROGRAM"], int(os.environ["PORT"])
TOKEN = os.urandom(16).hex()
LONGEST_STEP = 31 * 24 * 3600


@contextmanager
def running_server(speed=0, token_name="utility", max_files=None):
    """Starts the server on this folder's data, and kills it at the end of the block."""

    def limit_files():
        resource.setrlimit(resource.RLIMIT_NOFILE, (max_files, max_files))

    flags = ["--listen", f"127.0.0.1:{PORT}", "--speed", str(speed)]
    server = subprocess.Popen(
        [PROGRAM, *flags, "--start", "2027-01-01T00:00:00Z"],
        env={**os.environ, "TOKENS": f"{token_name}:{TOKEN}"},
        stdout=subprocess.PIPE,
        preexec_fn=limit_files if max_files else None,
    )
    try:
        assert server.stdout.readline().startswith(b"listening on")
        yield server
    finally:
        server.kill()
        server.wait()


class Refused(Exception):
    """The reply was ERR. The message is its reason."""


class Closed(Exception):
    """The server closed the connection, and sent no reply."""


class Client:
    def __init__(self, timeout=60):
        self.stream = socket.create_connection(("127.0.0.1", PORT), timeout).makefile("rwb")

    def send(self, text):
        self.stream.write(text.encode())
        self.stream.flush()

    def ask(self, request):
        """Returns the lines of the reply's records, or raises Refused or Closed."""
        self.send(f"{request}\n")
        status, rest = self._read_line().split(" ")
        if status == "ERR":
            raise Refused(rest)
        assert status == "OK", status
        return [self._read_line() for _ in range(int(rest))]

    def log_in(self):
        assert self.ask(f"LOGIN {TOKEN}") == []
        return self

    def pages(self, request_after):
        """Reads every page. `request_after` is given the last record's number, or 0 at first."""
        records = []
        while page := self.ask(request_after(number(records[-1]) if records else 0)):
            records += page
        return records

    def read_until_closed(self):
        return self.stream.read().decode()

    def close(self):
        self.stream.close()

    def _read_line(self):
        line = self.stream.readline().decode()
        if not line:
            raise Closed
        assert line.endswith("\n"), line
        return line[:-1]


def fields(record):
    return dict(field.split("=") for field in record.split()[1:])


def number(record):
    return int(fields(record)["number"])
