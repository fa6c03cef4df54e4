# What the scripts here share: starting the built server, and talking to it. This file isn't a script,
# since it doesn't begin with #!.
import os
import socket
import subprocess
import time
from contextlib import contextmanager

FIRST_SECOND = 1_803_891_600  # 2027-03-01T09:00:00Z
ORBIT_SECONDS = 5_700
PORT = int(os.environ["PORT"])
SELLERS = ["ann", "bob"]


def at(orbit, seconds=0):
    """The time that's this far into an orbit. Orbit 0 begins at FIRST_SECOND."""
    return time.strftime("%Y-%m-%dT%H:%M:%SZ", time.gmtime(FIRST_SECOND + orbit * ORBIT_SECONDS + seconds))


def token(seller):
    return f"{seller}-0123456789abcdef"


@contextmanager
def running_server(folder, now=at(0)):
    """Runs the server with its clock stopped, and kills it at the end if it's still running."""
    server = subprocess.Popen(
        [os.environ["PROGRAM"], "--listen", f"127.0.0.1:{PORT}", "--data", folder, "--now", now],
        env={**os.environ, "TOKENS": ",".join(f"{seller}:{token(seller)}" for seller in SELLERS)},
        stdout=subprocess.PIPE,
    )
    try:
        assert server.stdout.readline().startswith(b"listening")
        yield server
    finally:
        server.kill()
        server.wait()


def stop_cleanly(server):
    server.terminate()
    assert server.wait(20) == 0


class Client:
    def __init__(self, seller="ann"):
        self.file = socket.create_connection(("127.0.0.1", PORT), timeout=60).makefile("rw")
        self.expect(f"LOGIN {token(seller)}", f"OK {seller}")

    def ask(self, request):
        """Returns the reply's first line. Read any others with `lines`."""
        self.file.write(request + "\n")
        self.file.flush()
        return self.lines(1)[0]

    def lines(self, count):
        return [self.file.readline().rstrip("\n") for _ in range(int(count))]

    def expect(self, request, expected="OK"):
        reply = self.ask(request)
        assert reply == expected, (request, reply)

    def ok(self, request):
        """Expects OK, and returns the words that follow it."""
        status, *words = self.ask(request).split()
        assert status == "OK", (request, status, words)
        return words

    def refit(self):
        [count] = self.ok("REFIT")
        return self.lines(count)

    def timeline(self, start=""):
        [left], rows = self.ok(f"TIMELINE {start}".strip()), []
        while int(left) > 0:
            count, left = self.ok("FETCH 1000")
            rows += self.lines(count)
        return rows
