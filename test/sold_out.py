#!/usr/bin/env python3
# Refits months that are sold out, on the built server. Many pictures are stuck, and each of those
# has thousands of starts to rule out.
import os
import socket
import subprocess
import time
from contextlib import contextmanager

ORBITS = 450
ORBIT_SECONDS = 5_700
WEEK = 604_800
RESERVE = 100_000
TOKEN = "0123456789abcdef"
PORT = int(os.environ["PORT"])
SECONDS_ALLOWED = 4  # The server gives up at 10.


def at(orbit, seconds=0):
    return time.strftime("%Y-%m-%dT%H:%M:%SZ", time.gmtime(1_803_891_600 + orbit * ORBIT_SECONDS + seconds))


class Client:
    def __init__(self):
        self.file = socket.create_connection(("127.0.0.1", PORT), timeout=60).makefile("rw")
        self.ok(f"LOGIN {TOKEN}")

    def ask(self, request):
        self.file.write(request + "\n")
        self.file.flush()
        return self.file.readline().rstrip("\n")

    def ok(self, request):
        reply = self.ask(request)
        assert reply.startswith("OK"), (request, reply)
        return reply

    def lines(self, count):
        return [self.file.readline().rstrip("\n") for _ in range(int(count))]

    def stuck_pictures(self):
        began = time.monotonic()
        reply = self.ask("REFIT")
        took = time.monotonic() - began
        assert reply.startswith("ERR stuck ") and took < SECONDS_ALLOWED, f"{reply} after {took:.1f} s"
        return self.lines(reply.split()[2])


@contextmanager
def new_server(folder):
    server = subprocess.Popen(
        [os.environ["PROGRAM"], "--listen", f"127.0.0.1:{PORT}", "--data", folder, "--now", at(0)],
        env={**os.environ, "TOKENS": f"ann:{TOKEN}"},
        stdout=subprocess.PIPE,
    )
    try:
        assert server.stdout.readline().startswith(b"listening")
        yield Client()
    finally:
        server.kill()
        server.wait()


def figures(margin, battery=4_000_000, wheels=0):
    return (
        f"SATELLITE battery={battery} reserve={RESERVE} storage=64000000000 idle=20 camera=150 "
        f"wheels={wheels} radio=0 turn=60 settle=10 margin={margin}"
    )


def load_contacts(client, rate):
    for i in range(ORBITS):
        client.ok(f"CONTACT c{i} {at(i, 4000)} {at(i, 4480)} {rate}")


def sell_a_fortnight(client, targets=20, window=90, lean=0, due_after=WEEK, has_not_before=True):
    for i in range(ORBITS):
        client.ok(f"SUN s{i} {at(i)} {at(i, 3600)} 32")
    load_contacts(client, 40_000_000)

    windows = [(n, n // 3, 1000 * (n % 3 + 1)) for n in range(3 * ORBITS)]
    for n, i, start in windows:
        client.ok(f"TARGET v{n} {at(i, start)} {at(i, start + window)} t{n % targets} {n * 7 % (2 * lean + 1) - lean}")
    for n, i, start in windows[:630]:
        not_before = at(i, start) if has_not_before else at(0)
        client.ok(f"PICTURE p{n} t{n % targets} 15 2000000000 {at(i, start + due_after)} {not_before}")


def list_what_must_go():
    with new_server("low") as client:
        for request in ["BEGIN", figures(546_900), "CHARGE 1500000"]:
            client.ok(request)
        sell_a_fortnight(client)
        client.ok("COMMIT")

        client.ok("BEGIN")
        for charge, first in [(1_350_000, 563), (1_200_000, 496), (750_000, 296)]:
            client.ok(f"CHARGE {charge}")
            assert client.stuck_pictures() == [f"p{n} ann no-fit margin 2027-03-31T01:09:40Z" for n in range(first, 630)]


list_what_must_go()
