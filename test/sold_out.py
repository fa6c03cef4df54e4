#!/usr/bin/env python3
# Refits months that are sold out, on the built server. Many pictures are stuck, and each of those
# has thousands of starts to rule out.
import os
import socket
import subprocess
import time
from contextlib import contextmanager

ORBITS = 450
ORBIT_SECONDS = 5_700
WEEK = 604_800
RESERVE = 100_000
TOKEN = "0123456789abcdef"
PORT = int(os.environ["PORT"])
SECONDS_ALLOWED = 4  # The server gives up at 10.


def at(orbit, seconds=0):
    return time.strftime("%Y-%m-%dT%H:%M:%SZ", time.gmtime(1_803_891_600 + orbit * ORBIT_SECONDS + seconds))


class Client:
    def __init__(self):
        self.file = socket.create_connection(("127.0.0.1", PORT), timeout=60).makefile("rw")
        self.ok(f"LOGIN {TOKEN}")

    def ask(self, request):
        self.file.write(request + "\n")
        self.file.flush()
        return self.file.readline().rstrip("\n")

    def ok(self, request):
        reply = self.ask(request)
        assert reply.startswith("OK"), (request, reply)
        return reply

    def lines(self, count):
        return [self.file.readline().rstrip("\n") for _ in range(int(count))]

    def stuck_pictures(self):
        began = time.monotonic()
        reply = self.ask("REFIT")
        took = time.monotonic() - began
        assert reply.startswith("ERR stuck ") and took < SECONDS_ALLOWED, f"{reply} after {took:.1f} s"
        return self.lines(reply.split()[2])


@contextmanager
def new_server(folder):
    server = subprocess.Popen(
        [os.environ["PROGRAM"], "--listen", f"127.0.0.1:{PORT}", "--data", folder, "--now", at(0)],
        env={**os.environ, "TOKENS": f"ann:{TOKEN}"},
        stdout=subprocess.PIPE,
    )
    try:
        assert server.stdout.readline().startswith(b"listening")
        yield Client()
    finally:
        server.kill()
        server.wait()


def figures(margin, battery=4_000_000, wheels=0, storage=64_000_000_000):
    return (
        f"SATELLITE battery={battery} reserve={RESERVE} storage={storage} idle=20 camera=150 "
        f"wheels={wheels} radio=0 turn=60 settle=10 margin={margin}"
    )


def load_contacts(client, rate):
    for i in range(ORBITS):
        client.ok(f"CONTACT c{i} {at(i, 4000)} {at(i, 4480)} {rate}")


def sell_a_fortnight(client, targets=20, window=90, lean=0, due_after=WEEK, has_not_before=True):
    for i in range(ORBITS):
        client.ok(f"SUN s{i} {at(i)} {at(i, 3600)} 32")
    load_contacts(client, 40_000_000)

    windows = [(n, n // 3, 1000 * (n % 3 + 1)) for n in range(3 * ORBITS)]
    for n, i, start in windows:
        client.ok(f"TARGET v{n} {at(i, start)} {at(i, start + window)} t{n % targets} {n * 7 % (2 * lean + 1) - lean}")
    for n, i, start in windows[:630]:
        not_before = at(i, start) if has_not_before else at(0)
        client.ok(f"PICTURE p{n} t{n % targets} 15 2000000000 {at(i, start + due_after)} {not_before}")


def list_what_must_go():
    with new_server("low") as client:
        for request in ["BEGIN", figures(546_900), "CHARGE 1500000"]:
            client.ok(request)
        sell_a_fortnight(client)
        client.ok("COMMIT")

        client.ok("BEGIN")
        for charge, first in [(1_350_000, 563), (1_200_000, 496), (750_000, 296)]:
            client.ok(f"CHARGE {charge}")
            assert client.stuck_pictures() == [f"p{n} ann no-fit margin 2027-03-31T01:09:40Z" for n in range(first, 630)]


def charge_at_horizon(client):
    client.ok(f"TIMELINE {at(ORBITS - 1, 4480)}")
    last_row = client.lines(client.ok("FETCH 10").split()[1])[-1]
    return int(last_row.split("charge=")[1].split()[0])


def mend_a_month(name, stuck_count, charge=1_200_000, rate=40_000_000, has_margin=True, craft={}, **sky):
    with new_server(name) as client:
        for request in ["BEGIN", figures(0, **craft), "CHARGE 1500000"]:
            client.ok(request)
        sell_a_fortnight(client, **sky)
        if has_margin:
            client.ok(figures(charge_at_horizon(client) - RESERVE, **craft))
        client.ok("COMMIT")

        client.ok("BEGIN")
        client.ok(f"CHARGE {charge}")
        load_contacts(client, rate)
        stuck = client.stuck_pictures()
        assert len(stuck) == stuck_count, (name, len(stuck))

        # Once those customers have been rung, the rest can be flown.
        for line in stuck:
            client.ok(f"DROP PICTURE {line.split()[0]}")
        client.lines(client.ok("REFIT").split()[1])
        client.ok("COMMIT")


list_what_must_go()

# Each count is what a search gives that projects every start, with no time limit.
mend_a_month("any-start", 134, has_not_before=False)
mend_a_month("one-target", 134, targets=1, window=200)
mend_a_month("turns", 131, craft=dict(wheels=3), lean=20, targets=5, has_not_before=False)
mend_a_month("full-battery", 340, craft=dict(battery=1_500_000), charge=700_000, targets=5)
mend_a_month("reserve", 462, has_margin=False, charge=RESERVE, targets=1, window=200)
mend_a_month("storage", 479, charge=1_500_000, rate=2_000_000, targets=5)
mend_a_month("late", 252, charge=1_500_000, rate=5_000_000, targets=2, craft=dict(storage=10**13))
