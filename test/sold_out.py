#!/usr/bin/env python3
# Refits months that are sold out, on the built server. Many pictures are stuck, and each of those
# has thousands of starts to rule out.
import time

from harness import Client, at, running_server

ORBITS = 450
WEEK = 604_800
RESERVE = 100_000
SECONDS_ALLOWED = 4  # The server gives up at 10.


def stuck_pictures(client):
    began = time.monotonic()
    reply = client.ask("REFIT")
    took = time.monotonic() - began
    assert reply.startswith("ERR stuck ") and took < SECONDS_ALLOWED, f"{reply} after {took:.1f} s"
    return client.lines(reply.split()[2])


def figures(margin, battery=4_000_000, wheels=0, storage=64_000_000_000):
    return (
        f"SATELLITE battery={battery} reserve={RESERVE} storage={storage} idle=20 camera=150 "
        f"wheels={wheels} radio=0 turn=60 settle=10 margin={margin}"
    )


def load_contacts(client, rate):
    for i in range(ORBITS):
        client.ok(f"CONTACT c{i} {at(i, 4000)} {at(i, 4480)} {rate}")


def sell_a_fortnight(client, targets=20, window=90, lean=0, due_after=WEEK, has_not_before=True):
    for i in range(ORBITS):
        client.ok(f"SUN s{i} {at(i)} {at(i, 3600)} 32")
    load_contacts(client, 40_000_000)

    windows = [(n, n // 3, 1000 * (n % 3 + 1)) for n in range(3 * ORBITS)]
    for n, i, start in windows:
        client.ok(f"TARGET v{n} {at(i, start)} {at(i, start + window)} t{n % targets} {n * 7 % (2 * lean + 1) - lean}")
    for n, i, start in windows[:630]:
        not_before = at(i, start) if has_not_before else at(0)
        client.ok(f"PICTURE p{n} t{n % targets} 15 2000000000 {at(i, start + due_after)} {not_before}")


def list_what_must_go():
    with running_server("low"):
        client = Client()
        for request in ["BEGIN", figures(546_900), "CHARGE 1500000"]:
            client.ok(request)
        sell_a_fortnight(client)
        client.ok("COMMIT")

        client.ok("BEGIN")
        for charge, first in [(1_350_000, 563), (1_200_000, 496), (750_000, 296)]:
            client.ok(f"CHARGE {charge}")
            assert stuck_pictures(client) == [f"p{n} ann no-fit margin 2027-03-31T01:09:40Z" for n in range(first, 630)]


def charge_at_horizon(client):
    last_row = client.timeline(at(ORBITS - 1, 4480))[-1]
    return int(last_row.split("charge=")[1].split()[0])


def mend_a_month(name, stuck_count, charge=1_200_000, rate=40_000_000, has_margin=True, craft={}, **sky):
    with running_server(name):
        client = Client()
        for request in ["BEGIN", figures(0, **craft), "CHARGE 1500000"]:
            client.ok(request)
        sell_a_fortnight(client, **sky)
        if has_margin:
            client.ok(figures(charge_at_horizon(client) - RESERVE, **craft))
        client.ok("COMMIT")

        client.ok("BEGIN")
        client.ok(f"CHARGE {charge}")
        load_contacts(client, rate)
        stuck = stuck_pictures(client)
        assert len(stuck) == stuck_count, (name, len(stuck))

        # Once those customers have been rung, the rest can be flown.
        for line in stuck:
            client.ok(f"DROP PICTURE {line.split()[0]}")
        client.refit()
        client.ok("COMMIT")


list_what_must_go()

# Each count is what a search gives that projects every start, with no time limit.
mend_a_month("any-start", 134, has_not_before=False)
mend_a_month("one-target", 134, targets=1, window=200)
mend_a_month("turns", 131, craft=dict(wheels=3), lean=20, targets=5, has_not_before=False)
mend_a_month("full-battery", 340, craft=dict(battery=1_500_000), charge=700_000, targets=5)
mend_a_month("reserve", 462, has_margin=False, charge=RESERVE, targets=1, window=200)
mend_a_month("storage", 479, charge=1_500_000, rate=2_000_000, targets=5)
mend_a_month("late", 252, charge=1_500_000, rate=5_000_000, targets=2, craft=dict(storage=10**13))
