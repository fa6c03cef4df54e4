#!/usr/bin/env python3
# Runs the built server with as many windows as a plan may hold, which is nearly two years of orbits.
import time
from concurrent.futures import ThreadPoolExecutor

from harness import Client, at, running_server, stop_cleanly

ORBITS = 10_000
FIGURES = "battery=400000 reserve=100000 storage=64000000000 idle=20 camera=150 wheels=30 radio=40 turn=60 settle=10"


def load_windows():
    client = Client()
    client.expect("BEGIN")
    client.expect(f"SATELLITE {FIGURES} margin=58000")
    client.expect("CHARGE 400000")
    for i in range(ORBITS):
        client.expect(f"SUN s{i} {at(i)} {at(i, 3600)} 80")
        client.expect(f"CONTACT c{i} {at(i, 4000)} {at(i, 4400)} 10000000")
        client.expect(f"TARGET v{i} {at(i, 1000)} {at(i, 1200)} t{i % 100} {i % 60 - 30}")
    client.expect(f"SUN extra {at(ORBITS)} {at(ORBITS, 3600)} 80")
    client.expect("COMMIT", "ERR full")
    client.expect("UNDO SUN extra")
    client.expect("COMMIT")


def sell(seller):
    client = Client()
    client.expect("BEGIN")
    for i in range(ORBITS - 1 - seller, 0, -500):
        client.expect(
            f"PICTURE p{i} t{i % 100} 20 2000000000 {at(i + 1)} {at(i)}",
            f"OK {at(i, 1000)} {at(i, 4200)}",
        )
    client.expect("COMMIT")


def search_hopelessly(pool):
    slow, other = Client(), Client()
    slow.expect("BEGIN")
    slow.expect("DROP CONTACT c9999", "ERR late p9999")
    slow.expect("DROP TARGET v0")
    slow.expect(f"TARGET always {at(0)} {at(ORBITS)} anywhere 0")
    search = pool.submit(slow.ask, f"PICTURE huge anywhere 20 65000000000 {at(ORBITS)}")
    time.sleep(0.5)
    assert other.ask("SATELLITE").startswith("OK ")
    assert not search.done(), "the search held up another seller"
    assert search.result() == "ERR timeout"
    slow.expect("CHECK")


def ask_for_more_margin():
    # The last orbit leaves the sun full, and uses 32,000 J by the end of its contact.
    client, horizon = Client(), at(ORBITS - 1, 4400)
    client.expect("BEGIN")
    client.expect(f"SATELLITE {FIGURES} margin=268001")
    client.expect("COMMIT", f"ERR margin {horizon}")
    client.expect(f"SATELLITE {FIGURES} margin=268000")
    client.expect("CHECK")
    client.expect(f"TARGET dusk {at(ORBITS - 1, 3600)} {at(ORBITS - 1, 3900)} dusk 0")
    client.expect("DROP TARGET v0")
    client.expect(f"PICTURE last dusk 20 1 {horizon}", f"ERR no-fit margin {horizon}")


def lose_a_contact():
    client, i = Client(), ORBITS - 2
    client.expect("BEGIN")
    client.expect(f"DUE p{i} {at(i + 1, 4199)}")
    client.expect(f"DUE p{i + 1} {at(i + 1, 4400)}")
    client.expect(f"DROP CONTACT c{i}", f"ERR late p{i}")
    client.expect(f"DUE p{i} {at(i + 1, 4200)}")
    client.expect(f"DROP CONTACT c{i}")
    client.expect("CHECK")
    client.expect("ROLLBACK")


def refit_a_month():
    # Three pictures are sold in each orbit, at the very start of their windows.
    client, month = Client(), [(n, n // 3, 1000 + 600 * (n % 3)) for n in range(1_400)]

    def load_orbits(orbits):
        for i in orbits:
            client.expect(f"SUN s{i} {at(i)} {at(i, 3600)} 80")
            client.expect(f"CONTACT c{i} {at(i, 4000)} {at(i, 4400)} 10000000")

    def load_targets(shift):
        for n, i, start in month:
            client.expect(f"TARGET v{n} {at(i, start + shift)} {at(i, start + shift + 200)} t{n % 100} {n % 60 - 30}")

    def arrival(n):
        return at(n // 3, 4100 + 100 * (n % 3))

    client.expect("BEGIN")
    client.expect(f"SATELLITE {FIGURES}")
    client.expect("CHARGE 400000")
    load_orbits(range(500))
    load_targets(0)
    for n, i, start in month:
        client.expect(f"PICTURE p{n} t{n % 100} 20 1000000000 {at(ORBITS)} {at(i)}", f"OK {at(i, start)} {arrival(n)}")
    load_orbits(range(500, ORBITS))
    client.expect("COMMIT")

    client.expect("BEGIN")
    for n, i, _ in month:
        client.expect(f"DUE p{n} {at(i + 1)}")
    client.expect("COMMIT")

    client.expect("BEGIN")
    load_targets(3)
    assert client.refit() == [f"p{n} ann {at(i, start)} {at(i, start + 3)} {arrival(n)}" for n, i, start in month]
    client.expect("COMMIT")
    dues = [word for row in client.timeline() for word in row.split() if word.startswith("due=")]
    assert dues == [f"due={at(i + 1)}" for _, i, _ in month]

    # Every tenth picture is ordered again, so those go back last, between the ones that are sold.
    sold, ordered = [it for it in month if it[0] % 10 > 0], month[::10]
    client.expect("BEGIN")
    for n, i, start in ordered:
        client.expect(f"DROP PICTURE p{n}")
        client.expect(f"PICTURE p{n} t{n % 100} 20 1000000000 {at(i + 1)} {at(i)}", f"OK {at(i, start + 3)} {arrival(n)}")
    load_targets(6)
    assert client.refit() == [f"p{n} ann {at(i, start + 3)} {at(i, start + 6)} {arrival(n)}" for n, i, start in sold + ordered]


def refit_slowly(pool):
    # Storage holds one picture, so without the first contact b is tried at each second until the next.
    # None of those can be skipped, since a trickle is being sent.
    slow, other = Client(), Client()
    slow.expect("BEGIN")
    slow.expect(f"SATELLITE {FIGURES}")
    slow.expect("CHARGE 400000")
    slow.expect(f"SUN always {at(0)} {at(100 * ORBITS)} 80")
    slow.expect(f"TARGET always {at(0)} {at(100 * ORBITS)} anywhere 0")
    slow.expect(f"CONTACT first {at(1)} {at(2)} 1000000000")
    slow.expect(f"CONTACT trickle {at(2)} {at(99 * ORBITS)} 1")
    slow.expect(f"CONTACT next {at(99 * ORBITS)} {at(99 * ORBITS + 1)} 1000000000")
    for name in "ab":
        assert slow.ask(f"PICTURE {name} anywhere 20 64000000000 {at(100 * ORBITS)}").startswith("OK ")
    slow.expect("COMMIT")

    slow.expect("BEGIN")
    slow.expect("REFIT first", "ERR timeout")
    slow.expect("UNDO CONTACT first", "ERR missing first")

    # This search finds a time for b, which has been dropped by then.
    slow.expect(f"CONTACT trickle {at(2)} {at(1_500)} 1")
    slow.expect(f"CONTACT next {at(1_500)} {at(1_501)} 1000000000")
    other.expect("BEGIN")
    other.expect("DROP PICTURE b")
    search = pool.submit(slow.ask, "REFIT first")
    time.sleep(0.05)
    other.expect("COMMIT")
    assert search.result() == "OK 0"
    slow.expect("CHECK")


with running_server("data"):
    load_windows()
    with ThreadPoolExecutor(10) as pool:
        list(pool.map(sell, range(10)))
        search_hopelessly(pool)

    ask_for_more_margin()
    lose_a_contact()
    rows = Client().timeline()
    assert len(rows) == 2 + 5 * ORBITS + 4 * 200
    assert rows[-1].endswith("captured=400000000000 delivered=400000000000 aboard=0")

# That server was killed, so this one has to recover the plan.
with running_server("data") as server:
    assert Client().timeline() == rows
    stop_cleanly(server)

with running_server("month"):
    refit_a_month()

with running_server("slow"), ThreadPoolExecutor(1) as pool:
    refit_slowly(pool)
