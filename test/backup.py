#!/usr/bin/env python3
# Makes and restores a backup as README.md says to, around a commit whose clock was a day ahead.
import shutil

from harness import Client, running_server, stop_cleanly

TOMORROW = "2027-03-02T09:00:00Z"


def today(time_of_day):
    return f"2027-03-01T{time_of_day}Z"


def commit(seller, requests):
    client = Client(seller)
    for request in ["BEGIN", *requests, "COMMIT"]:
        client.ok(request)


with running_server("data") as server:
    commit("ann", [
        "SATELLITE battery=100000 reserve=20000 storage=1000 idle=10 camera=100 wheels=0 radio=0 turn=60 settle=0",
        "CHARGE 40000",
        f"SUN s {today('09:00:00')} {today('12:00:00')} 11",
        f"TARGET x1 {today('09:30:00')} {today('09:31:00')} x 0",
        f"TARGET y1 {today('09:30:00')} {today('09:31:00')} y 10",
        f"TARGET y2 {today('10:30:00')} {today('10:31:00')} y 20",
        f"CONTACT c1 {today('09:50:00')} {today('09:55:00')} 10",
        f"CONTACT c2 {today('11:00:00')} {today('11:05:00')} 10",
        f"PICTURE a x 10 100 {today('12:00:00')}",
    ])
    commit("bob", [f"PICTURE b y 10 100 {today('12:00:00')} {today('09:30:15')}"])
    rows = Client().timeline()
    assert len(rows) == 18
    stop_cleanly(server)

shutil.copytree("data", "backup")

with running_server("data", now=TOMORROW):
    commit("ann", ["CHARGE 40000"])

with running_server("data"):
    Client().expect("TIMELINE", f"ERR clock {TOMORROW}")

with running_server("backup"):
    assert Client().timeline() == rows
