#!/usr/bin/env python3
"""Reaches the caps on machines, on one machine's visits and on one visit's corrections with the
largest bodies, and kills the server to see that it kept them."""
import os
import sys

sys.path.insert(0, os.path.join(os.path.dirname(os.path.abspath(__file__)), "support"))
from server import DRIVERS, Client, Server, correction, machine, timed, visit

LIMIT = {"error": "limit"}


def fill_machines():
    manager = Client("manager")
    for n in range(2000):
        manager.post("/machines", machine(f"m{n}", DRIVERS[n // 500]), 201)
        if n == 499:
            assert manager.post("/machines", machine("extra", DRIVERS[0]), 409) == LIMIT
    assert manager.post("/machines", machine("extra", DRIVERS[4]), 409) == LIMIT
    assert manager.post("/machines/m0/driver", {"driver": DRIVERS[1]}, 409) == LIMIT


def fill_visits():
    driver = Client(DRIVERS[0])
    for seq in range(1, 10_001):
        driver.post("/machines/m0/visits", visit(seq, f"S{seq}"), 201)
    assert driver.post("/machines/m0/visits", visit(10_001, None), 409) == LIMIT


def check_stored():
    manager, driver = Client("manager"), Client(DRIVERS[0])
    assert manager.count_listed("/machines?") == 2000
    assert driver.count_listed("/machines?") == 500
    assert manager.count_listed("/bags?state=sealed&") == 10_000
    assert list(manager.listed("/bags?machine=m0&")) == list(manager.listed("/bags?"))
    assert manager.count_listed("/bags?machine=m1&") == 0
    driver.post("/machines/m0/visits", visit(1, "S1"), 200)

    report = manager.get("/machines/m0/report")
    assert report["products"]["sold"] == -report["products"]["missing"] == 499_999_000_000
    assert report["cash"]["metered"] == report["cash"]["open"] == 499_999_990_000


def check_blindness():
    """However late its visit and however much it holds, a counter sees only a seal and a state."""
    counter = Client("counter-0")
    hidden = dict.fromkeys(["machine", "seq", "expected", "counts", "accepted", "variance", "note"])
    seals = sorted(f"S{seq}" for seq in range(1, 10_001))
    for path in ["/bags?", "/bags?state=sealed&"]:
        assert list(counter.listed(path)) == [{"seal": s, "state": "sealed", **hidden} for s in seals]
    counted = counter.post("/bags/S10000/counts", {"coins": {}}, 201)
    assert counted == counter.get("/bags/S10000") == {"seal": "S10000", "state": "recount", **hidden}
    assert counter.get("/bags?machine=m0") == {"items": [], "next": None}


def fill_corrections():
    manager, path = Client("manager"), "/machines/m0/visits/10000/correct"
    for short_by in range(1, 11):
        stored = manager.post(path, correction(10_000, short_by), 200)
    assert manager.post(path, correction(10_000, 11), 409) == LIMIT
    assert len(stored["corrections"]) == 10
    assert manager.get("/bags/S10000")["expected"] == stored["metered"] == 49_999_989
    assert Client(DRIVERS[0]).post("/machines/m0/visits", visit(10_000, "S10000"), 200) == stored


def check_body_sizes():
    """A body in chunks has no stated size, so the server finds out as it reads."""
    for size, name, status in [(65_536, "manager", 200), (65_537, "manager", 413), (65_537, "counter-0", 403)]:
        body = f'{{"driver":"{DRIVERS[0]}"}}'.ljust(size).encode()
        Client(name).send("POST", "/machines/m0/driver", iter([body[:100], body[100:]]), status)
    Client("manager").send("POST", "/machines", b" " * 5_000_000, 413)


with Server() as server:
    timed("machines", fill_machines)
    timed("visits", fill_visits)
    timed("restart", server.kill_and_restart)
    timed("reads", check_stored)
    check_blindness()
    timed("corrections", fill_corrections)
    check_body_sizes()
