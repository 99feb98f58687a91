#!/usr/bin/env python3
"""Stores all 500,000 visits, each with 100 slots and a bag, and then times each kind of call, on a
restored backup. It takes several minutes. Run it in an empty folder, with PROGRAM and PORT set."""
import hashlib
import multiprocessing
import os
import sys
import time

sys.path.insert(0, os.path.join(os.path.dirname(os.path.abspath(__file__)), "..", "test", "support"))
from backups import check, project_folder, restore, take
from server import DRIVERS, Client, Server, machine, timed, visit

MACHINES, VISITS_EACH = 2000, 250


def seal(number, seq):
    """Seals are in no order, which is the hard case for a table on disk."""
    return hashlib.sha256(f"{number} {seq}".encode()).hexdigest()[:32]


def fill_machine(number):
    name = DRIVERS[number // 500]
    Client("manager").post("/machines", machine(f"m{number}", name), 201)
    driver = Client(name)
    for seq in range(1, VISITS_EACH + 1):
        driver.post(f"/machines/m{number}/visits", visit(seq, seal(number, seq)), 201)


def fill():
    with multiprocessing.Pool(8) as pool:
        pool.map(fill_machine, range(MACHINES))


def dispute_and_settle(bag):
    coins = {value: 100_000 for value in ["1", "2", "5", "10", "20", "25", "50", "100", "200"]}
    for counter in ["counter-0", "counter-1"]:
        Client(counter).post(f"/bags/{bag}/counts", {"coins": coins}, 201)
    Client("manager").post(f"/bags/{bag}/settle", {"amount": 0, "note": "\U0001fa99" * 500}, 200)


def list_one_machine():
    """Each list is a few pages at most, and all of them together take under a second."""
    started = time.monotonic()
    for name, query, seals in [
        ("manager", "", sorted(seal(7, seq) for seq in range(1, VISITS_EACH + 1))),
        ("manager", "state=settled&", [seal(7, 9)]),
        ("counter-0", "", [seal(7, 9)]),
        ("counter-0", "state=sealed&", []),
    ]:
        assert [bag["seal"] for bag in Client(name).listed(f"/bags?machine=m7&{query}")] == seals
    assert time.monotonic() - started < 1


def use():
    manager, driver = Client("manager"), Client(DRIVERS[0])
    refused = timed("a visit too many", lambda: driver.post("/machines/m0/visits", visit(251, None), 409))
    assert refused == {"error": "limit"}
    timed("a retry", lambda: driver.post("/machines/m7/visits", visit(9, seal(7, 9)), 200))
    timed("two counts and a settlement", lambda: dispute_and_settle(seal(7, 9)))
    assert timed("a rare state", lambda: manager.count_listed("/bags?state=settled&")) == 1
    timed("one machine's bags", list_one_machine)
    assert timed("every bag", lambda: manager.count_listed("/bags?")) == MACHINES * VISITS_EACH
    cash = timed("a report", lambda: manager.get("/machines/m7/report"))["cash"]
    assert (cash["open"], cash["variance"]) == (249 * 49_999_999, -49_999_999)


if __name__ == "__main__":
    with project_folder():
        with Server() as server:
            timed("fill", fill)
            print(*[line for line in open(f"/proc/{server.process.pid}/status") if "VmHWM" in line], end="")
            timed("restart", server.kill_and_restart)
            server.stop()

        backup = timed("a backup", take)
        assert timed("a check", lambda: check(backup))
        assert timed("a restore", lambda: restore(backup))
        with Server():
            use()
