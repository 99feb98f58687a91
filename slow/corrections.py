#!/usr/bin/env python3
"""Reaches both caps on corrections with the largest bodies, on a machine whose 10,000 visits all
feed one bag, and then kills the server to see that it kept them. It takes about three minutes. Run
it in an empty folder, with PROGRAM and PORT set."""
import os
import sys
from concurrent.futures import ThreadPoolExecutor

sys.path.insert(0, os.path.join(os.path.dirname(os.path.abspath(__file__)), "..", "test", "support"))
from server import DRIVERS, Client, Server, correction, machine, timed, visit

LIMIT = {"error": "limit"}
TOTAL = 10_000 * 49_999_999


def correct(manager, seq, short_by, status=200):
    return manager.post(f"/machines/m0/visits/{seq}/correct", correction(seq, short_by), status)


def fill_visits():
    """A reset after each visit that will be corrected lets the correction change the bag's total."""
    manager, driver = Client("manager"), Client(DRIVERS[0])
    manager.post("/machines", machine("m0", DRIVERS[0]), 201)
    for seq in range(1, 10_001):
        sent = visit(seq, "S1" if seq == 10_000 else None)
        driver.post("/machines/m0/visits", sent, 201)
        if seq <= 5000:
            manager.post("/machines/m0/reset", sent, 200)


def correct_ten_times(seqs):
    manager = Client("manager")
    for seq in seqs:
        for short_by in range(1, 11):
            correct(manager, seq, short_by)


def fill_corrections():
    """Several managers call at once, so that they share the disk's syncs."""
    correct_ten_times([1])
    assert correct(Client("manager"), 1, 11, 409) == LIMIT
    with ThreadPoolExecutor(8) as pool:
        list(pool.map(correct_ten_times, [range(first, 5001, 8) for first in range(2, 10)]))


def check_stored():
    manager = Client("manager")
    assert correct(manager, 10_000, 1, 409) == LIMIT
    stored = correct(manager, 1, 10)
    assert [it["was"]["cashMeter"] for it in stored["corrections"]] == [49_999_999 - n for n in range(10)]
    assert Client(DRIVERS[0]).post("/machines/m0/visits", visit(1, None), 200) == stored

    cash = manager.get("/machines/m0/report")["cash"]
    assert manager.get("/bags/S1")["expected"] == cash["metered"] == cash["open"] == TOTAL - 50_000


with Server() as server:
    timed("visits", fill_visits)
    timed("corrections", fill_corrections)
    timed("restart", server.kill_and_restart)
    timed("reads", check_stored)
