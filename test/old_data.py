#!/usr/bin/env python3
"""Opens data that was saved before corrections existed, lists its bags and corrects its visits.

support/old_data.tar.gz is the folder that commit 37af6dd's program wrote for `write_history`, without
the files that only set disk space aside."""
import os
import sys
import tarfile

SUPPORT = os.path.join(os.path.dirname(os.path.abspath(__file__)), "support")
sys.path.insert(0, SUPPORT)
from server import DRIVERS, Client, Server, small_figures, small_machine


def figures(cents, meter, added=0):
    return small_figures(cents, meter, found=5, added=added)


# Each machine's first visit is followed by a reset to these readings, and perhaps by two more visits.
HISTORY = {
    "moved": (figures(500, 4), True),
    "moved-last": (figures(600, 3), False),
    "repeated": (figures(600, 4), True),
}


def write_history():
    manager, driver = Client("manager"), Client(DRIVERS[0])
    for id, (reset, is_visited_again) in HISTORY.items():
        manager.post("/machines", small_machine(id, capacity=20, stock=10), 201)
        driver.post(f"/machines/{id}/visits", {"seq": 1, "seal": None, **figures(600, 4)}, 201)
        manager.post(f"/machines/{id}/reset", reset, 200)
        if is_visited_again:
            driver.post(f"/machines/{id}/visits", {"seq": 2, "seal": None, **figures(900, 6)}, 201)
            driver.post(f"/machines/{id}/visits", {"seq": 3, "seal": id, **figures(900, 6)}, 201)


def check_lists():
    for id, (_, has_bag) in HISTORY.items():
        seals = [bag["seal"] for bag in Client("manager").listed(f"/bags?machine={id}&")]
        assert seals == ([id] if has_bag else []), id


def correct_first_visits(sent):
    for id in HISTORY:
        Client("manager").post(f"/machines/{id}/visits/1/correct", {**sent, "note": "typo"}, 200)


def check_corrected():
    manager = Client("manager")
    for id, expected in [("moved", (400, 2, 0, 850)), ("repeated", (450, 4, -2, 900))]:
        second = manager.get(f"/machines/{id}/visits/2")
        [slot] = second["slots"]
        bag = manager.get(f"/bags/{id}")
        assert (second["metered"], slot["sold"], slot["missing"], bag["expected"]) == expected, id
        assert second["corrections"] == []

    machine = manager.get("/machines/moved-last")
    [slot] = machine["slots"]
    assert (machine["cashMeter"], slot["meter"], slot["stock"]) == (600, 3, 7)
    assert manager.get("/machines/moved-last/report")["cash"]["unbagged"] == 450

    first_sent = {"seq": 1, "seal": None, **figures(600, 4)}
    retried = Client(DRIVERS[0]).post("/machines/moved/visits", first_sent, 200)
    assert retried["corrections"][0]["was"] == figures(600, 4)


if __name__ == "__main__":
    with tarfile.open(os.path.join(SUPPORT, "old_data.tar.gz")) as saved:
        saved.extractall()
    with Server() as server:
        check_lists()

        # Each of these leaves one machine's first visit with just the readings of its reset.
        correct_first_visits(figures(500, 4))
        correct_first_visits(figures(600, 3))
        server.kill_and_restart()
        correct_first_visits(figures(450, 2, added=2))
        check_corrected()
        check_lists()
