#!/usr/bin/env python3
"""Tries the two ways in which a plain copy of DATA goes wrong: it breaks off, or the server is
writing meanwhile."""
import concurrent.futures
import itertools
import os
import shutil
import sys
import threading
from pathlib import Path

sys.path.insert(0, os.path.join(os.path.dirname(os.path.abspath(__file__)), "support"))
from backups import check, files, restore, stop, take
from server import DRIVERS, Client, machine, start, visit

VISITS = 2000


def send_small_visits():
    slots = [{"slot": "A", "capacity": 1, "stock": 0, "meter": 0}]
    Client("manager").post("/machines", {**machine("m", DRIVERS[0]), "slots": slots}, 201)
    driver = Client(DRIVERS[0])
    slots = [{"slot": "A", "meter": 0, "found": 0, "removed": 0, "added": 0}]
    for seq in range(1, VISITS + 1):
        sent = {"seq": seq, "cashMeter": 100 * seq, "seal": f"S{seq}", "slots": slots}
        driver.post("/machines/m/visits", sent, 201)


def expect_small_visits():
    manager = Client("manager")
    metered = manager.get("/machines/m/report")["cash"]["metered"]
    assert metered == 100 * VISITS, f"the report meters {metered} cents"
    assert manager.get(f"/bags/S{VISITS}")["expected"] == 100


def broken_copy(folder):
    """Copies the files in order of name, and breaks off halfway through the one with the most in it."""
    fullest = max(files(folder), key=lambda path: len(path.read_bytes().rstrip(b"\0")))
    copy = Path(f"{folder}-broken")
    copy.mkdir()
    for path in itertools.takewhile(lambda path: path != fullest, files(folder)):
        shutil.copy(path, copy)
    whole = fullest.read_bytes()
    (copy / fullest.name).write_bytes(whole[: len(whole) // 2])
    return copy


def a_copy_that_breaks_off():
    with start() as server:
        send_small_visits()
        stop(server)
    backup = take()
    broken = broken_copy(backup)
    is_restored = restore(broken)
    with start():
        expect_small_visits()
    assert not is_restored and not check(broken)

    shutil.rmtree("data")
    assert check(backup) and restore(backup)
    with start():
        expect_small_visits()


def keep_visiting(id, under_way, is_done):
    Client("manager").post("/machines", machine(id, DRIVERS[0]), 201)
    driver = Client(DRIVERS[0])
    for seq in range(1, 10_001):
        driver.post(f"/machines/{id}/visits", visit(seq, f"{id}-{seq}"), 201)
        if seq == 1:
            under_way.wait(60)
        if is_done.is_set():
            break
    return seq


def a_copy_while_the_server_writes():
    ids = [f"busy-{number}" for number in range(8)]
    under_way, is_done = threading.Barrier(len(ids) + 1), threading.Event()
    earlier = take()
    with start() as server, concurrent.futures.ThreadPoolExecutor(len(ids)) as pool:
        drivers = [pool.submit(keep_visiting, id, under_way, is_done) for id in ids]
        try:
            under_way.wait(60)
            assert take() is None, "a running server's folder passed as a backup"
            assert not restore(earlier)
        finally:
            is_done.set()
        answered = [driver.result() for driver in drivers]
        stop(server)

    backup = take()
    shutil.rmtree("data")
    assert restore(backup)
    with start():
        assert [Client("manager").get(f"/machines/{id}")["seq"] for id in ids] == answered


a_copy_that_breaks_off()
a_copy_while_the_server_writes()
