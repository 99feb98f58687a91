#!/usr/bin/env python3
"""Tries the two ways in which a plain copy of DATA goes wrong: it breaks off, or the server is
writing meanwhile. Then makes the other mistakes that whoever keeps the backups might. Each scenario
starts in a new folder, and sets up all that it needs."""
import concurrent.futures
import itertools
import os
import shutil
import sys
import threading
from pathlib import Path

sys.path.insert(0, os.path.join(os.path.dirname(os.path.abspath(__file__)), "support"))
from backups import check, contents, cut_journals, files, project_folder, restore, run_tool, take
from server import DRIVERS, Client, Server, machine, small_figures, small_machine, visit

VISITS = 2000


def send_small_visits():
    Client("manager").post("/machines", small_machine("m"), 201)
    driver = Client(DRIVERS[0])
    for seq in range(1, VISITS + 1):
        sent = {"seq": seq, "seal": f"S{seq}", **small_figures(100 * seq)}
        driver.post("/machines/m/visits", sent, 201)


def expect_small_visits():
    manager = Client("manager")
    metered = manager.get("/machines/m/report")["cash"]["metered"]
    assert metered == 100 * VISITS, f"the report meters {metered} cents"
    assert manager.get(f"/bags/S{VISITS}")["expected"] == 100


def broken_copy(folder):
    """Copies the files in order of name, and breaks off halfway through the one with the most in it."""
    fullest = max(files(folder), key=lambda path: len(path.read_bytes().rstrip(b"\0")))
    copy = Path(f"{folder}-broken")
    copy.mkdir()
    for path in itertools.takewhile(lambda path: path != fullest, files(folder)):
        shutil.copy(path, copy)
    whole = fullest.read_bytes()
    (copy / fullest.name).write_bytes(whole[: len(whole) // 2])
    return copy


def back_up_an_empty_store():
    with Server() as server:
        server.stop()
    return take()


def put_data_behind_a_link():
    os.rename("data", "real folder")
    os.symlink("real folder", "data")


def a_copy_that_breaks_off():
    with Server() as server:
        send_small_visits()
        server.stop()
    backup = take()
    broken = broken_copy(backup)
    is_restored = restore(broken)
    with Server():
        expect_small_visits()
    assert not is_restored and not check(broken)

    shutil.rmtree("data")
    assert check(backup) and restore(backup)
    with Server():
        expect_small_visits()


def keep_visiting(id, under_way, is_done):
    Client("manager").post("/machines", machine(id, DRIVERS[0]), 201)
    driver = Client(DRIVERS[0])
    for seq in range(1, 10_001):
        driver.post(f"/machines/{id}/visits", visit(seq, f"{id}-{seq}"), 201)
        if seq == 1:
            under_way.wait(60)
        if is_done.is_set():
            break
    return seq


def a_copy_while_the_server_writes():
    ids = [f"busy-{number}" for number in range(8)]
    under_way, is_done = threading.Barrier(len(ids) + 1), threading.Event()
    earlier = back_up_an_empty_store()
    with Server() as server, concurrent.futures.ThreadPoolExecutor(len(ids)) as pool:
        drivers = [pool.submit(keep_visiting, id, under_way, is_done) for id in ids]
        try:
            under_way.wait(60)
            assert take() is None, "a running server's folder passed as a backup"
            assert not restore(earlier)
        finally:
            is_done.set()
        answered = [driver.result() for driver in drivers]
        server.stop()

    backup = take()
    shutil.rmtree("data")
    assert restore(backup)
    with Server():
        assert [Client("manager").get(f"/machines/{id}")["seq"] for id in ids] == answered


def expect_refused(why, *arguments, **settings):
    before = sorted(os.listdir()), contents("data"), contents("backups")
    done = run_tool(*arguments, **settings)
    assert done.returncode == 1 and why in done.stderr, done
    assert (sorted(os.listdir()), contents("data"), contents("backups")) == before


def the_wrong_folder(is_linked):
    backup = back_up_an_empty_store()
    if is_linked:
        put_data_behind_a_link()
    expect_refused("never replaced", "take", "data", backup)
    expect_refused("inside DATA", "take", "data", "data/backup")
    expect_refused("stopped cleanly", "take", "mistyped", "backups/new")
    expect_refused("stopped cleanly", "take", broken_copy("data"), "backups/new")
    expect_refused("something other", "restore", backup, "backups")
    expect_refused("No such file", "restore", "data", "data")
    expect_refused("No such file", "restore", backup, "data", PROGRAM="unbuilt")

    shutil.copytree("data", "damaged")
    cut_journals("damaged")
    expect_refused("doesn't open", "take", "damaged", "backups/new")


def a_start_during_a_step(is_linked):
    """Each step's trial of the server first tries to start it on DATA, and expects 3, for busy."""
    backup = back_up_an_empty_store()
    if is_linked:
        put_data_behind_a_link()
    Path("eager").write_text('#!/bin/sh\nDATA=data timeout 30 tmp/main\n[ $? = 3 ] && exec tmp/main\n')
    Path("eager").chmod(0o700)
    for arguments in [("take", "data", "backups/eager"), ("restore", backup, "data")]:
        done = run_tool(*arguments, PROGRAM="eager")
        assert done.returncode == 0, done


def data_behind_a_link():
    backup = back_up_an_empty_store()
    with Server() as server:
        Client("manager").post("/machines", small_machine("m"), 201)
        server.stop()
    put_data_behind_a_link()
    before = contents("data")
    assert restore(backup) and os.path.islink("data") and contents("data") != before
    assert [contents(kept) for kept in Path().glob("real folder.replaced-*")] == [before]


for scenario in [a_copy_that_breaks_off, a_copy_while_the_server_writes, data_behind_a_link]:
    with project_folder():
        scenario()
for scenario in [a_start_during_a_step, the_wrong_folder]:
    for is_linked in [False, True]:
        with project_folder():
            scenario(is_linked)
