#!/usr/bin/env python3
"""Has strace fail, interrupt or kill a backup and a restore at each call that writes to the disk or
waits for another program. It also checks the order of their syncs, which a power loss depends on."""
import collections
import os
import re
import shutil
import subprocess
import sys
from pathlib import Path

sys.path.insert(0, os.path.join(os.path.dirname(os.path.abspath(__file__)), "support"))
from backups import check, contents, is_private, project_folder, run_tool, take
from server import DRIVERS, Client, Server, machine, visit

CALLS = "/^(mkdir|mkdirat|write|fsync|rename|renameat|renameat2|wait4)$"
ERROR, FAULTS = "error=EIO", ["signal=TERM", "signal=KILL"]


def traced(arguments, *options):
    """Runs backup.py, and returns how it ended and the calls that it made before it printed that."""
    strace = ["strace", "-o", "tmp/trace", "-y", "-e", f"trace={CALLS}", *options]
    done = run_tool(*arguments, under=strace)
    return done, re.findall(r"^(?!write\([12]<)(\w+)\((.*)", Path("tmp/trace").read_text(), re.MULTILINE)


def expect_synced(calls, folder):
    """All of the folder is synced before it loses its partial name, and each rename is synced in turn."""
    synced = [re.search("<(.*)>", rest)[1] if name == "fsync" else None for name, rest in calls]
    renames = [at for at, (name, _) in enumerate(calls) if name.startswith("rename")]
    partial = Path(re.search('"(.*?)"', calls[renames[0]][1])[1])
    assert {str(partial / name) for name in ["", *contents(folder)]} <= set(synced[: renames[0]])
    assert all(synced[at + 1] == str(partial.parent) for at in renames)


def every_fault(calls):
    seen = collections.Counter()
    for name, _ in calls:
        seen[name] += 1
        for fault in FAULTS if name == "wait4" else [ERROR, *FAULTS]:
            yield fault, ["-e", f"inject={name}:{fault}:when={seen[name]}"]


def folders():
    return {path.name: contents(path) for path in Path("work").iterdir()}


def reset(present):
    shutil.rmtree("work", ignore_errors=True)
    shutil.copytree(earlier, "work/earlier")
    if present:
        shutil.copytree("data", "work/data")


def try_every_fault(arguments, made, is_whole, present=True):
    """Only the folder that's being made may change, and only to what it should be."""
    reset(present)
    before = folders()
    done, calls = traced(arguments)
    assert done.returncode == 0, done
    expect_synced(calls, f"work/{made}")

    for fault, options in every_fault(calls):
        reset(present)
        done, _ = traced(arguments, *options)
        after, case = folders(), (arguments, options, done)
        assert all(after[name] == before[name] for name in before if name != made), case
        assert all(is_private(f"work/{name}") for name in after), case
        if fault == ERROR and done.returncode != 0:
            assert done.stderr.startswith("error: ") and after == before, case
        elif done.returncode == 0 or after.get(made) != before.get(made):
            assert is_whole(after[made]), case
            kept = [after[name] for name in after if ".replaced-" in name]
            assert kept == ([before[made]] if made in before else []), case


def stop_without_reserves(server):
    """Leaves out the files that only set disk space aside, since they'd take most of the time."""
    server.stop()
    for name in ["state.room", "store/room"]:
        os.remove(f"data/{name}")


if not shutil.which("strace") or subprocess.run(["strace", "true"], capture_output=True).returncode:
    Path(os.environ["SKIP_FILE"]).write_text("strace doesn't run here")
    sys.exit()

with project_folder():
    with Server() as server:
        Client("manager").post("/machines", machine("m", DRIVERS[0]), 201)
        stop_without_reserves(server)
    earlier, backed_up = take(), contents("data")
    with Server() as server:
        Client(DRIVERS[0]).post("/machines/m/visits", visit(1, "S1"), 201)
        stop_without_reserves(server)

    try_every_fault(["take", "work/data", "work/new"], "new", lambda _: check("work/new"))
    for present in [True, False]:
        restore = ["restore", "work/earlier", "work/data"]
        try_every_fault(restore, "data", lambda restored: restored == backed_up, present)
