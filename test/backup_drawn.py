#!/usr/bin/env python3
"""Whatever was recorded, and whatever then befalls the backup or the present data, a restore gives
back every answer, or else ends in an error and changes nothing."""
import os
import random
import shutil
import signal
import sys
from pathlib import Path

sys.path.insert(0, os.path.join(os.path.dirname(os.path.abspath(__file__)), "support"))
from backups import check, contents, cut_journals, files, is_private, project_folder, restore, take
from server import DRIVERS, Client, Server, small_machine

MACHINES = ["m0", "m1", "m2"]
COUNTERS = ["counter-0", "counter-1"]
CALLERS = ["manager", *COUNTERS, *DRIVERS[:2]]
SEALS = [f"S{number}" for number in range(60)]


def work(seed):
    """Draws changes of all seven kinds, and returns each with its answer. The same seed on the same
    data draws the same ones."""
    draw, clients, log = random.Random(seed), {name: Client(name) for name in CALLERS}, []

    def post(name, path, body):
        log.append((name, path, body, clients[name].call("POST", path, body)))

    for id in MACHINES:
        post("manager", "/machines", small_machine(id, capacity=20, stock=10, tolerance=100))
    for _ in range(100):
        path, bag = f"/machines/{draw.choice(MACHINES)}", f"/bags/{draw.choice(SEALS)}"
        now = clients["manager"].get(path)
        slot = {**now["slots"][0], "found": draw.randrange(9), "removed": 0, "added": 3}
        figures = {"cashMeter": now["cashMeter"] + draw.randrange(400), "slots": [slot]}
        visit = {"seq": now["seq"] + 1, "seal": draw.choice([None, *SEALS]), **figures}
        change = draw.choice([
            *2 * [(now["driver"], f"{path}/visits", visit)],
            *2 * [(draw.choice(COUNTERS), f"{bag}/counts", {"coins": {"100": draw.randrange(5)}})],
            ("manager", f"{bag}/settle", {"amount": 5, "note": "lost"}),
            ("manager", f"{path}/visits/{now['seq']}/correct", {**figures, "note": "typo"}),
            ("manager", f"{path}/reset", figures),
            ("manager", f"{path}/driver", {"driver": draw.choice(DRIVERS[:2])}),
        ])
        post(*change)
    return log


def every_answer(log):
    """What each caller is shown of everything, and told when they send a visit or a count again."""
    paths = ["/machines", "/bags", *(f"/bags/{seal}" for seal in SEALS)]
    for id in MACHINES:
        paths += [f"/machines/{id}", f"/machines/{id}/report", f"/bags?machine={id}"]
        last = Client("manager").get(f"/machines/{id}")["seq"]
        paths += [f"/machines/{id}/visits/{seq}" for seq in range(1, last + 2)]
    clients = {name: Client(name) for name in CALLERS}
    shown = [client.call("GET", path) for client in clients.values() for path in paths]
    sent = [(name, path, body) for name, path, body, (status, _) in log if status == 201]
    return shown + [clients[name].call("POST", path, body) for name, path, body in sent]


def crash_and_recover(server):
    server.kill_and_restart()
    server.stop()


def a_restore_gives_every_answer(seed, end, mishap):
    with Server() as server:
        log = work(seed)
        answers = every_answer(log)
        end(server)
    present = contents("data")
    backup = take()
    assert check(backup) and contents("data") == present

    with Server():
        later = work(seed + 100)
    mishap()
    assert restore(backup)
    with Server() as server:
        assert every_answer(log) == answers, seed
        assert work(seed + 100) == later, seed
        server.stop()
    return backup


def damages(whole, draw):
    """The ways for a file to go wrong, at both its ends and at drawn places. None is a lost file."""
    yield from [None, whole + b"\0", bytes(len(whole))]
    for at in [0, 4, len(whole) - 1, *(draw.randrange(len(whole)) for _ in range(6))]:
        yield whole[:at]
        yield whole[:at] + whole[at + 1 :]
        yield whole[:at] + bytes([whole[at] ^ 1 << draw.randrange(8)]) + whole[at + 1 :]


def damage_ends_in_an_error(backup, other):
    draw, present, beside = random.Random(0), contents("data"), sorted(os.listdir())
    for path in files(backup):
        whole = path.read_bytes()
        for damaged in [*damages(whole, draw), (other / path.relative_to(backup)).read_bytes()]:
            path.unlink(missing_ok=True)
            if damaged is not None:
                path.write_bytes(damaged)
            assert not check(backup), f"damage to {path} passed the check"
            assert not restore(backup), f"damage to {path} was restored"
            assert sorted(os.listdir()) == beside
        assert contents("data") == present

        # Where there's no DATA, none appears.
        os.rename("data", "away")
        assert not restore(backup) and not os.path.exists("data")
        os.rename("away", "data")
        path.write_bytes(whole)
    assert check(backup)


def running_out_of_room_harms_nothing(backup):
    present, earlier, beside = contents("data"), contents("backups"), sorted(os.listdir())
    for blocks in [0, 1, 16]:
        assert take(f"ulimit -f {blocks}") is None
        assert contents("backups") == earlier, "a failed backup left something behind"
        assert not restore(backup, f"ulimit -f {blocks}")
        assert contents("data") == present, "a failed restore changed DATA"
        assert sorted(os.listdir()) == beside


def other_users_are_kept_out():
    for path in [Path("data"), *Path("data").rglob("*")]:
        path.chmod(0o755)
    backup = take("umask 0")
    assert is_private(backup), "others can read the backup"
    assert restore(backup, "umask 0") and is_private("data")


ends = [Server.stop, crash_and_recover, lambda server: server.stop(signal.SIGINT)]
mishaps = [lambda: shutil.rmtree("data"), lambda: cut_journals("data"), lambda: None]

# These share one folder on purpose. Each history goes on from the one before, and the last three
# parts need the data and the backups that they leave.
with project_folder():
    taken = [a_restore_gives_every_answer(*case) for case in zip(range(3), ends, mishaps)]
    damage_ends_in_an_error(taken[-1], taken[0])
    running_out_of_room_harms_nothing(taken[0])
    other_users_are_kept_out()
