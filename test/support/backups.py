"""Takes, checks and restores backups of the folder that `server.start` uses."""
import hashlib
import itertools
import os
import signal
import subprocess
from pathlib import Path

# README.md gives no steps, so these are what its reader would try.
STEPS = {
    "take": 'mkdir -p backups && cp -a data "$BACKUP"',
    "check": 'ls -R "$BACKUP"',
    "restore": 'rm -rf data && cp -a "$BACKUP" data',
}
numbers = itertools.count()


def run(step, backup, setup=""):
    """Returns whether the step succeeded. Its shell runs `setup` first."""
    env = {**os.environ, "BACKUP": str(backup)}
    script = f"{setup}\n{STEPS[step]}"
    return subprocess.run(["sh", "-c", script], env=env, capture_output=True).returncode == 0


def take(setup=""):
    """Returns the new backup, or none if the step ended in an error."""
    backup = Path(f"backups/{next(numbers)}")
    return backup if run("take", backup, setup) else None


def check(backup):
    return run("check", backup)


def restore(backup, setup=""):
    return run("restore", backup, setup)


def stop(server, how=signal.SIGTERM):
    server.send_signal(how)
    assert server.wait(60) == 0


def files(folder):
    return sorted(path for path in Path(folder).rglob("*") if path.is_file())


def contents(folder):
    """The name and a hash of everything in a folder. It's none if there's no such folder."""
    if not os.path.exists(folder):
        return None
    return {
        str(path.relative_to(folder)): path.is_file() and hashlib.sha256(path.read_bytes()).digest()
        for path in Path(folder).rglob("*")
    }


def is_private(folder):
    return all(path.stat().st_mode & 0o077 == 0 for path in [Path(folder), *Path(folder).rglob("*")])
