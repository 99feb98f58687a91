"""Takes, checks and restores backups of the folder that `server.start` uses."""
import itertools
import os
import signal
import subprocess
from pathlib import Path

# README.md gives no steps, so these are what its reader would try.
STEPS = {
    "take": 'mkdir -p backups && cp -a data "$BACKUP"',
    "check": 'ls -R "$BACKUP"',
    "restore": 'rm -rf data && cp -a "$BACKUP" data',
}
numbers = itertools.count()


def run(step, backup):
    """Returns whether the step succeeded."""
    env = {**os.environ, "BACKUP": str(backup)}
    return subprocess.run(["sh", "-c", STEPS[step]], env=env, capture_output=True).returncode == 0


def take():
    """Returns the new backup, or none if the step ended in an error."""
    backup = Path(f"backups/{next(numbers)}")
    return backup if run("take", backup) else None


def check(backup):
    return run("check", backup)


def restore(backup):
    return run("restore", backup)


def stop(server, how=signal.SIGTERM):
    server.send_signal(how)
    assert server.wait(60) == 0


def files(folder):
    return sorted(path for path in Path(folder).rglob("*") if path.is_file())
