"""Takes, checks and restores backups of the folder that `Server` uses, by running README.md's
steps just as they're shown. Do that inside `with project_folder()`."""
import contextlib
import hashlib
import os
import re
import shutil
import subprocess
import sys
import tempfile
import time
from pathlib import Path

from server import PROGRAM

PROJECT = Path(__file__).resolve().parents[2]


def shown_under(title):
    section = (PROJECT / "README.md").read_text().split(f"\n### {title}\n")[1].split("\n#")[0]
    return "\n".join(re.findall(r"^    (.*)", section, re.MULTILINE))


STEPS = {step: shown_under(f"{step.title()} a backup") for step in ["take", "check", "restore"]}


@contextlib.contextmanager
def project_folder():
    """Works in a new folder that has only what the steps expect to find in the project's. It's
    removed afterwards, unless something failed."""
    outer = os.getcwd()
    folder = tempfile.mkdtemp(prefix="project-", dir=outer)
    os.chdir(folder)
    try:
        Path("backup.py").write_bytes((PROJECT / "backup.py").read_bytes())
        Path("tmp").mkdir()
        Path("tmp/main").symlink_to(PROGRAM)
        yield
    finally:
        os.chdir(outer)
    shutil.rmtree(folder)


def launch(command, **settings):
    """Runs a command that starts backup.py. Unless `settings` say otherwise, that finds the program
    in tmp/ and keeps its scratch copies there."""
    env = {**os.environ, "PROGRAM": "", "TMPDIR": os.path.abspath("tmp"), **settings}
    return subprocess.run(command, env=env, capture_output=True, text=True)


def run_tool(*arguments, under=(), **settings):
    """Gives backup.py these arguments in place of a step's, perhaps under another command."""
    return launch([*under, sys.executable, "-IB", "backup.py", *arguments], **settings)


def run_step(step, backup, setup=""):
    """Returns what BACKUP then is, or none if the step ended in an error. Its shell runs `setup` first."""
    done = launch(["sh", "-c", f'{setup}\n{STEPS[step]} && echo "$BACKUP"'], BACKUP=str(backup))
    if done.returncode != 0:
        assert done.returncode == 1 and f"error: {step} failed: " in done.stderr, done
        return None
    return Path(done.stdout.splitlines()[-1])


def take(setup=""):
    """Returns the new backup, or none if the step ended in an error."""
    time.sleep(1)  # A backup is named by the second.
    return run_step("take", "", setup)


def check(backup):
    return run_step("check", backup) is not None


def restore(backup, setup=""):
    return run_step("restore", backup, setup) is not None


def files(folder):
    return sorted(path for path in Path(folder).rglob("*") if path.is_file())


def cut_journals(folder):
    """Leaves half of what's written in each, not counting the zeros that it's padded with."""
    for path in Path(folder).glob("state.[01]"):
        os.truncate(path, len(path.read_bytes().rstrip(b"\0")) // 2)


def contents(folder):
    """The name and a hash of everything in a folder. It's none if there's no such folder."""
    if not os.path.exists(folder):
        return None
    return {
        str(path.relative_to(folder)): path.is_file() and hashlib.sha256(path.read_bytes()).digest()
        for path in Path(folder).rglob("*")
    }


def is_private(folder):
    return all(path.stat().st_mode & 0o077 == 0 for path in [Path(folder), *Path(folder).rglob("*")])
