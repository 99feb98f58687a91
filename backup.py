#!/usr/bin/env python3
"""usage: backup.py take DATA BACKUP
       backup.py check BACKUP
       backup.py restore BACKUP DATA

Takes, checks and restores backups of the server's data. README.md has the steps."""
import contextlib
import ctypes
import fcntl
import hashlib
import os
import secrets
import shutil
import signal
import subprocess
import sys
import tempfile
import time
from pathlib import Path

# A backup is a folder of these two files.
ARCHIVE, CHECKSUM = "data.tar.gz", "SHA256SUMS"

# The server locks these files of DATA while it runs, and writes the last when it stops cleanly.
LOCKED, STOP_MARK = ["store/begun", "state.0"], "state.end"

PROGRAM = Path(os.environ.get("PROGRAM") or Path(__file__).parent / "tmp/main").absolute()

libc = ctypes.CDLL(None, use_errno=True)
AT_FDCWD, RENAME_EXCHANGE, PR_SET_PDEATHSIG = -100, 2, 1


class Failure(Exception):
    pass


def take(data, backup):
    if backup.exists():
        raise Failure(f"{backup} is already there, and a backup is never replaced")
    if data in backup.parents:
        raise Failure("a backup can't be kept inside DATA")
    with server_locked_out(data, "rb", fcntl.LOCK_SH):
        if not (data / STOP_MARK).exists():
            raise Failure(f"{data} isn't the whole folder of a server that was stopped cleanly")
        with partial_folder(backup) as partial:
            with open(partial / ARCHIVE, "wb") as archive:
                tar(["--use-compress-program=gzip -1", "-cf", "-", "."], cwd=data, stdout=archive)
            (partial / CHECKSUM).write_bytes(checksum(partial))
            check(partial)
            sync_all(partial)
            move(partial, backup)
    return f"Backed up {data} to {backup}"


def check(backup):
    # Opening the data may upgrade it, so the server only gets a copy that's thrown away.
    with tempfile.TemporaryDirectory(prefix="backup-check-") as copy:
        unpack(backup, copy)
        try_server(copy)
    return f"{backup} is whole, and the server opens it"


def restore(backup, data):
    present = os.listdir(data) if data.exists() else []
    if present and not any(name == "store" or name.startswith("state.") for name in present):
        raise Failure(f"{data} holds something other than the server's data")
    with server_locked_out(data, "r+b", fcntl.LOCK_EX):
        check(backup)
        with partial_folder(data) as partial:
            unpack(backup, partial)
            sync_all(partial)
            if not present:
                move(partial, data)
                return f"Restored {data}"
            kept = replace(data, partial)
    return f"Restored {data}. What it held is kept in {kept}"


@contextlib.contextmanager
def server_locked_out(data, mode, lock):
    """Fails if the server is running on this folder, and otherwise keeps it from starting."""
    with contextlib.ExitStack() as held:
        for name in LOCKED:
            try:
                fcntl.lockf(held.enter_context(open(data / name, mode)), lock | fcntl.LOCK_NB)
            except FileNotFoundError:
                continue  # Data that's lost or damaged can still be replaced.
            except BlockingIOError:
                raise Failure(f"{data} is in use. Stop the server, and wait for it to exit")
        yield


@contextlib.contextmanager
def partial_folder(path):
    """A private folder beside `path`, which is removed afterwards unless it has been moved."""
    if not path.parent.exists():
        path.parent.mkdir()
        sync(path.parent.parent)
    partial = Path(tempfile.mkdtemp(prefix=f"{path.name}.partial-", dir=path.parent))
    try:
        yield partial
    finally:
        shutil.rmtree(partial, ignore_errors=True)


def checksum(backup):
    """The line that sha256sum would print for the archive."""
    digest = hashlib.sha256()
    with open(backup / ARCHIVE, "rb") as archive:
        for block in iter(lambda: archive.read(1 << 20), b""):
            digest.update(block)
    return f"{digest.hexdigest()}  {ARCHIVE}\n".encode()


def unpack(backup, folder):
    if (backup / CHECKSUM).read_bytes() != checksum(backup):
        raise Failure(f"{backup} is cut short or damaged")
    with open(backup / ARCHIVE, "rb") as archive:
        tar(["--no-same-permissions", "-xzf", "-"], cwd=folder, stdin=archive)


def tar(arguments, **options):
    if subprocess.run(["tar", *arguments], **options).returncode != 0:
        raise Failure("tar didn't finish")


def try_server(folder):
    """Starts the server on a spare port, with a token that nobody knows, and ends it once it's up."""
    tokens = f"manager:{secrets.token_hex()}"
    with subprocess.Popen(
        [PROGRAM],
        env={"DATA": folder, "DATA_THERE": "1", "PORT": "0", "TOKENS": tokens},
        stdout=subprocess.PIPE,
        stderr=subprocess.STDOUT,
        preexec_fn=lambda: libc.prctl(PR_SET_PDEATHSIG, signal.SIGKILL),  # It can't outlive us.
    ) as server:
        try:
            line = b""
            for line in server.stdout:
                if line.startswith(b"ready "):
                    return
        finally:
            server.kill()
    raise Failure(f"the server doesn't open this data: {line.decode(errors='replace').strip()}")


def replace(data, partial):
    """Puts a finished folder in DATA's place, and returns where DATA's old contents are kept.

    It takes its final name before the swap, so the old contents are never called partial."""
    kept = data.with_name(f"{data.name}.replaced-{time.strftime('%Y-%m-%d-%H%M%S')}-{os.getpid()}")
    unpacked = partial.stat()
    try:
        move(partial, kept)
        move(kept, data, swap)
    finally:
        if kept.exists() and os.path.samestat(kept.stat(), unpacked):  # They weren't swapped.
            shutil.rmtree(kept)
    return kept


def swap(one, other):
    """Swaps two folders in one step. With two renames, a crash could leave no DATA, and the server
    would then start empty."""
    if libc.renameat2(AT_FDCWD, bytes(one), AT_FDCWD, bytes(other), RENAME_EXCHANGE) != 0:
        why = os.strerror(ctypes.get_errno())
        raise Failure(f"can't replace {other} ({why}). Move it away, or restore to another folder")


def move(old, new, rename=os.rename):
    """Renames a folder so that it outlasts a power loss, or else puts it back."""
    rename(old, new)
    try:
        sync(new.parent)
    except OSError:
        rename(new, old)
        raise


def sync_all(folder):
    for path in [*folder.rglob("*"), folder]:
        sync(path)


def sync(path):
    descriptor = os.open(path, os.O_RDONLY)
    try:
        os.fsync(descriptor)
    finally:
        os.close(descriptor)


def main(command="", *paths):
    commands = {("take", 2): take, ("check", 1): check, ("restore", 2): restore}
    if (command, len(paths)) not in commands:
        sys.exit(__doc__)
    os.umask(0o077)
    signal.signal(signal.SIGTERM, signal.default_int_handler)  # so that it cleans up, as at Ctrl-C
    try:
        outcome = commands[command, len(paths)](*(Path(path).resolve() for path in paths))
    except (Failure, OSError) as error:
        sys.exit(f"error: {command} failed: {error}")
    except KeyboardInterrupt:
        sys.exit(f"error: {command} was interrupted")
    print(outcome)


if __name__ == "__main__":
    main(*sys.argv[1:])
