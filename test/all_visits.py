#!/usr/bin/env python3
"""Reaches the cap of 500,000 visits in all. Each is as small as can be, so that this is quick enough
for every change. slow/full.py does it with the largest. Then it restores a backup of them all."""
import functools
import json
import os
import shutil
import socket
import sys

sys.path.insert(0, os.path.join(os.path.dirname(os.path.abspath(__file__)), "support"))
from backups import project_folder, restore, take
from server import DRIVERS, PORT, Client, Server, small_figures, small_machine, timed, token

MACHINES, VISITS_EACH, BATCH = 250, 2000, 20


@functools.cache
def visit_body(seq):
    return json.dumps({"seq": seq, "seal": None, **small_figures(seq)}, separators=(",", ":"))


def request(number, seq):
    body = visit_body(seq)
    return (
        f"POST /machines/m{number}/visits HTTP/1.1\r\nhost: 127.0.0.1\r\n"
        f"authorization: Bearer {token(DRIVERS[0])}\r\ncontent-length: {len(body)}\r\n\r\n{body}"
    )


def expect_created(connection, count):
    """Reads this many replies, each of which is 201 and ends with its empty list of corrections."""
    replies = b""
    while replies.count(b"[]}") < count:
        more = connection.recv(1 << 16)
        replies += more
        assert more and b'"error"' not in replies, replies[-300:]
    assert replies.count(b"HTTP/1.1 201") == count, replies[-300:]


def fill():
    """Every machine has a batch of calls waiting at once, so that they share the disk's syncs."""
    connections = [socket.create_connection(("127.0.0.1", PORT), 60) for _ in range(MACHINES)]
    for first in range(1, VISITS_EACH + 1, BATCH):
        for number, connection in enumerate(connections):
            connection.sendall("".join(request(number, first + i) for i in range(BATCH)).encode())
        for connection in connections:
            expect_created(connection, BATCH)


def expect_full():
    driver = Client(DRIVERS[0])
    refused = driver.send("POST", f"/machines/m{MACHINES}/visits", visit_body(1), 409)
    assert refused == {"error": "limit"}
    driver.send("POST", "/machines/m0/visits", visit_body(VISITS_EACH), 200)


with project_folder():
    with Server() as server:
        manager = Client("manager")
        for number in range(MACHINES + 1):
            manager.post("/machines", small_machine(f"m{number}"), 201)
        timed("visits", fill)
        expect_full()
        server.stop()

    backup = timed("a backup", take)
    shutil.rmtree("data")
    assert timed("a restore", lambda: restore(backup))
    with Server():
        expect_full()
