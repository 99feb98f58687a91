"""Runs the built program, which PROGRAM names, on PORT, and makes the largest calls to it."""
import http.client
import json
import os
import subprocess
import time

PORT = int(os.environ["PORT"])
DRIVERS = [f"driver-{n}" for n in range(5)]
NAMES = ["manager", "counter-0", "counter-1", *DRIVERS]
SLOTS = [f"{n:032}" for n in range(100)]


def token(name):
    return f"{name}-0123456789abcdef"


class Server(subprocess.Popen):
    def __exit__(self, *error):
        """The end of a `with` kills it, if it's still running."""
        self.kill()
        super().__exit__(*error)


def start():
    tokens = ",".join(f"{name}:{token(name)}" for name in NAMES)
    server = Server(
        [os.environ["PROGRAM"]],
        env={**os.environ, "DATA": "data", "TOKENS": tokens},
        stdout=subprocess.PIPE,
        stderr=open("server.log", "a"),
    )
    assert server.stdout.readline().startswith(b"ready"), open("server.log").read()[-2000:]
    return server


class Client:
    def __init__(self, name):
        self.headers = {"authorization": f"Bearer {token(name)}"}
        self.connection = http.client.HTTPConnection("127.0.0.1", PORT, timeout=60)

    def send(self, method, path, body, status):
        self.connection.request(method, path, body, self.headers)
        reply = self.connection.getresponse()
        text = reply.read()
        assert reply.status == status, (method, path, reply.status, text[:200])
        return json.loads(text)

    def get(self, path, status=200):
        return self.send("GET", path, None, status)

    def post(self, path, body, status):
        return self.send("POST", path, json.dumps(body).encode(), status)

    def listed(self, path):
        """Pages through a list whose path ends in ? or &."""
        page = self.get(path)
        yield from page["items"]
        while page["next"] is not None:
            page = self.get(f"{path}after={page['next']}")
            yield from page["items"]

    def count_listed(self, path):
        return sum(1 for _ in self.listed(path))


def machine(id, driver):
    slots = [{"slot": slot, "capacity": 1000, "stock": 1000, "meter": 0} for slot in SLOTS]
    return {"id": id, "driver": driver, "tolerance": 0, "cashMeter": 0, "slots": slots}


def visit(seq, seal):
    """A visit on which every meter has advanced as far as it may."""
    refill = {"meter": seq * 499_999 % 1_000_000, "found": 1000, "removed": 1000, "added": 1000}
    return {
        "seq": seq,
        "cashMeter": seq * 49_999_999 % 100_000_000,
        "seal": seal,
        "slots": [{"slot": slot, **refill} for slot in SLOTS],
    }


def correction(seq, short_by):
    """Lowers that visit's cash meter and what it added to every slot, with the longest note."""
    sent = visit(seq, None)
    return {
        "cashMeter": (sent["cashMeter"] - short_by) % 100_000_000,
        "slots": [{**slot, "added": 1000 - short_by} for slot in sent["slots"]],
        "note": "\U0001fa99" * 500,
    }


def timed(what, work):
    started = time.monotonic()
    result = work()
    print(f"{what}: {time.monotonic() - started:.2f} s", flush=True)
    return result
