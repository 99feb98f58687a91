"""Runs the built program, which PROGRAM names, on PORT, and makes calls to it, with the smallest bodies
or the largest."""
import http.client
import json
import os
import signal
import subprocess
import time

PROGRAM = os.path.abspath(os.environ["PROGRAM"])
PORT = int(os.environ["PORT"])
DRIVERS = [f"driver-{n}" for n in range(5)]
NAMES = ["manager", "counter-0", "counter-1", *DRIVERS]
SLOTS = [f"{n:032}" for n in range(100)]


def token(name):
    return f"{name}-0123456789abcdef"


class Server:
    """Runs on the folder `data` inside a `with`, whose end kills it if it hasn't been stopped."""

    def __enter__(self):
        self._start()
        return self

    def __exit__(self, *error):
        self.kill()

    def _start(self):
        tokens = ",".join(f"{name}:{token(name)}" for name in NAMES)
        env = {**os.environ, "DATA": "data", "TOKENS": tokens}
        with open("server.log", "a") as log:
            self.process = subprocess.Popen([PROGRAM], env=env, stdout=subprocess.PIPE, stderr=log)
        assert self.process.stdout.readline().startswith(b"ready"), open("server.log").read()[-2000:]

    def stop(self, how=signal.SIGTERM):
        self.process.send_signal(how)
        assert self.process.wait(60) == 0

    def kill(self):
        self.process.kill()
        self.process.wait()

    def kill_and_restart(self):
        self.kill()
        self._start()


class Client:
    def __init__(self, name):
        self.headers = {"authorization": f"Bearer {token(name)}"}
        self.connection = http.client.HTTPConnection("127.0.0.1", PORT, timeout=60)

    def call(self, method, path, body=None):
        """Returns the status, which is never a 5xx, and the answer. A dict is sent as JSON."""
        sent = json.dumps(body).encode() if isinstance(body, dict) else body
        self.connection.request(method, path, sent, self.headers)
        reply = self.connection.getresponse()
        text = reply.read()
        assert reply.status < 500, (method, path, reply.status, text[:200])
        return reply.status, json.loads(text)

    def send(self, method, path, body, status):
        got, answer = self.call(method, path, body)
        assert got == status, (method, path, got, str(answer)[:200])
        return answer

    def get(self, path, status=200):
        return self.send("GET", path, None, status)

    def post(self, path, body, status):
        return self.send("POST", path, body, status)

    def listed(self, path):
        """Pages through a list whose path ends in ? or &."""
        page = self.get(path)
        yield from page["items"]
        while page["next"] is not None:
            page = self.get(f"{path}after={page['next']}")
            yield from page["items"]

    def count_listed(self, path):
        return sum(1 for _ in self.listed(path))


def small_machine(id, capacity=1, stock=0, tolerance=0):
    """The first driver's, with one slot, A."""
    slots = [{"slot": "A", "capacity": capacity, "stock": stock, "meter": 0}]
    return {**machine(id, DRIVERS[0]), "tolerance": tolerance, "slots": slots}


def small_figures(cents, meter=0, found=0, added=0):
    """What a visit, a correction or a reset of such a machine reads."""
    slot = {"slot": "A", "meter": meter, "found": found, "removed": 0, "added": added}
    return {"cashMeter": cents, "slots": [slot]}


def machine(id, driver):
    slots = [{"slot": slot, "capacity": 1000, "stock": 1000, "meter": 0} for slot in SLOTS]
    return {"id": id, "driver": driver, "tolerance": 0, "cashMeter": 0, "slots": slots}


def visit(seq, seal):
    """A visit on which every meter has advanced as far as it may."""
    refill = {"meter": seq * 499_999 % 1_000_000, "found": 1000, "removed": 1000, "added": 1000}
    return {
        "seq": seq,
        "cashMeter": seq * 49_999_999 % 100_000_000,
        "seal": seal,
        "slots": [{"slot": slot, **refill} for slot in SLOTS],
    }


def correction(seq, short_by):
    """Lowers that visit's cash meter and what it added to every slot, with the longest note."""
    sent = visit(seq, None)
    return {
        "cashMeter": (sent["cashMeter"] - short_by) % 100_000_000,
        "slots": [{**slot, "added": 1000 - short_by} for slot in sent["slots"]],
        "note": "\U0001fa99" * 500,
    }


def timed(what, work):
    started = time.monotonic()
    result = work()
    print(f"{what}: {time.monotonic() - started:.2f} s", flush=True)
    return result
