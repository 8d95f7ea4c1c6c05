"""Starts the built server and calls it, for the scripts."""
import contextlib
import json
import os
import pathlib
import socket
import subprocess
import tempfile
import time
import urllib.error
import urllib.request

ADMIN = "a-long-token-for-this-script"
START, DAY = 1_767_225_600, 86_400
YEAR = {"from": "2026-01-01T00:00:00Z", "to": "2027-01-01T00:00:00Z"}
QUERY = "from={from}&to={to}".format(**YEAR)


def timestamp(at):
    return time.strftime("%Y-%m-%dT%H:%M:%SZ", time.gmtime(at))


def call(path, body=None, key=ADMIN, method=None):
    data = None if body is None else json.dumps(body).encode()
    headers = {"authorization": f"Bearer {key}", "content-type": "application/json"}
    request = urllib.request.Request(os.environ["URL"] + path, data, headers, method=method)
    with urllib.request.build_opener(urllib.request.ProxyHandler({})).open(request) as reply:
        return json.load(reply)


def status(path, body=None, **options):
    try:
        call(path, body, **options)
    except urllib.error.HTTPError as refusal:
        return refusal.code
    return 200


def timed(path, body=None):
    began = time.monotonic()
    reply = call(path, body)
    print(f"{path.split('?')[0]}: {time.monotonic() - began:.1f} s", flush=True)
    return reply


def cost(server, path, body):
    """Returns the reply, and the least CPU time of three calls, which other scripts hardly change."""
    def ticks():
        with open(f"/proc/{server.pid}/stat") as stat:
            return sum(map(int, stat.read().rsplit(")", 1)[1].split()[11:13]))

    costs = []
    for _ in range(3):
        before = ticks()
        reply = call(path, body)
        costs.append(ticks() - before)
    return reply, min(costs)


def post_log(name, events):
    key = call("/keys", {"role": "server", "name": name})["key"]
    for first in range(0, len(events), 10_000):
        batch = events[first:first + 10_000]
        assert call("/events", {"events": batch}, key) == {"added": len(batch), "duplicates": 0}


@contextlib.contextmanager
def server_until_killed():
    environment = {**os.environ, "ADMIN_TOKENS": f"it:{ADMIN}"}
    with subprocess.Popen([os.environ["PROGRAM"]], env=environment, stdout=subprocess.PIPE) as server:
        try:
            assert server.stdout.readline(), "the server didn't start"
            yield server
        finally:
            server.kill()


@contextlib.contextmanager
def own_server():
    """For the scripts in slow/, which aren't given a program, a port or a folder."""
    with socket.create_server(("127.0.0.1", 0)) as free:
        port = free.getsockname()[1]
    os.environ.setdefault("PROGRAM", str(pathlib.Path(__file__).resolve().parent.parent / "tmp/main"))
    with tempfile.TemporaryDirectory() as data:
        os.environ.update(DATA=data, PORT=str(port), URL=f"http://127.0.0.1:{port}")
        with server_until_killed():
            yield


def checkouts_and_returns(sessions, department_of=lambda user: "physics"):
    """Returns the log of these sessions, each of which is a start, an end, a person and a program."""
    events = []
    for start, end, user, program in sessions:
        seat = {"user": user, "program": program}
        events.append({**seat, "at": timestamp(start), "type": "checkout", "department": department_of(user)})
        events.append({**seat, "at": timestamp(end), "type": "return"})
    return [{**event, "line": line} for line, event in enumerate(events)]
