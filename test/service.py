"""What the scripts share: starting the built server, calling it, and writing its logs."""
import contextlib
import json
import os
import pathlib
import socket
import subprocess
import tempfile
import time
import urllib.error
import urllib.request

ADMIN = "a-long-token-for-this-script"
START, DAY = 1_767_225_600, 86_400
YEAR = {"from": "2026-01-01T00:00:00Z", "to": "2027-01-01T00:00:00Z"}
QUERY = "from={from}&to={to}".format(**YEAR)


def timestamp(at):
    return time.strftime("%Y-%m-%dT%H:%M:%SZ", time.gmtime(at))


def call(path, body=None, key=ADMIN, method=None):
    data = None if body is None else json.dumps(body).encode()
    headers = {"authorization": f"Bearer {key}", "content-type": "application/json"}
    request = urllib.request.Request(os.environ["URL"] + path, data, headers, method=method)
    with urllib.request.build_opener(urllib.request.ProxyHandler({})).open(request) as reply:
        return json.load(reply)


def status(path, body=None, **options):
    try:
        call(path, body, **options)
    except urllib.error.HTTPError as refusal:
        return refusal.code
    return 200


def timed(path, body=None):
    began = time.monotonic()
    reply = call(path, body)
    print(f"{path.split('?')[0]}: {time.monotonic() - began:.1f} s", flush=True)
    return reply


def cost(server, path, body):
    """Returns the reply, and the least CPU time of three calls, which other scripts hardly change."""
    def ticks():
        with open(f"/proc/{server.pid}/stat") as stat:
            return sum(map(int, stat.read().rsplit(")", 1)[1].split()[11:13]))

    costs = []
    for _ in range(3):
        before = ticks()
        reply = call(path, body)
        costs.append(ticks() - before)
    return reply, min(costs)


def issue_key(role, name):
    return call("/keys", {"role": role, "name": name})["key"]


def set_rule(rule):
    print(rule)
    wanted = {**call("/settings"), "unreturned_session_rule": rule}
    assert call("/settings", wanted, method="PUT") == wanted


def post_log(name, events):
    key = issue_key("server", name)
    for first in range(0, len(events), 10_000):
        batch = events[first:first + 10_000]
        assert call("/events", {"events": batch}, key) == {"added": len(batch), "duplicates": 0}


def check_one_fewer_is_too_few(request, sized):
    """A sizing's count meets its limits, in all and for the programs being bought, and one fewer doesn't."""
    def replay(licenses):
        return call("/replay", {"from": request["from"], "to": request["to"], "licenses": licenses})

    licenses = request["licenses"]
    [bought] = [it["programs"] for it in licenses if "seats" not in it]
    allowed = allowed_for_bought = sized["allowed_refusals"]
    if "max_refusal_percent" in request and any(set(it["programs"]) - set(bought) for it in licenses):
        attempts = replay([{"programs": bought, "seats": 0}])["attempts"]
        allowed_for_bought = attempts * request["max_refusal_percent"] // 100

    def meets_limits(replayed):
        for_bought = sum(attempt["program"] in bought for attempt in replayed["turned_away"])
        return replayed["refusals"] <= allowed and for_bought <= allowed_for_bought

    assert meets_limits(sized["replay"])
    assert not meets_limits(replay([{"seats": sized["seats"] - 1, **it} for it in licenses]))


@contextlib.contextmanager
def server_until_killed():
    environment = {**os.environ, "ADMIN_TOKENS": f"it:{ADMIN}"}
    with subprocess.Popen([os.environ["PROGRAM"]], env=environment, stdout=subprocess.PIPE) as server:
        try:
            assert server.stdout.readline(), "the server didn't start"
            yield server
        finally:
            server.kill()


@contextlib.contextmanager
def own_server():
    """For the scripts in slow/, which aren't given a program, a port or a folder."""
    with socket.create_server(("127.0.0.1", 0)) as free:
        port = free.getsockname()[1]
    os.environ.setdefault("PROGRAM", str(pathlib.Path(__file__).resolve().parent.parent / "tmp/main"))
    with tempfile.TemporaryDirectory() as data:
        os.environ.update(DATA=data, PORT=str(port), URL=f"http://127.0.0.1:{port}")
        with server_until_killed():
            yield


def daytime(rng, day):
    """Returns a time between 08:00 and 20:00 on that day of the year."""
    return START + day * DAY + int(rng.triangular(8, 20) * 3600)


def checkout_and_return(number, start, end, department, **seat):
    """Returns the two events of a log's session with that number."""
    return [
        {**seat, "at": timestamp(start), "line": 2 * number, "type": "checkout", "department": department},
        {**seat, "at": timestamp(end), "line": 2 * number + 1, "type": "return"},
    ]


def checkouts_and_returns(sessions, department_of=lambda user: "physics"):
    """Returns the log of these sessions, each of which is a start, an end, a person and a program."""
    events = []
    for number, (start, end, user, program) in enumerate(sessions):
        events += checkout_and_return(number, start, end, department_of(user), user=user, program=program)
    return events
