#!/usr/bin/env python3
"""After four years with no restart on one server, every period can still be asked about.

Run `stet build` first.
"""
import pathlib
import sys

sys.path.append(str(pathlib.Path(__file__).resolve().parent.parent / "test"))
from service import DAY, START, YEAR, call, checkout_and_return, issue_key, own_server, post_log, set_rule, timed

SESSIONS = 4 * 365 * DAY // 30
HOUR = "from=2026-06-01T00:00:00Z&to=2026-06-01T01:00:00Z"


def events_of(number):
    start = START + 30 * number
    user = f"firstname.lastname{number % 1_000}@university.example"
    return checkout_and_return(number, start, start + 3_600, "physics",
                               user=user, program="matlab", handle=f"{number:036}")


def post_logs():
    for first in range(0, SESSIONS, 100_000):
        numbers = range(first, min(first + 100_000, SESSIONS))
        post_log("north", [event for number in numbers for event in events_of(number)])
    post_log("south", [{"at": "2026-06-01T00:00:00Z", "line": 1, "type": "checkout", "user": "hal",
                        "department": "history", "program": "stata"}])


def rows(usage):
    return [(row["program"], row["sessions"], row["peak_people"]) for row in usage["programs"]]


def check_reports():
    assert rows(timed(f"/usage?{HOUR}")) == [("matlab", 239, 120), ("stata", 1, 1)]
    history = issue_key("department", "history")
    assert rows(call(f"/usage?{HOUR}", key=history)) == [("stata", 1, 1)]
    assert rows(timed("/usage?from=2020-06-01T00:00:00Z&to=2020-06-01T01:00:00Z")) == []


def check_sizings():
    matlab = {"programs": ["matlab"]}
    for period in [
        {"from": "2026-06-01T00:00:00Z", "to": "2026-06-02T00:00:00Z"},
        YEAR,
        {"from": "2029-01-01T00:00:00Z", "to": "2030-01-01T00:00:00Z"},
    ]:
        assert timed("/sizing", {**period, "licenses": [matlab], "max_refusals": 0})["seats"] == 120
    offers = [{"seats": count, "price": count} for count in [119, 120, 121]]
    assert timed("/plan", {**YEAR, "licenses": [{**matlab, "offers": offers}], "max_refusals": 0})["seats"] == [120]


with own_server():
    post_logs()
    for rule in ["fixed", "median"]:
        set_rule(rule)
        check_reports()
        check_sizings()
