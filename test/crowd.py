#!/usr/bin/env python3
"""Many callers ask at once, of a server with only the memory for a few of their requests."""
import collections
import concurrent.futures
import os

from service import QUERY, START, YEAR, checkouts_and_returns, issue_key, post_log, server_until_killed, status

MATLAB = {"programs": ["matlab"]}
USAGE = (f"/usage?{QUERY}", None)
LONG_READS = [(f"/{report}?{QUERY}", None) for report in ["sessions", "refusals", "usage", "timeline"]] + [
    ("/replay", {**YEAR, "licenses": [{**MATLAB, "seats": 10}]}),
    ("/sizing", {**YEAR, "licenses": [MATLAB], "max_refusals": 0}),
    ("/plan", {**YEAR, "licenses": [{**MATLAB, "offers": [{"seats": 10, "price": 100}]}], "budget": 100}),
]


def ask_all(pool, requests):
    return [pool.submit(status, *request, key=caller) for request, caller in requests]


def check_all_are_answered(replies):
    statuses = collections.Counter(reply.result() for reply in replies)
    assert statuses == {200: len(replies)}, statuses


def check_flood_holds_nobody_up(pool, flooder, other):
    flood = ask_all(pool, [(USAGE, flooder)] * 40)
    next(concurrent.futures.as_completed(flood))
    assert status(*USAGE, key=other) == 200
    assert sum(reply.done() for reply in flood) < 20, "another department waited behind the flood"
    check_all_are_answered(flood)


def main():
    os.environ["STET_MEMORY"] = "3G"
    with server_until_killed(), concurrent.futures.ThreadPoolExecutor(60) as pool:
        sessions = ((START + 60 * at, START + 60 * at + 600, f"user{at % 999}", "matlab") for at in range(500_000))
        post_log("north", checkouts_and_returns(sessions))
        departments = [issue_key("department", f"department{number}") for number in range(60)]
        check_all_are_answered(ask_all(pool, [(USAGE, caller) for caller in departments]))
        check_flood_holds_nobody_up(pool, *departments[:2])

        buyers = [issue_key("buyer", f"buyer{number}") for number in range(8)]
        check_all_are_answered(ask_all(pool, [(read, caller) for read in LONG_READS for caller in buyers]))


main()
