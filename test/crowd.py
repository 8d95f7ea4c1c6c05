#!/usr/bin/env python3
"""Many callers ask at once, of a server with only the memory for a few of their requests."""
import collections
import concurrent.futures
import os

from service import QUERY, START, call, checkouts_and_returns, post_log, server_until_killed, status


def key(role, name):
    return call("/keys", {"role": role, "name": name})["key"]


def check_all_are_answered(pool, requests):
    replies = [pool.submit(status, path, body, key=caller) for path, body, caller in requests]
    statuses = collections.Counter(reply.result() for reply in replies)
    assert statuses == {200: len(requests)}, (requests[0][0], statuses)


def main():
    os.environ["STET_MEMORY"] = "2G"
    with server_until_killed(), concurrent.futures.ThreadPoolExecutor(60) as pool:
        sessions = ((START + 60 * at, START + 60 * at + 600, f"user{at % 999}", "matlab") for at in range(500_000))
        post_log("north", checkouts_and_returns(sessions))
        departments = [key("department", f"department{number}") for number in range(60)]
        check_all_are_answered(pool, [(f"/usage?{QUERY}", None, caller) for caller in departments])


main()
