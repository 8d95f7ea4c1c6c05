#!/usr/bin/env python3
"""A sizing replays the demand once for each count, so names mustn't add to the cost of a replay.

This sizes the same demand under different names and lists of programs. Each has to get the same
count, in about the time of the plainest, whatever the machine's speed.
"""
import random
import time

from service import DAY, START, YEAR, call, checkouts_and_returns, post_log, server_until_killed

MOST_TIMES_SLOWER = 4


def post_demand(user_prefix, program):
    rng = random.Random(1)
    starts = [START + rng.randrange(2 * DAY) for _ in range(20_000)]
    sessions = [(start, start + 7_200, f"{user_prefix}{user}", program) for user, start in enumerate(starts)]
    post_log(program, checkouts_and_returns(sessions))


def size(licenses):
    """Returns the count, and the best of three times."""
    times = []
    for _ in range(3):
        began = time.monotonic()
        sized = call("/sizing", {**YEAR, "licenses": licenses, "max_refusal_percent": 20})
        times.append(time.monotonic() - began)
    return sized["seats"], min(times)


def main():
    unused = [f"tool{number:03}" for number in range(999)]
    shapes = {
        "long names": [{"programs": ["x" * 200]}],
        "a large bundle": [{"programs": unused + ["tool999"]}],
        "other licenses": [{"programs": unused[:5], "seats": 1}] * 199 + [{"programs": ["tool999"]}],
    }
    with server_until_killed():
        post_demand("u", "tool999")
        post_demand("u" * 190, "x" * 200)
        plain_seats, plain_time = size([{"programs": ["tool999"]}])
        ratios = {}
        for shape, licenses in shapes.items():
            seats, seconds = size(licenses)
            assert seats == plain_seats, shape
            ratios[shape] = round(seconds / plain_time, 1)
    print(ratios)
    assert max(ratios.values()) <= MOST_TIMES_SLOWER, ratios


main()
