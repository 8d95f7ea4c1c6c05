#!/usr/bin/env python3
"""A sizing replays the demand once for each count, so names mustn't add to the cost of a replay.

This sizes the same demand under different names and lists of programs. Each has to get the same
count, in about the time of the plainest, whatever the machine's speed.
"""
import random

from service import DAY, START, YEAR, checkouts_and_returns, cost, post_log, server_until_killed

MOST_TIMES_SLOWER = 4


def post_demand(user_prefix, program):
    rng = random.Random(1)
    starts = [START + rng.randrange(2 * DAY) for _ in range(20_000)]
    sessions = [(start, start + 7_200, f"{user_prefix}{user}", program) for user, start in enumerate(starts)]
    post_log(program, checkouts_and_returns(sessions))


def size(server, licenses):
    sized, ticks = cost(server, "/sizing", {**YEAR, "licenses": licenses, "max_refusal_percent": 20})
    return sized["seats"], ticks


def main():
    unused = [f"tool{number:03}" for number in range(999)]
    shapes = {
        "long names": [{"programs": ["x" * 200]}],
        "a large bundle": [{"programs": unused + ["tool999"]}],
        "other licenses": [{"programs": unused[:5], "seats": 1}] * 199 + [{"programs": ["tool999"]}],
    }
    with server_until_killed() as server:
        post_demand("u", "tool999")
        post_demand("u" * 190, "x" * 200)
        plain_seats, plain_ticks = size(server, [{"programs": ["tool999"]}])
        ratios = {}
        for shape, licenses in shapes.items():
            seats, ticks = size(server, licenses)
            assert seats == plain_seats, shape
            ratios[shape] = round(ticks / plain_ticks, 1)
    print(ratios)
    assert max(ratios.values()) <= MOST_TIMES_SLOWER, ratios


main()
