#!/usr/bin/env python3
"""Sizes a bundle of 300 programs that needs over 2,000 seats, from two million events.

Use is highest in the autumn, so most counts that are too small only fail near the end of the year.
Run `stet build` first.
"""
import pathlib
import random
import sys

PROJECT = pathlib.Path(__file__).resolve().parent.parent
sys.path.append(str(PROJECT / "test"))
from service import DAY, START, YEAR, call, checkouts_and_returns, own_server, post_log, timed

PROGRAMS = [f"toolbox_{number:03}" for number in range(300)]


def sessions():
    rng = random.Random(1)
    for _ in range(1_000_000):
        day = rng.randrange(270, 340) if rng.random() < 0.3 else rng.randrange(360)
        start = START + day * DAY + int(rng.triangular(8, 20) * 3600)
        end = start + 1 + int(rng.expovariate(1 / 14_400))
        yield start, end, f"user{rng.randrange(30_000)}", rng.choice(PROGRAMS)


def main():
    with own_server():
        post_log("north", checkouts_and_returns(sessions()))
        sized = timed("/sizing", {**YEAR, "licenses": [{"programs": PROGRAMS}], "max_refusal_percent": 1})
        fewer = call("/replay", {**YEAR, "licenses": [{"programs": PROGRAMS, "seats": sized["seats"] - 1}]})
    print(f"{sized['seats']} seats")
    assert sized["seats"] > 2_000
    assert sized["replay"]["refusals"] <= sized["allowed_refusals"] < fewer["refusals"]


main()
