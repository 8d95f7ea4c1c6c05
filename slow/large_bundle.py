#!/usr/bin/env python3
"""Sizes a bundle of 300 programs that needs over 2,000 seats, from two million events.

Use is highest in the autumn, so most counts that are too small only fail near the end of the year.
Run `stet build` first.
"""
import pathlib
import random
import sys

sys.path.append(str(pathlib.Path(__file__).resolve().parent.parent / "test"))
from service import YEAR, check_one_fewer_is_too_few, checkouts_and_returns, daytime, own_server, post_log, timed

PROGRAMS = [f"toolbox_{number:03}" for number in range(300)]


def sessions():
    rng = random.Random(1)
    for _ in range(1_000_000):
        day = rng.randrange(270, 340) if rng.random() < 0.3 else rng.randrange(360)
        start = daytime(rng, day)
        end = start + 1 + int(rng.expovariate(1 / 14_400))
        yield start, end, f"user{rng.randrange(30_000)}", rng.choice(PROGRAMS)


def main():
    with own_server():
        post_log("north", checkouts_and_returns(sessions()))
        request = {**YEAR, "licenses": [{"programs": PROGRAMS}], "max_refusal_percent": 1}
        sized = timed("/sizing", request)
        check_one_fewer_is_too_few(request, sized)
    print(f"{sized['seats']} seats")
    assert sized["seats"] > 2_000


main()
