#!/usr/bin/env python3
"""Sizes over 2,000 seats from 1.1 million sessions, whose busy weeks are in December.

Run `stet build` first.
"""
import pathlib
import sys
import time

sys.path.append(str(pathlib.Path(__file__).resolve().parent.parent / "test"))
from seasons import DECEMBER, busy_year, eight_owned
from service import QUERY, YEAR, call, check_one_fewer_is_too_few, own_server, post_log, timed

MOST_SECONDS = 180
LICENSES = eight_owned() + [{"programs": ["matlab"]}]


def size(limit):
    request = {**YEAR, "licenses": LICENSES, **limit}
    began = time.monotonic()
    sized = timed("/sizing", request)
    assert time.monotonic() - began < MOST_SECONDS
    check_one_fewer_is_too_few(request, sized)
    return sized["seats"]


with own_server():
    post_log("north", busy_year(1_100_000, DECEMBER))
    peak = call(f"/usage?{QUERY}")["programs"][0]["peak_people"]
    assert size({"max_refusals": 0}) == peak - 40 > 2_000
    assert size({"max_refusal_percent": 1}) < peak - 40
