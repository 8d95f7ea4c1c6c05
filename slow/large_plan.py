#!/usr/bin/env python3
"""The slowest plans of 5,000 mixes over 75,000 sessions finish, and one that can't is refused.

Every mix is free and meets the limit, so each is replayed in full. Run `stet build` first.
"""
import pathlib
import sys

sys.path.append(str(pathlib.Path(__file__).resolve().parent.parent / "test"))
from quotes import PROGRAMS, owned_beside, post_sessions, quoted
from service import START, YEAR, checkouts_and_returns, own_server, post_log, status, timed

OFFERS = [quoted([program], range(20, 200, 20)) for program in PROGRAMS] + [quoted(PROGRAMS, [5, 10, 15, 20])]
LIMITS = {"max_refusals": 10_000_000, "max_department_refusal_percent": 100}


def check_5000_mixes():
    post_sessions()
    for shape, owned in {"no other licenses": [], **owned_beside(196)}.items():
        print(shape, end=", ")
        assert timed("/plan", {**YEAR, "licenses": owned + OFFERS, **LIMITS})["price"] == 0


def check_too_large():
    sessions = ((START + 30 * at, START + 30 * at + 7_200, f"user{at % 999}", "matlab") for at in range(1_000_000))
    post_log("south", checkouts_and_returns(sessions))
    licenses = [quoted(["matlab"], range(100, 199))] * 2
    assert status("/plan", {**YEAR, "licenses": licenses, **LIMITS}) == 504


with own_server():
    check_5000_mixes()
    check_too_large()
