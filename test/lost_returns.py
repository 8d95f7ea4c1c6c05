#!/usr/bin/env python3
"""Loses a tenth of a year's returns, and checks the built server's answers under each rule.

An argument sets the number of sessions.
"""
import random
import statistics
import sys

from service import QUERY, YEAR, checkouts_and_returns, daytime, post_log, server_until_killed, set_rule, timed, timestamp

SESSIONS = int(sys.argv[1]) if len(sys.argv) > 1 else 100_000
USUAL_LENGTHS = {"matlab": 3_600, "stata": 600}
FIXED_LENGTH = 28_800


def simulate():
    """Nobody comes twice, so that a return can only close its own checkout."""
    rng = random.Random(1)
    for number in range(SESSIONS):
        program = rng.choice(list(USUAL_LENGTHS))
        start = daytime(rng, rng.randrange(360))
        yield start, start + int(rng.lognormvariate(0, 0.5) * USUAL_LENGTHS[program]), f"user{number}", program


def check_sessions(sessions, lost, lengths):
    expected = {user: start + lengths[program] if user in lost else end for start, end, user, program in sessions}
    listed = timed(f"/sessions?{QUERY}&limit=100000")
    assert listed["total"] == SESSIONS
    for session in listed["sessions"]:
        assert session["is_estimated"] == (session["user"] in lost)
        assert session["end"][:19] == timestamp(expected[session["user"]])[:19]


def matlab_seats():
    """Returns the seats that refuse nobody, on which every route has to agree."""
    matlab = {"programs": ["matlab"]}
    seats = timed("/sizing", {**YEAR, "licenses": [matlab], "max_refusals": 0})["seats"]
    assert timed(f"/usage?{QUERY}")["programs"][0]["peak_people"] == seats
    assert max(peak["people"] for peak in timed(f"/timeline?{QUERY}&program=matlab")["peaks"]) == seats
    assert timed(f"/refusals?{QUERY}")["total"] == 0
    assert timed("/replay", {**YEAR, "licenses": [{**matlab, "seats": seats - 1}]})["refusals"] > 0
    offers = [{"seats": count, "price": count} for count in range(seats - 1, seats + 2)]
    assert timed("/plan", {**YEAR, "licenses": [{**matlab, "offers": offers}], "max_refusals": 0})["seats"] == [seats]
    return seats


def main():
    sessions = list(simulate())
    lost = {user for _, _, user, _ in sessions[::10]}
    medians = {
        name: statistics.median_high(
            end - start for start, end, user, program in sessions
            if program == name and user not in lost and end - start >= 10
        )
        for name in USUAL_LENGTHS
    }

    with server_until_killed():
        events = checkouts_and_returns(sessions)
        post_log("north", [it for it in events if it["type"] == "checkout" or it["user"] not in lost])
        seats = {}
        for rule, lengths in [("fixed", dict.fromkeys(medians, FIXED_LENGTH)), ("median", medians)]:
            set_rule(rule)
            check_sessions(sessions, lost, lengths)
            seats[rule] = matlab_seats()

        post_log("north", [it for it in events if it["type"] == "return" and it["user"] in lost])
        print("with every return")
        needed = matlab_seats()

    print(f"{seats}, where {needed} are enough")
    assert abs(seats["median"] - needed) < abs(seats["fixed"] - needed)


main()
