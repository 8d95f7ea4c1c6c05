#!/usr/bin/env python3
"""Posts a simulated year of logs to the built server, kills it, and checks its answers.

The simulation knows what really happened, so a replay with the real seat counts has to repeat it.
An argument sets how many times people come for each program.
"""
import heapq
import random
import sys

from service import QUERY, YEAR, check_one_fewer_is_too_few, daytime, post_log, server_until_killed, timed, timestamp

VISITS = int(sys.argv[1]) if len(sys.argv) > 1 else 50_000
SEATS = max(1, VISITS // 1_500)
PROGRAMS = ["matlab", "stata"]
RETRY_INTERVAL = 600


def simulate(program):
    """Returns a license server's events, and the number of frustrated attempts among them."""
    rng = random.Random(program)
    tries = [(daytime(rng, rng.randrange(360)), rng.randrange(30_000)) for _ in range(VISITS)]
    heapq.heapify(tries)
    events, running, holders, last_refused, attempts = [], [], set(), {}, 0

    def log(at, kind, user):
        event = {"at": timestamp(at), "line": len(events),
                 "type": kind, "user": f"user{user}", "program": program}
        if kind != "return":
            event["department"] = f"department{user % 40}"
        events.append(event)

    def return_seats(now):
        while running and running[0][0] <= now:
            end, user = heapq.heappop(running)
            holders.remove(user)
            log(end, "return", user)

    while tries:
        at, user = heapq.heappop(tries)
        return_seats(at)
        if user in holders:
            continue
        if len(holders) < SEATS:
            holders.add(user)
            heapq.heappush(running, (at + 1 + int(rng.expovariate(1 / 5400)), user))
            log(at, "checkout", user)
        else:
            attempts += at - last_refused.get(user, 0) > RETRY_INTERVAL
            last_refused[user] = at
            log(at, "refusal", user)
            if rng.random() < 0.7:
                heapq.heappush(tries, (at + rng.randrange(1, 800), user))
    return_seats(float("inf"))
    return events, attempts


def check_sizing(programs, others, percent):
    request = {**YEAR, "licenses": [{"programs": programs}] + others, "max_refusal_percent": percent}
    check_one_fewer_is_too_few(request, timed("/sizing", request))


def main():
    sessions, refusals = 0, 0
    with server_until_killed():
        for program in PROGRAMS:
            events, attempts = simulate(program)
            sessions += sum(event["type"] == "checkout" for event in events)
            refusals += attempts
            post_log(f"{program}-server", events)

    with server_until_killed():
        assert timed(f"/sessions?{QUERY}&limit=100000")["total"] == sessions
        assert timed(f"/refusals?{QUERY}&limit=100000")["total"] == refusals
        assert [it["peak_people"] for it in timed(f"/usage?{QUERY}")["programs"]] == [SEATS, SEATS]
        assert len(timed(f"/timeline?{QUERY}&step=hour")["peaks"]) == 365 * 24

        real = [{"programs": [program], "seats": SEATS} for program in PROGRAMS]
        assert timed("/replay", {**YEAR, "licenses": real})["refusals"] == refusals
        no_seats = timed("/replay", {**YEAR, "licenses": [{"programs": PROGRAMS, "seats": 0}] * 200})
        assert no_seats["refusals"] == no_seats["attempts"]

        check_sizing(PROGRAMS, [], 1)
        check_sizing(["matlab"], [real[1], {"programs": PROGRAMS, "seats": 2}], 20)


main()
