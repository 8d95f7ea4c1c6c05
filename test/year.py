#!/usr/bin/env python3
"""Posts a simulated year of logs to the built server, kills it, and checks its answers.

The simulation knows what really happened, so a replay with the real seat counts has to repeat it.
An argument sets how many times people come for each program.
"""
import heapq
import random
import sys

from service import DAY, QUERY, START, YEAR, call, post_log, server_until_killed, timed, timestamp

VISITS = int(sys.argv[1]) if len(sys.argv) > 1 else 50_000
SEATS = max(1, VISITS // 1_500)
PROGRAMS = ["matlab", "stata"]
RETRY_INTERVAL = 600


def simulate(program):
    """Returns a license server's events, and the number of frustrated attempts among them."""
    rng = random.Random(program)
    tries = [
        (START + rng.randrange(360) * DAY + int(rng.triangular(8, 20) * 3600), rng.randrange(30_000))
        for _ in range(VISITS)
    ]
    heapq.heapify(tries)
    events, running, holders, last_refused, attempts = [], [], set(), {}, 0

    def log(at, kind, user):
        event = {"at": timestamp(at), "line": len(events),
                 "type": kind, "user": f"user{user}", "program": program}
        if kind != "return":
            event["department"] = f"department{user % 40}"
        events.append(event)

    def return_seats(now):
        while running and running[0][0] <= now:
            end, user = heapq.heappop(running)
            holders.remove(user)
            log(end, "return", user)

    while tries:
        at, user = heapq.heappop(tries)
        return_seats(at)
        if user in holders:
            continue
        if len(holders) < SEATS:
            holders.add(user)
            heapq.heappush(running, (at + 1 + int(rng.expovariate(1 / 5400)), user))
            log(at, "checkout", user)
        else:
            attempts += at - last_refused.get(user, 0) > RETRY_INTERVAL
            last_refused[user] = at
            log(at, "refusal", user)
            if rng.random() < 0.7:
                heapq.heappush(tries, (at + rng.randrange(1, 800), user))
    return_seats(float("inf"))
    return events, attempts


def check_largest_batch():
    longest = "x" * 200
    event = dict.fromkeys(["user", "department", "program", "handle"], longest)
    event.update(at="2020-01-01T00:00:00Z", type="checkout")
    post_log(longest, [{**event, "line": line} for line in range(10_000)])


def check_long_replies():
    """Each of these replies takes longer to write than a request may hold its core."""
    count, escaped = 100_000, '"' * 190
    event = {"at": "2021-01-01T00:00:00Z", "type": "refusal", "department": escaped, "program": escaped}
    post_log("crowded", [{**event, "line": line, "user": f"{escaped}{line}"} for line in range(count)])

    period = {"from": "2021-01-01T00:00:00Z", "to": "2022-01-01T00:00:00Z"}
    listed = call("/refusals?from={from}&to={to}&limit=100000".format(**period))
    assert len(listed["refusals"]) == count
    replay = call("/replay", {**period, "licenses": [{"programs": [escaped], "seats": 0}]})
    assert replay["turned_away"] == listed["refusals"]
    sized = call("/sizing", {**period, "licenses": [{"programs": [escaped]}], "max_refusals": count})
    assert sized["replay"] == replay


def refusals_for(replay, programs):
    return sum(attempt["program"] in programs for attempt in replay["turned_away"])


def check_sizing(programs, others, percent):
    """The percentage holds for all the programs, and for those being bought."""
    bought = {"programs": programs}
    sized = timed("/sizing", {**YEAR, "licenses": [bought] + others, "max_refusal_percent": percent})
    own_attempts = call("/replay", {**YEAR, "licenses": [{**bought, "seats": 0}]})["attempts"]

    def meets_limits(replay):
        return (replay["refusals"] <= sized["allowed_refusals"]
                and refusals_for(replay, programs) <= own_attempts * percent // 100)

    assert meets_limits(sized["replay"])
    assert not meets_limits(call("/replay", {**YEAR, "licenses": [{**bought, "seats": sized["seats"] - 1}] + others}))


def main():
    sessions, refusals = 0, 0
    with server_until_killed():
        check_largest_batch()
        for program in PROGRAMS:
            events, attempts = simulate(program)
            sessions += sum(event["type"] == "checkout" for event in events)
            refusals += attempts
            post_log(f"{program}-server", events)

    with server_until_killed():
        assert timed(f"/sessions?{QUERY}&limit=100000")["total"] == sessions
        assert timed(f"/refusals?{QUERY}&limit=100000")["total"] == refusals
        assert [it["peak_people"] for it in timed(f"/usage?{QUERY}")["programs"]] == [SEATS, SEATS]
        assert len(timed(f"/timeline?{QUERY}&step=hour")["peaks"]) == 365 * 24

        real = [{"programs": [program], "seats": SEATS} for program in PROGRAMS]
        assert timed("/replay", {**YEAR, "licenses": real})["refusals"] == refusals
        no_seats = timed("/replay", {**YEAR, "licenses": [{"programs": PROGRAMS, "seats": 0}] * 200})
        assert no_seats["refusals"] == no_seats["attempts"]

        check_sizing(PROGRAMS, [], 1)
        check_sizing(["matlab"], [real[1], {"programs": PROGRAMS, "seats": 2}], 20)
        check_long_replies()


main()
