#!/usr/bin/env python3
"""A sizing mustn't take much longer because the year's busy weeks come late.

Wherever they fall, under either limit and beside owned licenses or not, it has to cost about what it
does with them in January, whatever the machine's speed.
"""
from seasons import DECEMBER, JANUARY, busy_year, eight_owned
from service import YEAR, check_one_fewer_is_too_few, cost, post_log, server_until_killed

WEEKS = {"january": JANUARY, "july": (190, 197), "december": DECEMBER, "apart": (120, 357)}


def ticks(server, licenses, limit):
    request = {**YEAR, "licenses": licenses, **limit}
    sized, used = cost(server, "/sizing", request)
    check_one_fewer_is_too_few(request, sized)
    return used


def requests(program):
    """Yields licenses, and how many times as much they may cost as in January."""
    sized, owned = [{"programs": [program]}], eight_owned(program)
    yield sized, 4
    yield owned + sized, 4
    # Here the 40 counts just below the usual use are soon full, but refuse nobody until the busy weeks.
    yield sized + owned, 8


def main():
    with server_until_killed() as server:
        for season, weeks in WEEKS.items():  # Each season has a program of its own.
            post_log(season, busy_year(60_000, weeks, season, longest=48 * 3600))
        for limit in [{"max_refusals": 0}, {"max_refusal_percent": 1}]:
            in_january = [ticks(server, licenses, limit) for licenses, _ in requests("january")]
            for season in WEEKS.keys() - {"january"}:
                for (licenses, most_times), early in zip(requests(season), in_january):
                    used = ticks(server, licenses, limit)
                    assert used <= most_times * early, (licenses, limit, used, early)


main()
