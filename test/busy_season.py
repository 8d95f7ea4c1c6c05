#!/usr/bin/env python3
"""A sizing mustn't take much longer because the year's busy weeks come late.

Wherever they fall, under either limit and beside owned licenses or not, it has to cost about what it
does with them in January, whatever the machine's speed.
"""
from seasons import DECEMBER, JANUARY, busy_year, check_one_fewer_is_too_few, eight_owned
from service import YEAR, cost, post_log, server_until_killed

MOST_TIMES_SLOWER = 4
WEEKS = {"january": JANUARY, "july": (190, 197), "december": DECEMBER, "apart": (120, 357)}


def ticks(server, licenses, limit):
    sized, used = cost(server, "/sizing", {**YEAR, "licenses": licenses, **limit})
    check_one_fewer_is_too_few(licenses, sized)
    return used


def main():
    ticks_of = {}
    with server_until_killed() as server:
        for season, weeks in WEEKS.items():  # Each season has a program of its own.
            post_log(season, busy_year(60_000, weeks, season, longest=48 * 3600))
        for season in WEEKS:
            sized, owned = [{"programs": [season]}], eight_owned(season)
            ticks_of[season] = [
                ticks(server, licenses, limit)
                for licenses in [sized, owned + sized, sized + owned]
                for limit in [{"max_refusals": 0}, {"max_refusal_percent": 1}]
            ]
    ratios = {
        season: round(max(own / early for own, early in zip(used, ticks_of["january"])), 1)
        for season, used in ticks_of.items()
    }
    print(ratios)
    assert max(ratios.values()) <= MOST_TIMES_SLOWER, ticks_of


main()
