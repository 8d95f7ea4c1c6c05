#!/usr/bin/env python3
"""A plan of 5,000 mixes over 75,000 sessions finishes, and other licenses add little to its cost."""
from quotes import PROGRAMS, owned_beside, post_sessions, quoted
from service import YEAR, call, cost, server_until_killed, timed

MOST_TIMES_SLOWER = 8


def check_5000_mixes():
    licenses = [quoted([program], range(40, 400, 40), 100) for program in PROGRAMS]
    licenses.append(quoted(PROGRAMS, [10, 20, 40, 80], 130))
    request = {**YEAR, "licenses": licenses, "max_department_refusal_percent": 2}
    plan = timed("/plan", {**request, "max_refusal_percent": 1})
    replay = plan["replay"]
    bought = [{"programs": it["programs"], "seats": seats} for it, seats in zip(licenses, plan["seats"])]
    assert replay == call("/replay", {**YEAR, "licenses": bought})
    assert 0 < replay["refusals"] <= plan["allowed_refusals"] == replay["attempts"] // 100
    for department, refusals in replay["refusals_by_department"].items():
        assert refusals * 50 <= replay["attempts_by_department"][department]

    # Its price is the least that meets the limits, so as a budget it buys the same mix.
    assert timed("/plan", {**request, "budget": plan["price"]})["seats"] == plan["seats"]


def check_other_licenses(server):
    """Every mix is free and meets the limit, so each is replayed in full."""
    def ticks(owned):
        licenses = owned + [quoted([program], [20, 40, 60]) for program in PROGRAMS]
        return cost(server, "/plan", {**YEAR, "licenses": licenses, "max_refusals": 75_000})[1]

    plain_ticks = ticks([])
    ratios = {shape: round(ticks(owned) / plain_ticks, 1) for shape, owned in owned_beside(197).items()}
    print(ratios)
    assert max(ratios.values()) <= MOST_TIMES_SLOWER, ratios


with server_until_killed() as server:
    post_sessions()
    check_5000_mixes()
    check_other_licenses(server)
