#!/usr/bin/env python3
"""Each limit that README.md or NOTES.md states can be reached, and a request past it is refused."""
from service import (QUERY, START, YEAR, call, checkouts_and_returns, cost, issue_key, post_log,
                     server_until_killed, status, timestamp)


def licenses(count, programs):
    """With 200 of 1,000, these names make a body of nearly 16 MB."""
    return [
        {"programs": [f"{license:039}{program:039}" for program in range(programs)], "seats": 1}
        for license in range(count)
    ]


def check_licenses():
    [used] = licenses(1, 1)[0]["programs"]  # A license with no use isn't sized.
    post_log("east", checkouts_and_returns([(START, START + 1, "ann", used)]))
    for count, programs, expected in [(200, 1_000, 200), (201, 1, 400), (1, 1_001, 400)]:
        given = licenses(count, programs)
        assert status("/replay", {**YEAR, "licenses": given}) == expected, (count, programs)
        del given[0]["seats"]
        assert status("/sizing", {**YEAR, "licenses": given, "max_refusals": 0}) == expected, (count, programs)
        given[0]["offers"] = [{"seats": seats, "price": seats} for seats in range(1, 101)]
        assert status("/plan", {**YEAR, "licenses": given, "budget": 100}) == expected, (count, programs)


def check_largest_list_of_programs(server):
    """The time mustn't be that of the list times the log."""
    request = {**YEAR, "licenses": licenses(200, 1_000)}
    _, with_no_log = cost(server, "/replay", request)
    post_log("north", checkouts_and_returns((START + at, START + at + 1, "ann", "x" * 78) for at in range(25_000)))
    assert cost(server, "/replay", request)[1] < 5 * with_no_log


def check_batches():
    key = issue_key("server", "south")
    escaped = dict.fromkeys(["user", "department", "program", "handle"], '"' * 190)
    for count, names, expected in [
        (10_000, escaped, 200),
        (10_001, dict.fromkeys(escaped, "x"), 400),
        (1, dict.fromkeys(escaped, "x" * 201), 400),
    ]:
        events = [{**names, "at": "2020-01-01T00:00:00Z", "line": line, "type": "checkout"} for line in range(count)]
        assert status("/events", {"events": events}, key=key) == expected, count


def check_reports():
    for count, expected in [(100_000, 200), (100_001, 400)]:
        assert status(f"/sessions?{QUERY}&limit={count}") == expected
        assert status(f"/timeline?from={timestamp(START)}&to={timestamp(START + count * 3600)}&step=hour") == expected
    assert status(f"/usage?{QUERY}" + f"&program={'x' * 200}" * 150) == 200


def post_largest_batch():
    longest = "x" * 200
    event = dict.fromkeys(["user", "department", "program", "handle"], longest)
    event.update(at="2019-01-01T00:00:00Z", type="checkout")
    post_log(longest, [{**event, "line": line} for line in range(10_000)])


def check_largest_batch_was_kept():
    assert call("/sessions?from=2019-01-01T00:00:00Z&to=2019-01-02T00:00:00Z")["total"] == 10_000


def check_long_replies():
    """Each of these replies takes longer to write than a request may hold its core."""
    count, escaped = 100_000, '"' * 190
    event = {"at": "2021-01-01T00:00:00Z", "type": "refusal", "department": escaped, "program": escaped}
    post_log("crowded", [{**event, "line": line, "user": f"{escaped}{line}"} for line in range(count)])

    period = {"from": "2021-01-01T00:00:00Z", "to": "2022-01-01T00:00:00Z"}
    listed = call("/refusals?from={from}&to={to}&limit=100000".format(**period))
    assert len(listed["refusals"]) == count
    replay = call("/replay", {**period, "licenses": [{"programs": [escaped], "seats": 0}]})
    assert replay["turned_away"] == listed["refusals"]
    sized = call("/sizing", {**period, "licenses": [{"programs": [escaped]}], "max_refusals": count})
    assert sized["replay"] == replay


with server_until_killed() as server:
    check_batches()
    check_reports()
    check_largest_list_of_programs(server)
    check_licenses()
    post_largest_batch()

with server_until_killed():
    check_largest_batch_was_kept()
    check_long_replies()
