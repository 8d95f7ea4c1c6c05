# How Many Licenses Are Enough

An HTTP service that rebuilds simultaneous software use from license servers' logs, and replays it to show who would be turned away with fewer seats.

## Running it

    stet build
    export ADMIN=$(python3 -c 'import secrets; print(secrets.token_hex(16))')
    ADMIN_TOKENS=it:$ADMIN tmp/main &

`ADMIN_TOKENS` lists IT's staff, as `name:token` pairs with commas between them. `HOST` and `PORT` default to 127.0.0.1 and 8080, and the data goes in the folder `DATA`, or data/.

Issue a key to a license server, and post its log:

    KEY=$(curl -s 127.0.0.1:8080/keys -H "Authorization: Bearer $ADMIN" \
      --json '{"role": "server", "name": "north"}' | sed 's/.*"key":"\([^"]*\)".*/\1/')
    curl 127.0.0.1:8080/events -H "Authorization: Bearer $KEY" --json '{"events": [
      {"at": "2026-03-02T09:00:00Z", "line": 1, "type": "checkout", "user": "ann", "department": "physics", "program": "matlab"},
      {"at": "2026-03-02T09:10:00Z", "line": 2, "type": "checkout", "user": "bo", "department": "biology", "program": "stata"},
      {"at": "2026-03-02T09:20:00Z", "line": 3, "type": "refusal", "user": "cy", "department": "physics", "program": "matlab"},
      {"at": "2026-03-02T09:22:00Z", "line": 4, "type": "refusal", "user": "cy", "department": "physics", "program": "matlab"},
      {"at": "2026-03-02T10:00:00Z", "line": 5, "type": "return", "user": "ann", "program": "matlab"},
      {"at": "2026-03-02T11:00:00Z", "line": 6, "type": "restart"}]}'

Then see the year's use, who a bundle of one seat turns away (Bo and Cy), and how many seats keep that to one refusal (two):

    curl '127.0.0.1:8080/usage?from=2026-01-01T00:00:00Z&to=2027-01-01T00:00:00Z' -H "Authorization: Bearer $ADMIN"
    curl 127.0.0.1:8080/replay -H "Authorization: Bearer $ADMIN" --json '{
      "from": "2026-01-01T00:00:00Z", "to": "2027-01-01T00:00:00Z",
      "licenses": [{"programs": ["matlab", "stata"], "seats": 1}]}'
    curl 127.0.0.1:8080/sizing -H "Authorization: Bearer $ADMIN" --json '{
      "from": "2026-01-01T00:00:00Z", "to": "2027-01-01T00:00:00Z",
      "licenses": [{"programs": ["matlab", "stata"]}], "max_refusals": 1}'

## Routes

| Route | Who | What it does |
|-|-|-|
| `POST /keys`, `GET /keys`, `DELETE /keys/:id` | IT | Issues, lists and revokes keys. A `role` is `server`, `department` or `buyer`. A department's `name` is the one in the logs. |
| `GET /settings`, `PUT /settings` | Any key reads, IT sets | `retry_interval_seconds` (at first 600) and `unreturned_session_seconds` (28800). |
| `POST /events` | License servers | Saves up to 10,000 events. An event is known by its `at` and `line`, so it's safe to post it again, or out of order. A checkout and its return may share a `handle`. |
| `GET /sessions` | IT, buyers, departments | The rebuilt sessions. |
| `GET /refusals` | The same | The frustrated attempts, each with its number of tries. |
| `GET /usage` | The same | Each program's sessions, people, most people at once and refusals. |
| `GET /timeline` | The same | The most people at once in each `step`, which is `day` or `hour`. |
| `POST /replay` | IT, buyers | Who the `licenses` would turn away. They're tried in the order given, so list a bundle after single programs. |
| `POST /sizing` | IT, buyers | The smallest count for the one license that has no `seats`, and its replay. The limit is `max_refusals` or `max_refusal_percent`. |

The four reports take `from`, `to` and any number of `program`s, and show a department only its own use. The two lists also take `offset` and `limit` (1,000, or up to 100,000).

With over two million events in a year, a report or a replay takes about a second, a sizing 8 to 16 seconds, and the server about 1 GB of memory, or 2.5 GB with seven such requests at once. One request may take 5 minutes and 4 GB.

## What's proved

- **Sessions.** A log gives as many sessions as it has checkouts. Each starts at a checkout, ends no later than the next restart, and is marked as estimated unless a matching return ended it. Which of several checkouts a return closes, and finding the part of the log that a period needs, are only tested.
- **Retries.** A refusal starts a new attempt exactly when that person has none at that program within the interval, and no try is lost.
- **Replays.** At no moment does a license seat more people than it was given seats. Everyone who asks is seated by a license that covers their program, or is listed as turned away. Turning sessions and attempts into demand, and that nobody is turned away while a seat is free, are only tested.
- **Sizing.** The count that's found meets the limit, and each smaller one fails it, in a replay that stops once it's over the limit. That a full replay agrees, and that the search gives up only when no count would do, are only tested.
- **Departments.** The sessions and refusals that a department's reports are made from are all its own. Signing in is only tested.

Every change to the data is checked as it's saved: no event is changed or removed, only a license server adds to its log, and only IT changes keys and settings.

The routes and their replies, the usage figures, and what survives a crash are only tested.
