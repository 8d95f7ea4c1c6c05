# How Many Licenses Are Enough

An HTTP service that rebuilds simultaneous software use from license servers' logs, and replays it to show who would be turned away with fewer seats.

## Running it

    stet build
    export ADMIN=$(python3 -c 'import secrets; print(secrets.token_hex(16))')
    ADMIN_TOKENS=it:$ADMIN tmp/main &

`ADMIN_TOKENS` lists IT's staff, as `name:token` pairs with commas between them. `HOST` and `PORT` default to 127.0.0.1 and 8080, and the data goes in the folder `DATA`, or data/.

Issue a key to a license server, and post its log:

    KEY=$(curl -s 127.0.0.1:8080/keys -H "Authorization: Bearer $ADMIN" \
      --json '{"role": "server", "name": "north"}' | sed 's/.*"key":"\([^"]*\)".*/\1/')
    curl 127.0.0.1:8080/events -H "Authorization: Bearer $KEY" --json '{"events": [
      {"at": "2026-03-02T09:00:00Z", "line": 1, "type": "checkout", "user": "ann", "department": "physics", "program": "matlab"},
      {"at": "2026-03-02T09:10:00Z", "line": 2, "type": "checkout", "user": "bo", "department": "biology", "program": "stata"},
      {"at": "2026-03-02T09:20:00Z", "line": 3, "type": "refusal", "user": "cy", "department": "physics", "program": "matlab"},
      {"at": "2026-03-02T09:22:00Z", "line": 4, "type": "refusal", "user": "cy", "department": "physics", "program": "matlab"},
      {"at": "2026-03-02T10:00:00Z", "line": 5, "type": "return", "user": "ann", "program": "matlab"},
      {"at": "2026-03-02T11:00:00Z", "line": 6, "type": "restart"}]}'

A license server has to keep its `line` numbers rising within a second, even across a restart that begins a new log file. Events with the same time are taken in the order of their lines, so otherwise a session from that second can outlast the restart.

Then see the year's use, who a bundle of one seat turns away (Bo and Cy), and how many seats keep that to one refusal (two):

    curl '127.0.0.1:8080/usage?from=2026-01-01T00:00:00Z&to=2027-01-01T00:00:00Z' -H "Authorization: Bearer $ADMIN"
    curl 127.0.0.1:8080/replay -H "Authorization: Bearer $ADMIN" --json '{
      "from": "2026-01-01T00:00:00Z", "to": "2027-01-01T00:00:00Z",
      "licenses": [{"programs": ["matlab", "stata"], "seats": 1}]}'
    curl 127.0.0.1:8080/sizing -H "Authorization: Bearer $ADMIN" --json '{
      "from": "2026-01-01T00:00:00Z", "to": "2027-01-01T00:00:00Z",
      "licenses": [{"programs": ["matlab", "stata"]}], "max_refusals": 1}'

With quotes in hand, ask for the cheapest mix that has at most two refusals, and refuses no department more than half of its attempts:

    curl 127.0.0.1:8080/plan -H "Authorization: Bearer $ADMIN" --json '{
      "from": "2026-01-01T00:00:00Z", "to": "2027-01-01T00:00:00Z",
      "licenses": [
        {"programs": ["matlab"], "offers": [{"seats": 1, "price": 100}, {"seats": 2, "price": 180}]},
        {"programs": ["stata"], "offers": [{"seats": 1, "price": 60}]},
        {"programs": ["matlab", "stata"], "offers": [{"seats": 1, "price": 110}, {"seats": 3, "price": 250}]}],
      "max_refusals": 2, "max_department_refusal_percent": 50}'

The reply is `{"price":160,"seats":[1,1,0],"allowed_refusals":2,"replay":{…}}`, which turns Cy away. Without the department limit, it's one seat of Stata for 60, and all of physics is refused.

**Read `unused_programs` before you trust a count.** Every replay has it, including the one in a sizing's or a plan's reply. It lists the licenses' programs that had no session and no refusal in the period, so that `/usage` has no row for them, each once and in the order of the request. A session that's already running at `from` is use, even if it's estimated. Names are compared exactly, and a misspelled name looks the same as a program that nobody ran, so check each against `/usage`. With `Stata` for `stata`, the sizing above gives one seat, and `["Stata"]` is the only sign of it.

## Routes

| Route | Who | What it does |
|-|-|-|
| `POST /keys`, `GET /keys`, `DELETE /keys/:id` | IT | Issues, lists and revokes keys. A `role` is `server`, `department` or `buyer`. A department's `name` is the one in the logs. |
| `GET /settings`, `PUT /settings` | Any key reads, IT sets | `retry_interval_seconds` (at first 600), `unreturned_session_seconds` (28800) and `unreturned_session_rule` (`"fixed"`). A `PUT` needs the first two, and keeps the rule if it's left out. See Sessions with no return, below. |
| `POST /events` | License servers | Saves up to 10,000 events, in up to 16 MB. An event is known by its `at` and `line`, so it's safe to post it again, or out of order. `line` also orders the events that have the same time. A checkout and its return may share a `handle`, and a return has no `department`. |
| `GET /sessions` | IT, buyers, departments | The rebuilt sessions. |
| `GET /refusals` | The same | The frustrated attempts, each with its number of tries. |
| `GET /usage` | The same | Each program's sessions, people, most people at once and refusals. |
| `GET /timeline` | The same | The most people at once in each `step`, which is `day` or `hour`. |
| `POST /replay` | IT, buyers | Who the `licenses` would turn away. They're tried in the order given, so list a bundle after single programs. |
| `POST /sizing` | IT, buyers | The smallest count for the one license that has no `seats`, and its replay. The limit is `max_refusals` or `max_refusal_percent`. If none of that license's programs was used in the period, it gets 422 `no_use`. |
| `POST /plan` | IT, buyers | The best mix of the licenses' `offers`, with its `price`, every license's `seats`, and its replay. See Plans, below. |

`max_refusal_percent` holds twice: for all of the request's programs, and for those being bought, taken together. Those are the programs of the license being sized, or of all the licenses with offers, and their refusals may be at most that share of their own attempts, rounded down. `allowed_refusals` gives the first limit. **A rare program that's bought with a busy one can still go without,** since they share the second. To protect it, size it by itself.

A sizing or a plan may add `max_department_refusal_percent`. Each department's refusals must then also be at most that share of its own attempts, rounded down. Every replay has those as `attempts_by_department`, beside `refusals_by_department`.

The four reports take `from`, `to` and as many `program`s as fit in 32 KB of headers, and show a department only its own use. The two lists also take `offset` and `limit` (1,000, or up to 100,000), and `/timeline` takes `step`. Any other parameter gets 400 `unknown_name`, with its name in `field`, as an unknown name in a JSON body does.

When you read the figures:

- **Counts of refusals for adjoining periods can add up to more than the whole's.** An attempt that crosses from one period to the next belongs to both, as a session does.
- **Getting a seat doesn't end an attempt.** If someone is refused, gets in, leaves and is refused again within the retry interval, that second need is missing from a replay, and a sizing may be too low for it.
- **A slow monitor can make a sizing too low.** A refused person is taken to stay for the program's median session. Sessions shorter than 10 seconds are left out of every median, though they still appear in reports, count as use and need a seat. A monitor that holds its seat for 10 seconds or more still lowers the median, both for refused people and, under `"median"`, for sessions with no return.
- **`max_refusal_percent` is a share of the replay's `attempts`,** which are the refusals there would be with no seats at all. One person's sessions of a program that start within the retry interval of each other are then one attempt, so a replay can have more refusals than attempts.

With over two million events in a year, a report or a replay takes 1 to 3 seconds (about 5 with 200 licenses) and up to 1 GB of memory. Four sizings and four other requests run at once, which took 5 GB in all, and the rest wait. One request may take 4 GB, and 5 minutes including its wait. Past that time, it gets 504.

**Requests take longer as the logs grow,** if a server seldom restarts. Each reads that server's log from its last restart before the period to its first one after it, which adds about a second for every two million events. That takes no more memory, except a few hundred bytes for each return that has no checkout. With four such years and no restart, a report of an hour or a sizing of a year takes 3 to 6 seconds.

A sizing tries every count up to its answer, each from the moment that it's first full until it's over the limit. These times are for 1.1 million sessions by 30,000 people, with two busy weeks anywhere in the year, and up to eight small owned licenses:

| Limit | About 600 seats refuse nobody | About 2,300 do |
|-|-|-|
| No refusals | up to 10 seconds | up to 10 seconds |
| 1% | up to 15 seconds | up to 45 seconds |
| 10% | up to 20 seconds | up to 2 or 3 minutes |

A sizing is slowest when most counts fill early in the period but only pass the limit late, as with a limit of 1%, one very busy day in January and a busy December. Its time then grows with the seats times the sessions: about 45 seconds for 500 seats, and 4 minutes for 2,000. One like that with over about 2,500 seats may not finish.

## Sessions with no return

With `"unreturned_session_rule": "fixed"`, each is given `unreturned_session_seconds`. With `"median"`, it's given the median length of its program's returned sessions of 10 seconds or more in the period, on all servers, or `unreturned_session_seconds` if there are none. Either way, it ends by its server's next restart. The rule holds for reports, replays, sizings and plans.

    curl -X PUT 127.0.0.1:8080/settings -H "Authorization: Bearer $ADMIN" --json '{
      "retry_interval_seconds": 600, "unreturned_session_seconds": 28800, "unreturned_session_rule": "median"}'

**Choose `"median"` if returns get lost from ordinary sessions,** and no one length suits all of your programs. `estimated_sessions` in `/usage` shows how many have no return. In a simulated year with a tenth of them lost, `"fixed"` asked for 52 seats and `"median"` for 44, where 43 were enough. Keep `"fixed"` if the sessions with no return tend to be the long ones, such as jobs that run until a restart or are still running, since the median would then buy too few.

With `"median"`:

- **A session's end can differ from one period to another,** because each period has its own median. A short period has few returned sessions to go by, or none. So it may even list a session that a longer period shows as already over. Size on a long period.
- **A department's median is of its own sessions,** since it may not learn about others'. So it can see another end for a session than IT and buyers do.
- **A request reads the logs twice,** so a report or a replay takes about twice as long, in the same memory. A sizing or a plan takes those few seconds more.

## Plans

Each license has either `seats`, which you own and which cost nothing, or 1 to 100 `offers`, and at least one has offers. An offer has 1 to 1,000,000,000 `seats`, unlike the license's other offers, and a whole `price` for all of them, from 0 to 1,000,000,000,000. A mix takes one offer or nothing for each license with offers. Give one of these:

- `max_refusals` or `max_refusal_percent`, for the cheapest mix that meets it. A tie goes to fewer refusals.
- `budget`, for the mix with the fewest refusals that costs at most that. A tie goes to the cheaper, and the reply has no `allowed_refusals`.

If no mix qualifies, it gets 422 `unreachable_limit`. Before that, a license with offers whose programs are all unused gets 422 `no_use`. A plan buys and saves nothing.

**Only the listed offers are compared.** A plan never tries a count between two offers, two offers of one license together, or another order of the licenses. It may buy seats that it doesn't need, since a larger offer may be cheaper, and it may leave money unspent, since more seats can mean more refusals.

**A plan may have up to 10,000 mixes,** and gets 400 `too_many_mixes` past that, whatever its budget. To count them, add one to each license's number of offers, and multiply those. Its time grows with the mixes times the sessions. With 5,000 mixes over 75,000 sessions, it usually takes seconds, and a little over a minute if every mix has to be replayed to the end. That becomes 2 to 4 minutes if there are also nearly 200 full licenses for the same programs. So a plan whose mixes times sessions are over about a billion may not finish. It counts as one of the four sizings, and has their time and memory. If it runs out of time it gets 504, and never its best mix so far.

## What's proved

The proofs show that the answers follow from the logs by the rules here and in NOTES.md. They can't show that an estimated length is what really happened.

- **Sessions.** Each checkout gives exactly one session. It ends at the return that closes it, by the rule in NOTES.md, and no return ends two. No setting adds, removes or changes a session that has a return.
- **Sessions with no return.** These, and no others, are marked as estimated. Each lasts the time that `"fixed"` or `"median"` gives it, as described above, or until its server's next restart if that's sooner.
- **Medians.** A session shorter than 10 seconds never changes one.
- **Periods.** A request gets just the sessions and refusals that the whole logs have for its period and programs.
- **Retries.** A refusal starts a new attempt exactly when that person wasn't refused that program within the retry interval before it. The attempts' tries add up to the number of refusals. Each attempt's own number of tries, and the time of its last, are only tested.
- **Who asks for a seat.** In a replay, each session and each frustrated attempt asks once, in the order of time, and nothing else does. A session stays until its end. A refused person stays for the program's median session (or `unreturned_session_seconds` if there's none), or until they ask again if that's sooner. Which of two sessions that start together asks first is only tested.
- **Replays.** A license never seats more people at once than it has seats. Someone is turned away exactly when every license for their program is full of other people, and their retries count once. The reply lists just those attempts, and counts them by department.
- **A replay's other figures.** `attempts` and `attempts_by_department` count everyone who asks, with retries counted once. A license's `peak_in_use` is no lower than the most that it seated at once, and no higher than its seats. That the attempts equal the refusals with no seats, and that the peak is exact, are only tested.
- **Sizing.** A buyer is shown a full replay of the count that they're given, and it meets their limit and any department limit. A percentage is met both in all and by the programs being bought. Every smaller count breaks one of those limits. They're told that no count is enough only if none is.
- **Plans.** A plan's price, counts and replay are those of one mix of the offers. That mix qualifies: it meets the limit (a percentage both in all and for the programs with offers) or is within the budget, and puts no department over its limit. No other qualifying mix is cheaper or, with a budget, has fewer refusals. Ties go by the rules above and in NOTES.md. A buyer is told that no mix qualifies only if none does. The limit of 10,000 mixes is only tested.
- **Unused programs.** `unused_programs` has just the listed programs with no session and no refusal in the period, each once and in the order of the request. It's the same under `"fixed"` and `"median"`. A sizing or a plan is refused for lack of use exactly when a license to be bought has only unused programs. The error's code, the license that it names and its place among the other errors are only tested.
- **Departments.** A department's `/sessions` and `/refusals` list all of its own and no others, and it's refused a replay, a sizing or a plan. What other departments' people did changes nothing in any of its four reports. That has three limits:
  - A return names no department. So if one person has a program out for two departments, each one's sessions can change when the other's end (NOTES.md), and so change its median.
  - If others' use adds a license server, or shifts the line numbers of the department's events, it's only tested that the reports stay the same.
  - Others' use can make a department's report slow, or make it run out of time or memory.
- **Stored data.** No route changes or removes an event, only a license server adds to its own log, and only IT changes keys and settings. Those rules are also checked as each change is saved. An accepted batch leaves all of its events in the log, and adds no others.

All of this is proved of requests that finish. It isn't proved that one will, and it may run out of time or memory, or panic. The proofs also trust the store, and trust each route to pass on the real caller and request.

These are only tested:

- Finding all the servers that have posted, which every report, replay, sizing and plan relies on.
- The rows and figures of `/usage` and `/timeline`.
- That a request's memory doesn't grow with the years around its period, and how long a sizing takes.
- Signing in, reading a request (including a report's unknown parameters), writing its reply as JSON, and setting and showing the settings.
- That a refused batch saves nothing, what survives a crash, and what happens when a plan runs out of time.
