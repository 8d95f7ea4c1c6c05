# How Many Licenses Are Enough

A university pays for shared licenses, each of which limits how many people can run a program at once. This HTTP service tells it how many seats to buy.

License servers post their logs to it, and it works out who used each program, when, and who was refused. Each department can see its own use. A buyer can replay the year with other licenses to see who would have been turned away, and can ask for the smallest count of seats, or the cheapest mix of offers, that keeps refusals within a limit.

## From a log to a count of seats

Run these commands in one shell, from the top of the project. First build the service and start it, with a token for IT.

    stet build
    ADMIN=$(python3 -c 'import secrets; print(secrets.token_hex(16))')
    ADMIN_TOKENS=it:$ADMIN tmp/main &
    curl -s --retry 5 --retry-connrefused 127.0.0.1:8080/healthz

Next, issue a key to a license server, and post its log. In this one, Ann runs Matlab, Bo runs Stata until the server restarts, and Cy is refused Matlab twice.

    KEY=$(curl -s 127.0.0.1:8080/keys -H "Authorization: Bearer $ADMIN" \
      --json '{"role": "server", "name": "north"}' | sed 's/.*"key":"\([^"]*\)".*/\1/')
    curl 127.0.0.1:8080/events -H "Authorization: Bearer $KEY" --json '{"events": [
      {"at": "2026-03-02T09:00:00Z", "line": 1, "type": "checkout", "user": "ann", "department": "physics", "program": "matlab"},
      {"at": "2026-03-02T09:10:00Z", "line": 2, "type": "checkout", "user": "bo", "department": "biology", "program": "stata"},
      {"at": "2026-03-02T09:20:00Z", "line": 3, "type": "refusal", "user": "cy", "department": "physics", "program": "matlab"},
      {"at": "2026-03-02T09:22:00Z", "line": 4, "type": "refusal", "user": "cy", "department": "physics", "program": "matlab"},
      {"at": "2026-03-02T10:00:00Z", "line": 5, "type": "return", "user": "ann", "program": "matlab"},
      {"at": "2026-03-02T11:00:00Z", "line": 6, "type": "restart"}]}'

Now ask for a *sizing*. This one asks how many seats a bundle of both programs needs, if the year may have one refusal.

    curl 127.0.0.1:8080/sizing -H "Authorization: Bearer $ADMIN" --json '{
      "from": "2026-01-01T00:00:00Z", "to": "2027-01-01T00:00:00Z",
      "licenses": [{"programs": ["matlab", "stata"]}], "max_refusals": 1}'

The answer is two seats: `{"seats":2,"allowed_refusals":1,"replay":{…}}`. Its `replay` shows that Cy would still be turned away. Cy's two tries came close together, so they count as one *attempt*, and one refusal.

You can also see the year's use, and *replay* it with any count. With one seat, both Bo and Cy are turned away.

    curl '127.0.0.1:8080/usage?from=2026-01-01T00:00:00Z&to=2027-01-01T00:00:00Z' -H "Authorization: Bearer $ADMIN"
    curl 127.0.0.1:8080/replay -H "Authorization: Bearer $ADMIN" --json '{
      "from": "2026-01-01T00:00:00Z", "to": "2027-01-01T00:00:00Z",
      "licenses": [{"programs": ["matlab", "stata"], "seats": 1}]}'

With vendors' offers in hand, ask for a *plan*. This one is the cheapest mix that has at most two refusals, and refuses no department more than half of its attempts.

    curl 127.0.0.1:8080/plan -H "Authorization: Bearer $ADMIN" --json '{
      "from": "2026-01-01T00:00:00Z", "to": "2027-01-01T00:00:00Z",
      "licenses": [
        {"programs": ["matlab"], "offers": [{"seats": 1, "price": 100}, {"seats": 2, "price": 180}]},
        {"programs": ["stata"], "offers": [{"seats": 1, "price": 60}]},
        {"programs": ["matlab", "stata"], "offers": [{"seats": 1, "price": 110}, {"seats": 3, "price": 250}]}],
      "max_refusals": 2, "max_department_refusal_percent": 50}'

The answer is one seat of Matlab and one of Stata: `{"price":160,"seats":[1,1,0],"allowed_refusals":2,"replay":{…}}`. Before you buy on such an answer, read [When a count can be too low](#when-a-count-can-be-too-low).

## What's proved

The proofs show that the answers follow from the logs, by the rules here and in NOTES.md. They can't show that a log is complete, or that an estimated length is what really happened.

- **Each checkout gives exactly one session.** It ends at the return that closes it, and no return ends two. No setting adds, removes or changes a session that has a return.
- **Just the sessions with no return are marked as estimated.** Each lasts the time that the settings give it, or until its server's next restart if that's sooner. A session shorter than 10 seconds never changes a median.
- **A request gets just the sessions and refusals that the logs have** for its period and programs.
- **Retries count once.** A refusal starts a new attempt exactly when that person wasn't refused that program within the retry interval before it. The attempts' tries add up to the number of refusals.
- **In a replay, each session and each frustrated attempt asks for a seat once,** in the order of time, and nothing else does. A session stays until its end. A refused person stays for the program's usual length, or until they ask again if that's sooner.
- **A replay never seats more people than a license has seats.** Someone is turned away exactly when every license for their program is full of other people. The reply lists just those attempts and counts them, in all and by department. It counts everyone who asks in the same way, with retries counted once. A license's `peak_in_use` is no lower than the most that it seated, and no higher than its seats.
- **A sizing's count meets all of the buyer's limits, and no smaller count does.** The replay that they're shown is of that count. They're told that no count is enough only if none is.
- **A plan is the best mix of the offers that meets all of the limits.** Its price, counts and replay are those of that one mix. A buyer is told that no mix will do only if none will.
- **`unused_programs` has just the listed programs that had no use in the period.** A sizing or a plan is refused for lack of use exactly when a license to be bought has only such programs.
- **A department sees all of its own sessions and refusals, and no others,** and is refused a replay, a sizing or a plan. What other departments' people did changes nothing in its four reports, though it can make them slow or fail to finish. But a return names no department. So if one person has a program out for two departments, with no handles, each one's sessions can change when the other's end.
- **No route changes or removes an event.** An accepted batch leaves all of its events in the log, and adds no others. Only a license server adds to its own log, and only IT changes keys and settings. The rules on who may change what are also checked as each change is saved.

All of this is proved of requests that finish. It isn't proved that one will, and it may run out of time or memory, or panic. The proofs also trust the store, and trust each route to pass on the real caller and request.

## What's only tested

- Every answer relies on finding all the servers that have posted, and that's only tested.
- So are the rows and figures of `/usage` and `/timeline`, and each attempt's own number of tries and the time of its last.
- In a replay, tests check which of two sessions that start together asks first, that `peak_in_use` is exact, and that `attempts` equals the refusals with no seats.
- Tests check that a department's reports stay the same when others' use adds a license server or shifts its line numbers.
- Signing in, reading a request, writing its reply, and setting and showing the settings are only tested. That includes the limits on a request's size, and which error it gets.
- Tests check that a refused batch saves nothing, what survives a crash, how much time and memory a request takes, and what happens when a plan runs out of time.

## When a count can be too low

- **A program's name may be misspelled.** Names are compared exactly, so a wrong one looks like a program that nobody ran. With `Stata` for `stata`, the sizing above gives one seat. The only sign is `"unused_programs":["Stata"]` in its replay, so always read that list, and check it against `/usage`.
- **A server may have stopped posting.** Nothing shows that, and the missing months look like quiet ones.
- **A return may match no checkout.** It's accepted and then ignored, and nothing shows that either. If its handle or spelling was wrong, the real session gets an estimated length.
- **Two machines with one server name become one.** Each one's restarts then cut the other's sessions short, and that can't be undone.
- **A seat counts people.** One person's overlapping sessions share a seat, even for two programs of a bundle. That's too few if the vendor counts running copies.
- **Getting a seat doesn't end an attempt.** If someone is refused, gets in, leaves and is refused again within the retry interval, a replay misses that second need.
- **A slow monitor lowers a program's median.** If it holds a seat for 10 seconds or more, refused people are taken to stay for less time. Under `"median"`, so are sessions with no return.
- **The sessions with no return may be the long ones,** such as jobs that run until a restart or are still running. The `"median"` rule then makes them too short.
- **A rare program that's bought with a busy one can go without,** since they share one percentage. To protect it, size it by itself.

## Details

### Running the service

`ADMIN_TOKENS` lists IT's staff, as `name:token` pairs with commas between them. `HOST` and `PORT` default to 127.0.0.1 and 8080. The data goes in the folder `DATA`, or data/.

Stored events stay in memory, and can't be removed, even if they were posted by mistake. Two million take about 250 MB with long names and handles, and twice that if every name has 60 bytes. A server has no quota, so a faulty one can skew the reports for good, or fill the store. Once the store is full, reports get 503, while `/healthz` still says ok. `STET_MEMORY` sets the memory limit, which is otherwise the container's or the machine's.

### Routes

| Route | Who may call it | What it does |
|-|-|-|
| `POST /keys`, `GET /keys`, `DELETE /keys/:id` | IT | Issues, lists and revokes keys. A `role` is `server`, `department` or `buyer`. A department's `name` is the one in the logs. |
| `GET /settings`, `PUT /settings` | Any key reads, and IT sets | Shows and changes the settings. |
| `POST /events` | License servers | Saves up to 10,000 events, in up to 16 MB. |
| `GET /sessions` | IT, buyers and departments | Lists the rebuilt sessions. |
| `GET /refusals` | The same | Lists the frustrated attempts, each with its number of tries. |
| `GET /usage` | The same | Gives each program's sessions, people, most people at once and refusals. |
| `GET /timeline` | The same | Gives the most people at once in each `step`, which is `day` or `hour`. |
| `POST /replay` | IT and buyers | Shows who the `licenses` would turn away. |
| `POST /sizing` | The same | Finds the smallest count for the one license that has no `seats`. |
| `POST /plan` | The same | Finds the best mix of the licenses' `offers`. |

### Posting a log

An event is known by its `at` and `line`, so it's safe to post it again, or out of order. A checkout and its return may share a `handle`, and a return has no `department`.

Events with the same time are taken in the order of their lines. So a server has to keep its line numbers rising within a second, even across a restart that begins a new log file. Otherwise a session from that second can outlast the restart.

### Settings

| Setting | At first | What it says |
|-|-|-|
| `retry_interval_seconds` | 600 | A refusal this soon after another is a retry. |
| `unreturned_session_seconds` | 28800 | A session with no return lasts this long. |
| `unreturned_session_rule` | `"fixed"` | With `"median"`, it lasts its program's usual length instead. |

A `PUT` needs the first two, and keeps the rule if that's left out. A rule other than `"fixed"` or `"median"` gets 400, even if it's null. A change applies to every report, replay, sizing and plan, including those of logs that were already posted.

    curl -X PUT 127.0.0.1:8080/settings -H "Authorization: Bearer $ADMIN" --json '{
      "retry_interval_seconds": 600, "unreturned_session_seconds": 28800, "unreturned_session_rule": "median"}'

A program's *usual length* is the median of its returned sessions in the period, on all servers, or `unreturned_session_seconds` if it has none. Sessions shorter than 10 seconds are left out of the median, though they still appear in reports, count as use and need a seat.

Choose `"median"` if returns get lost from ordinary sessions, and no one length suits all of your programs. `estimated_sessions` in `/usage` shows how many have no return. In a simulated year with a tenth of them lost, `"fixed"` asked for 52 seats and `"median"` for 44, where 43 were enough.

Under `"median"`, each period has its own medians, so a session's end can differ from one period to another. A short period has little to go by, so size on a long one. A department's medians are of its own sessions, so it can also see another end than IT and buyers do.

### Reports

The four reports take `from`, `to` and as many `program`s as fit in 32 KB of headers. The two lists also take `offset` and `limit` (1,000, or up to 100,000), and `/timeline` takes `step`. Any other parameter gets 400 `unknown_name`, with its name in `field`, as an unknown name in a JSON body does. The other routes ignore a query.

A session or an attempt that crosses from one period to the next belongs to both. So the counts for adjoining periods can add up to more than the whole's.

### Replays, sizings and plans

Licenses are tried in the order given, so list a bundle after single programs.

A replay's `attempts` are the refusals that there would be with no seats at all. One person's sessions of a program that start within the retry interval of each other are then one attempt, so a replay can have more refusals than attempts. It gives both figures by department too, in `attempts_by_department` and `refusals_by_department`.

Its `unused_programs` are those with no session and no refusal in the period, each once and in the order of the request. A session that's already running at `from` is use, even if it's estimated. The list is the same under `"fixed"` and `"median"`.

A sizing takes one of the first two limits below, and a plan takes one of the first three. Either may add the fourth. Percentages have two decimal places, and are rounded down to whole refusals.

| Limit | What it asks |
|-|-|
| `max_refusals` | All the licenses together refuse at most that many attempts. |
| `max_refusal_percent` | They refuse at most that share of all attempts. The programs being bought, taken together, are also refused at most that share of their own. Those are all the programs of the license being sized, or of the licenses with offers. |
| `budget` | The mix costs at most that. |
| `max_department_refusal_percent` | Each department is refused at most that share of its own attempts. |

The reply's `allowed_refusals` is the limit for all the licenses together, and is left out under a budget.

In a plan, each license has either `seats`, which you own and which cost nothing, or 1 to 100 `offers`. At least one has offers. An offer has 1 to 1,000,000,000 `seats`, unlike the license's other offers, and a whole `price` for all of them, from 0 to 1,000,000,000,000. A mix takes one offer or nothing for each license with offers.

The best mix is the cheapest, and a tie goes to fewer refusals. With a budget, it's the one with the fewest refusals, and a tie goes to the cheaper. Any tie that's left goes to fewer seats at the first license where the mixes differ.

A plan compares only the listed offers, and buys and saves nothing. It never tries a count between two offers, two offers of one license together, or another order of the licenses. It may choose seats that it doesn't need, since a larger offer may be cheaper. It may also leave money unspent, since more seats can mean more refusals.

A sizing or a plan gets the first of these errors that applies:

1. A request that breaks the forms above gets 400.
2. A plan with over 10,000 mixes gets 400 `too_many_mixes`, whatever its budget. To count them, add one to each license's number of offers, and multiply those.
3. A caller who isn't IT or a buyer gets 403.
4. If a license to be bought has only unused programs, the reply is 422 `no_use`. A plan names the first such license, by its place in the request.
5. If no count or mix meets the limits, the reply is 422 `unreachable_limit`.

### Time and memory

One request may take 4 GB of memory, and 5 minutes including its wait. Past that time it gets 504, and a plan never gives its best mix so far. Four sizings or plans and four other requests run at once, and the rest wait. Those eight took 5 GB in all, and long names take more.

With over two million events in a year, a report or a replay takes 1 to 3 seconds, or about 5 with 200 licenses, and up to 1 GB. Under `"median"` the logs are read twice, which about doubles that time.

Each request reads a server's log from its last restart before the period to its first one after it. If a server seldom restarts, that adds about a second for every two million events. It takes no more memory, except a few hundred bytes for each return that has no checkout. After four such years, a report of an hour or a sizing of a year takes 3 to 6 seconds.

A sizing tries every count up to its answer. These times are for 1.1 million sessions by 30,000 people, with two busy weeks anywhere in the year, and up to eight small owned licenses:

| Limit | About 600 seats refuse nobody | About 2,300 do |
|-|-|-|
| No refusals | up to 10 seconds | up to 10 seconds |
| 1% | up to 15 seconds | up to 45 seconds |
| 10% | up to 20 seconds | up to 2 or 3 minutes |

It's slowest when most counts fill early in the period but only pass the limit late, as with a limit of 1%, one very busy day in January and a busy December. Then 500 seats take about 45 seconds, 2,000 take 4 minutes, and over about 2,500 may not finish.

A plan of 5,000 mixes over 75,000 sessions usually takes seconds. It takes a little over a minute if every mix has to be replayed to the end, and 2 to 4 minutes if there are also nearly 200 full licenses for the same programs. So a plan whose mixes times sessions are over about a billion may not finish.
