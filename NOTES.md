# Notes

## Open questions
None.

## Rules that must always hold
1. A session with no return ends no later than its server's next restart, and is marked as estimated.
2. A replay never has more seats in use than it was given.
3. One person retrying within the set interval counts as a single refusal.
4. A sizing or a plan meets all of the buyer's limits: the one on refusals or the budget, any limit for each department, and `max_refusal_percent` for the programs being bought. No smaller count meets them all, and no other mix that does is cheaper or, with a budget, has fewer refusals.
5. A department sees its own use and nobody else's. That has no exception, so its medians are of its own sessions.
6. A log line that was accepted is never lost, changed or counted twice.
7. A replay, a sizing or a plan names every listed program that had no use in the period, and no other. A buyer is never given a count to buy for a license that has only such programs, though a plan repeats the count of one that they own.
8. `unreturned_session_rule` never changes a session that has a return.
9. A session shorter than 10 seconds never changes a median.

## Other rules
- Names have 1 to 200 bytes, and are compared exactly. A user's name means the same person on every server.
- A batch is saved whole or not at all. If one of its events has the time and line of a different one from that server, it gets 409.
- Nobody can remove events that were posted by mistake, and a server has no quota. So a faulty server can skew the reports for good, or fill the store.
- A return closes the latest open checkout on its server with the same user, program and handle. If there's none since the last restart, it's ignored.
- A return names no department. So if one person has a program out for two departments at once, with no handles, the ends of one department's sessions can depend on their use for the other.
- A session with no return lasts `unreturned_session_seconds`, or its program's median if `unreturned_session_rule` is `"median"` and there is one. It ends at its server's next restart if that's sooner.
- A program's median is of the whole lengths of its returned sessions of 10 seconds or more in the period that the caller may see, on all servers. Of two in the middle, it's the longer. One session is enough, and the median may be longer than `unreturned_session_seconds`.
- Whether a session with no return reaches into a period goes by the length that it's given for that period.
- A `PUT /settings` that leaves out `unreturned_session_rule` keeps it. A null gets 400, like any other value but `"fixed"` and `"median"`.
- A session that's still running looks like one with no return, so its estimated end may be in the future.
- A change of settings applies to logs that were already posted.
- A report's `unknown_name` names the first unknown parameter, and comes before any other fault in its query. Other routes ignore a query.
- A period includes `from` but not `to`. A timeline's steps are counted from `from`, a day is 24 hours, and there are at most 100,000.
- A seat counts people, so one person's overlapping sessions share one, even for two programs of a bundle. A vendor that counts running copies needs more seats than this service says.
- A seat is free at the moment of its return. A session that ends as it starts still needs one.
- Retries are folded for each person and program, across servers, and a gap of exactly the interval is a retry. The attempt belongs to the department of its first try.
- The retry interval runs from the latest refusal, so someone who tries every minute for an hour is refused once.
- Only the refusals in the period that the caller may see are folded.
- A replay leaves out programs that none of its licenses covers. It takes up to 200 licenses, of up to 1,000 programs each, in up to 16 MB.
- In a replay, someone who holds a seat of a license for the program uses that seat, even if an earlier license has a free one.
- In a replay, a session that's already running asks for its seat at `from`, and nobody waits for a seat.
- A frustrated attempt asks once, at its first try, after any checkouts at that moment. It stays for the program's median (or `unreturned_session_seconds`, if it has none), or until that person next asks for the program.
- A percentage has two decimal places, and is rounded down to whole refusals.
- A department with no attempts is allowed no refusals by a department limit. It can still be refused, if one person asks for two departments within the retry interval.
- One key runs at most three sizings or plans and three reports or replays at once, and its others wait.
- A sizing's or a plan's limits cover the refusals of all its licenses together, and `max_refusal_percent` also covers the programs being bought. A program is being bought if the sized license or one with offers lists it, even if an owned license lists it too.
- If no count or mix qualifies, the reply is 422 `unreachable_limit`.
- A sizing's or a plan's `no_use` comes after the errors for a bad request or a caller who may not ask, and before `unreachable_limit`.
- A license with a used program is sized at 0 seats if it needs none.
- A plan's `no_use` names the first license that has offers and no use, by its place in the request.
- Plans that tie on both price and refusals are settled by fewer seats at the first license where they differ.
- A plan's mixes are counted before any budget, with buying nothing as one choice for each license with offers. A request that also breaks a form is told of that, and not of `too_many_mixes`.
- A plan that can't finish fails, and never gives its best mix so far.
