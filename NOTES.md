# Notes

## Open questions
None.

## Rules that must always hold
1. A session with no return ends no later than its server's next restart, and is marked as estimated.
2. A replay never has more seats in use than it was given.
3. One person retrying within the set interval counts as a single refusal.
4. A sizing or a plan meets all of the buyer's limits: the one on refusals or the budget, any limit for each department, and `max_refusal_percent` for the programs being bought. No smaller count meets them all, and no other mix that does is cheaper or, with a budget, has fewer refusals.
5. A department sees its own use and nobody else's. That has no exception, so its medians are of its own sessions.
6. A log line that was accepted is never lost, changed or counted twice.
7. A replay, a sizing or a plan names every listed program that had no use in the period, and no other. A buyer is never given a count to buy for a license that has only such programs, though a plan repeats the count of one that they own.
8. `unreturned_session_rule` never changes a session that has a return.
9. A session shorter than 10 seconds never changes a median.

## Other rules
### Logs and sessions
- Names have 1 to 200 bytes. A user's name means the same person on every server.
- A batch is saved whole or not at all. If one of its events has the time and line of a different one from that server, it gets 409.
- A return closes the latest open checkout on its server with the same user, program and handle, if there's been one since the last restart.
- A session that's still running looks like one with no return, so its estimated end may be in the future. Whether a session with no return reaches into a period goes by the length that it's given for that period.
- A median is of whole sessions, even if they reach outside the period. Of two in the middle, it's the longer. One session is enough, and the median may be longer than `unreturned_session_seconds`.
- Sessions that start together are listed, and ask for seats, in the order of their servers' names and then of their lines.

### Retries
- Retries are folded for each person and program, across servers, but only among the refusals in the period that the caller may see. The attempt belongs to the department of its first try.
- The retry interval runs from the latest refusal, and a gap of exactly the interval is a retry. So someone who tries every minute for an hour is refused once.

### Requests
- A period includes `from` but not `to`. A timeline's steps are counted from `from`, a day is 24 hours, and there are at most 100,000.
- A report's `unknown_name` names the first unknown parameter, and comes before any other fault in its query.
- A replay, a sizing or a plan takes up to 200 licenses, of up to 1,000 programs each, in up to 16 MB.
- One key runs at most three sizings or plans and three reports or replays at once, and its others wait.

### Replays
- A replay leaves out programs that none of its licenses covers.
- A seat is free at the moment of its return. A session that ends as it starts still needs one.
- Someone who holds a seat of a license for the program uses that seat, even if an earlier license has a free one.
- A session that's already running asks for its seat at `from`. A frustrated attempt asks at its first try, after any checkouts at that moment. Nobody waits for a seat.
- A program counts as being bought even if an owned license lists it too.
- A department with no attempts is allowed no refusals by a department limit. It can still be refused, if one person asks for two departments within the retry interval.
