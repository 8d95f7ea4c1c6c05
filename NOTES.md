# Notes

## Open questions
- **Does a seat count people or running copies?** SPEC.md says people, so one person's overlapping sessions share a seat, even for two programs of a bundle. A vendor that counts copies needs more seats than this service says.
- **How long did a session with no return last?** SPEC.md only gives the latest end. It's taken to last for a set time, or until its server's next restart if that's sooner.
- **Does the retry interval run from the first refusal or the latest?** The latest, so someone who tries every minute for an hour is refused once.
- **How long would a refused person have stayed?** The logs can't say. A replay gives them the program's median session.
- **Whose return is it, if one person has a program out for two departments at once?** A return names no department, so unless a handle says which, it closes their latest checkout. The ends of one department's sessions can then depend on that person's use for the other. If the license servers know the department, a return could name it.
- **Does getting a seat end an attempt?** No, as SPEC.md counts all retries within the interval as one. So if someone is refused, gets in, leaves and is refused again within the interval, a replay doesn't have that last need, and a sizing may be too low for it. The alternative counts two refusals.
- **Does an attempt that crosses from one period to the next belong to both?** Yes, as a session does, so twelve monthly counts can add up to more than the year's. The alternative counts it only where it began.
- **What is a percentage a share of?** Of `attempts`, the refusals there would be with no seats at all. One person's sessions that start within the interval of each other are then one attempt, so a replay can have more refusals than attempts. The alternative counts every session, which allows more refusals.
- **Which came first, if a restart begins a new log file in the same second as a checkout?** The one with the lower `line`. So a server has to keep its numbers rising within a second, or that session outlasts the restart.
- **May IT remove events that were posted by mistake, or limit how many a server posts?** Neither is possible, so a faulty server can skew the reports for good, or fill the store.
- **How large may a sizing be?** Its time grows with the seats times the sessions. With a million sessions, one that needs over about 4,000 seats may pass the 5 minutes and get 504.

## Rules that must always hold
1. A session with no return ends no later than its server's next restart, and is marked as estimated.
2. A replay never has more seats in use than it was given.
3. One person retrying within the set interval counts as a single refusal.
4. The count that a buyer is given meets their refusal limit, and no smaller count does.
5. A department sees its own use and nobody else's.
6. A log line that was accepted is never lost, changed or counted twice.
7. A replay or a sizing names every listed program that had no use in the period, and no other.
8. A buyer is never given a count for a license none of whose programs was used in the period.

## Other rules
- Names have 1 to 200 bytes, and are compared exactly. A user's name means the same person on every server.
- A batch is saved whole or not at all. If one of its events has the time and line of a different one from that server, it gets 409.
- A return closes the latest open checkout on its server with the same user, program and handle. If there's none since the last restart, it's ignored.
- A session that's still running looks like one with no return, so its estimated end may be in the future.
- A change of settings applies to logs that were already posted.
- A period includes `from` but not `to`. A timeline's steps are counted from `from`, a day is 24 hours, and there are at most 100,000.
- A seat is free at the moment of its return. A session that ends as it starts still needs one.
- Retries are folded for each person and program, across servers, and a gap of exactly the interval is a retry. The attempt belongs to the department of its first try.
- Only the refusals in the period that the caller may see are folded.
- A replay leaves out programs that none of its licenses covers. It takes up to 200 licenses, of up to 1,000 programs each, in up to 16 MB.
- In a replay, someone who holds a seat of a license for the program uses that seat, even if an earlier license has a free one.
- In a replay, a session that's already running asks for its seat at `from`, and nobody waits for a seat.
- A frustrated attempt asks once, at its first try, after any checkouts at that moment. It stays for the median of the program's returned sessions in the period (or `unreturned_session_seconds`, if there are none), or until that person next asks for the program.
- A percentage has two decimal places, and is rounded down to whole refusals.
- One key runs at most three sizings and three reports or replays at once, and its others wait.
- A sizing's limit covers the refusals of all its licenses together. If no count meets it, the reply is 422 `unreachable_limit`.
- A sizing's `no_use` comes after the errors for a bad request or a caller who may not ask, and before `unreachable_limit`.
- A license with a used program is sized at 0 seats if it needs none.
