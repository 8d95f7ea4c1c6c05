# Reviews

## 8 January 2027, of d8f6a8e

### What was tried
All of it was on the built server.

- A separate model, written from the rules, on 150 random logs and 1,800 choices of settings, period and caller. The four reports, replays, sizings and plans all agreed with it, under both rules and with many ties.
- Every route as every role and as a stranger, odd names, dates and numbers, repeated batches, and README.md's examples.
- Eight kills while four callers posted, a second server on the same data, data reached through a link, and each file of the store cut short. No accepted batch was lost, and a cut journal stops the start.
- Two million events with four plans, four replays, a post and a change of settings at once. Callers that hang up. Logs of up to ten million events.

No wrong figure, lost data, panic or leak between departments was found.

### Bugs
**1. After some years with no restart in one server's log, even a one-hour report fails.**

- **Input.** The server north posts four years at README.md's size, from 1 January 2026, with no restart: a one-hour matlab session of physics every 30 seconds, each with its return, or 8.4 million events. Users are like `firstname.lastname123@university.example`, and each session has its own 36-byte handle. The server south posts one stata checkout of the history department, at 00:00 on 1 June 2026. Then ask for `/usage?from=2026-06-01T00:00:00Z&to=2026-06-01T01:00:00Z`.
- **Right answer.** 200, with 239 sessions of matlab and one of stata, as it was with three years posted. The service accepted every event, the fourth year has nothing to do with that hour, and nothing says that a server has to restart.
- **What it did.** 507 `over_memory`, "ask for less at a time". No shorter period helps: an hour in 2020, before any event, gets the same, and so does a sizing of one day. The history department gets it too, for its one session, unless it adds `program=stata`. Since events can't be removed, the only way out that I found was to post restarts that never happened.
- **How likely.** It takes a busy server that runs for years, or never logs its restarts. Before it fails, that hour takes 2.5, 6 and 7 seconds with one, two and three years posted. With short names and no handles, a day's report still worked at five years, in 9 seconds.

### For the owner to decide
These follow README.md and NOTES.md, or aren't ruled out by them, but could hurt a user. Each was seen. Sizings have `max_refusals` 0 unless one is given.

Counts that are too low, with no warning:

1. **A few very short sessions can make a program's median 0.** A monitor checks a seat out and in within one second, ten times. Ann has a seat from 09:00 to 12:00, and 20 people are refused from 09:10 to 09:29. Even under `"fixed"`, a sizing says that 2 seats refuse nobody, since each of the 20 stays for no time. Under `"median"`, one such session also gives a length of 0 to every session with no return, which took another sizing from 4 seats to 1. Should a median need more to go on, or be shown in the reply?
2. **A day's work can count as one refusal.** Ann starts 96 short jobs, five minutes apart, and Bo runs one. With `max_refusals` 2, a sizing gives 0 seats.
3. **Getting a seat doesn't end an attempt.** Bo leaves at 09:01. Ann is refused at 09:00, has a seat from 09:02 to 09:03, and is refused at 09:06 while Cy and Di have seats. A sizing gives 2 seats, though three people wanted one at 09:06.
4. **A seat counts people.** Ann's five copies at once are sized at 1 seat, which is too few if the vendor counts copies.

Others:

5. **A mistaken post is permanent.** A log that's posted again with other line numbers doubles its sessions. A false restart at 09:30 cuts a session that was returned at 10:00, and marks it as estimated. IT can undo neither.
6. **A sizing of one license can run for five minutes and give nothing.** With a million sessions and no logged refusals, `/usage` found a peak of 5,237 people in 3 seconds. A sizing, whose answer is that peak, got 504. README.md warns of this.
7. **A return whose checkout is missing closes any older one.** Ann's checkout of 2 March has no return, and a lone return comes on 31 May. That's a 90-day session, and it isn't marked as estimated.
8. **A restart can miss a session from its own second.** After a checkout at 09:00:00 on line 900, and a restart in that second on line 1 of a new file, the session runs to 17:00. README.md asks servers to avoid this, but the post is accepted.
9. **Departments' figures aren't wholly their own, or the same as IT's.** If Ann checks out for physics at 09:00 and for biology at 10:00, with no handles, her return at 11:00 goes to biology, and physics' session runs to her next. Under `"median"`, physics saw a session end at 17:00 that IT saw end at 09:30, which is the open question in NOTES.md.
10. **A misspelled name can go unnoticed.** A bundle with `Stata` for `stata` is sized at 1 seat and not 2, and only `unused_programs` shows it. A report ignores a parameter that it doesn't know, so `programs=matlab`, as a replay spells it, gives every program's use.
11. **README.md's figures for memory can be passed.** With names and handles like those in bug 1, and two million events, four plans and four replays under `"median"` took 7.9 GB in all, where it says 5 GB.
