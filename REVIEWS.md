# Reviews

## 8 January 2027, of d8f6a8e

### What was tried
All of it was on the built server.

- A separate model, written from the rules, on 150 random logs and 1,800 choices of settings, period and caller. The four reports, replays, sizings and plans all agreed with it, under both rules and with many ties.
- Every route as every role and as a stranger, odd names, dates and numbers, repeated batches, and README.md's examples.
- Eight kills while four callers posted, a second server on the same data, data reached through a link, and each file of the store cut short. No accepted batch was lost, and a cut journal stops the start.
- Two million events with four plans, four replays, a post and a change of settings at once. Callers that hang up. Logs of up to ten million events.

No wrong figure, lost data, panic or leak between departments was found.

### Bugs
**1. After some years with no restart in one server's log, even a one-hour report fails.**

- **Input.** The server north posts four years at README.md's size, from 1 January 2026, with no restart: a one-hour matlab session of physics every 30 seconds, each with its return, or 8.4 million events. Users are like `firstname.lastname123@university.example`, and each session has its own 36-byte handle. The server south posts one stata checkout of the history department, at 00:00 on 1 June 2026. Then ask for `/usage?from=2026-06-01T00:00:00Z&to=2026-06-01T01:00:00Z`.
- **Right answer.** 200, with 239 sessions of matlab and one of stata, as it was with three years posted. The service accepted every event, the fourth year has nothing to do with that hour, and nothing says that a server has to restart.
- **What it did.** 507 `over_memory`, "ask for less at a time". No shorter period helps: an hour in 2020, before any event, gets the same, and so does a sizing of one day. The history department gets it too, for its one session, unless it adds `program=stata`. Since events can't be removed, the only way out that I found was to post restarts that never happened.
- **How likely.** It takes a busy server that runs for years, or never logs its restarts. Before it fails, that hour takes 2.5, 6 and 7 seconds with one, two and three years posted. With short names and no handles, a day's report still worked at five years, in 9 seconds.

### For the owner to decide
These follow README.md and NOTES.md, or aren't ruled out by them, but could hurt a user. Each was seen. Sizings have `max_refusals` 0 unless one is given.

Counts that are too low, with no warning:

1. **A few very short sessions can make a program's median 0.** A monitor checks a seat out and in within one second, ten times. Ann has a seat from 09:00 to 12:00, and 20 people are refused from 09:10 to 09:29. Even under `"fixed"`, a sizing says that 2 seats refuse nobody, since each of the 20 stays for no time. Under `"median"`, one such session also gives a length of 0 to every session with no return, which took another sizing from 4 seats to 1. Should a median need more to go on, or be shown in the reply?
2. **A day's work can count as one refusal.** Ann starts 96 short jobs, five minutes apart, and Bo runs one. With `max_refusals` 2, a sizing gives 0 seats.
3. **Getting a seat doesn't end an attempt.** Bo leaves at 09:01. Ann is refused at 09:00, has a seat from 09:02 to 09:03, and is refused at 09:06 while Cy and Di have seats. A sizing gives 2 seats, though three people wanted one at 09:06.
4. **A seat counts people.** Ann's five copies at once are sized at 1 seat, which is too few if the vendor counts copies.

Others:

5. **A mistaken post is permanent.** A log that's posted again with other line numbers doubles its sessions. A false restart at 09:30 cuts a session that was returned at 10:00, and marks it as estimated. IT can undo neither.
6. **A sizing of one license can run for five minutes and give nothing.** With a million sessions and no logged refusals, `/usage` found a peak of 5,237 people in 3 seconds. A sizing, whose answer is that peak, got 504. README.md warns of this.
7. **A return whose checkout is missing closes any older one.** Ann's checkout of 2 March has no return, and a lone return comes on 31 May. That's a 90-day session, and it isn't marked as estimated.
8. **A restart can miss a session from its own second.** After a checkout at 09:00:00 on line 900, and a restart in that second on line 1 of a new file, the session runs to 17:00. README.md asks servers to avoid this, but the post is accepted.
9. **Departments' figures aren't wholly their own, or the same as IT's.** If Ann checks out for physics at 09:00 and for biology at 10:00, with no handles, her return at 11:00 goes to biology, and physics' session runs to her next. Under `"median"`, physics saw a session end at 17:00 that IT saw end at 09:30, which is the open question in NOTES.md.
10. **A misspelled name can go unnoticed.** A bundle with `Stata` for `stata` is sized at 1 seat and not 2, and only `unused_programs` shows it. A report ignores a parameter that it doesn't know, so `programs=matlab`, as a replay spells it, gives every program's use.
11. **README.md's figures for memory can be passed.** With names and handles like those in bug 1, and two million events, four plans and four replays under `"median"` took 7.9 GB in all, where it says 5 GB.

## 8 January 2027, second review, of d0b24ff

The code is the same as in the review above, so its bug and its 11 questions still stand, and aren't repeated.

### What was tried
All of it was on the built server, with four cores.

- Data that was saved by 4aef540, before `"median"`, after a stop and after a kill. Keys, settings and answers were the same, and the rule was `"fixed"`. Going back to that build is refused, and loses nothing.
- Times with offsets, fractions and leap seconds, and periods from a microsecond to 36,000 years. Names with commas, plus signs and NULs in a query, and servers whose names begin one another's. Repeated, unknown and badly encoded JSON fields.
- Idempotency keys, repeated and shared between callers. A slow upload, and keys that were revoked during an upload or while waiting for a replay.
- A journal that can't grow, a store that fills its memory, and eight long reads in 1, 2 and 4 GB. Forty servers that post full batches during four replays and four sizings.
- Logs of unusual shapes: 3,000 servers, 500,000 restarts, 250,000 programs, 500,000 departments, a million events of one person in one second, and 200-byte names.
- Sizings of years with a busy season, with and without licenses that are already owned. Both scripts in slow/ pass.

No wrong figure, lost data, panic or leak between departments was found.

### Bugs
**1. A sizing well within README.md's sizes gets 504, if the year's peak is late and some licenses are already owned.**

- **Input.** One server posts 1.1 million matlab sessions of 2026, each with a handle and a return, by 30,000 people in 30 departments. 950,000 start at random times over the year, and 150,000 more in the 14 days from 7 December. Each lasts a random time of up to 8 hours. Then `POST /sizing` for the year, with `max_refusals` 0, eight licenses of `{"programs": ["matlab"], "seats": 5}`, and last `{"programs": ["matlab"]}`.
- **Right answer.** 200, with 2,259 seats for my log, where `/usage` gives a peak of 2,299. Replays of 2,258 and 2,259 seats have 1 and 0 refusals, and take 3 seconds each. README.md promises "up to 2 or 3 minutes for 2,400" seats at this size, and warns only of sizings that need over about 4,000.
- **What it did.** 504, "the request took too long", after 5 minutes on an otherwise idle server. With the busy 14 days moved to January, the same request took 12 seconds.
- **How likely.** It takes a large site whose use peaks late in the period, as at exams. Smaller sizings finish, but in minutes. With sessions of up to 2 hours, 635 seats took 57 to 81 seconds with no owned licenses, and 595 took 105 seconds with the eight, where README.md says about 10 seconds for 600. Item 6 above is different: that sizing is past the size that README.md warns of.

### For the owner to decide
As above, each was seen, and none is ruled out. The numbers go on from that list.

Counts that are too low, with no warning:

12. **Listing a license that you own can size another at 0 seats.** The year has 1,000 matlab attempts and 10 of stata. With `max_refusal_percent` 1, stata alone is sized at 1 seat. Add your 5 matlab seats to the request, and it's sized at 0, so everyone who wants stata is refused. A department limit of 1% doesn't stop it, if one department uses both. Should a percentage be of the attempts at the license that's being sized?
13. **Nothing says that logs are missing.** With only 2 January posted, a sizing of the whole year gets an ordinary 200. No route says when each server last posted, so a server that stopped in June looks like a quiet autumn.
14. **Two servers that are given the same name become one.** A second key for `flexlm` is issued with no warning, as it has to be to replace a key. If it goes to another machine, that one's restart at 09:30 cuts the first one's session of 09:00 to 12:00, and a sizing fell from 2 seats to 1. It can't be undone.

Others:

15. **A full store stops the reports too.** With the memory limit at 400 MB, posts were accepted up to 2.5 million events. From then on even a one-day report got 503, "low on memory", also after a restart, while `/healthz` said `ok`. Old years can't be removed, and README.md doesn't say how much memory the stored events take. A year of 2.2 million took 110 MB with short names and no handles, and 600 MB with 60-byte names and handles.
16. **A clock that's set back loses a return or a restart.** After a checkout at 10:00:05 on line 3, and its return at 10:00:04 on line 4, the session runs to 18:00:05. A restart on the line after a checkout, but two seconds earlier, doesn't end it either.
17. **A return that matches nothing is dropped unseen.** A checkout with a handle and its return without one, or `bo` and `Bo`, give an 8-hour estimate. The post is accepted, and no report counts such returns, so a faulty exporter looks like lost returns.
18. **Being sent on to a second server counts as a frustrated attempt.** Twenty people are each refused by north, and get a seat from south in the same second. `/usage` shows 20 refusals, though nobody went without.
19. **A department limit of 100% can rule out a plan.** Ann has a seat for physics from 09:00 to 09:02, Bo has one from 09:03 to 10:00, and Ann has one for biology from 09:05. With `max_refusals` 1, one seat is enough. Add `max_department_refusal_percent` 100, and a sizing gives 2, and a plan that's offered one seat gets 422. NOTES.md names this gap.
20. **Pages of a list can shift.** If an earlier session is posted between two pages of `/sessions`, the second page repeats a session, and the new one is on neither.
21. **Two extremes of the allowed input are costly.** With 3,000 servers, a replay of 60,000 sessions that lists 200,000 programs took 78 seconds, against 0.2 for one program. With every name and handle at 200 bytes, one year with no restart is enough for the 507 of the first review's bug.
