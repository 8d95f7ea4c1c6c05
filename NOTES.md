# Notes

## Open questions
- **Does a seat count people or running copies?** SPEC.md says people, so one person's overlapping sessions share a seat, even for two programs of a bundle. A vendor that counts copies needs more seats than this service says.
- **How long did a session with no return last?** SPEC.md only gives the latest end. It's taken to last for a set time, or until its server's next restart if that's sooner.
- **Does the retry interval run from the first refusal or the latest?** The latest, so someone who tries every minute for an hour is refused once.
- **How long would a refused person have stayed?** The logs can't say. A replay gives them the program's median session.

## Rules that must always hold
1. A session with no return ends no later than its server's next restart, and is marked as estimated.
2. A replay never has more seats in use than it was given.
3. One person retrying within the set interval counts as a single refusal.
4. The count that a buyer is given meets their refusal limit, and no smaller count does.
5. A department sees its own use and nobody else's.
6. A log line that was accepted is never lost, changed or counted twice.
