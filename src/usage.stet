// How many people used a program at once.
import ./events { Period }
import ./history { History }
import ./seats { People, Seats, Stay }
import ./sessions { Session }

// The most people at once in the step that begins at `from`, and when that was first reached.
pub data Peak { from: Moment, people: Int, at: Moment }

// Returns the peak of each step of the period. `overlapping` are the sessions that overlap it, in
// the order of their starts.
pub fn peaks(overlapping: [Session], period: Period, step: Duration) -> List<Peak> {
  require step > 0s

  var found = List<Peak>(), people = People(), all_seats = Seats(seats.unlimited, period.from)
  var from = period.from, next = 0
  while from < period.to {
    all_seats.advance(from)
    var peak = Peak { from, people: all_seats.in_use(), at: from }
    while overlapping.get(next) is some(session) and session.start < from + step {
      start = max(session.start, from)
      _ = all_seats.admit(Stay { person: people.number(session.user), start, end: session.end })
      if all_seats.in_use() > peak.people {
        peak = Peak { from, people: all_seats.in_use(), at: start }
      }

      next += 1
    }

    found.push(peak)
    from += step
  }

  found
}

pub data ProgramUsage {
  program: Text,
  sessions: Int,
  estimated_sessions: Int,
  people: Int,
  peak_people: Int,
  peak_at: Moment,
  refusals: Int,
}

// Returns the use of each program that was run or refused, in the order of their names.
pub fn by_program(found: History, period: Period) -> List<ProgramUsage> {
  var sessions_of = found.sessions.group_by(session => session.program)
  var refusals_of = Map<Text, Int>()
  for attempt in found.attempts() {
    refusals_of.increment(attempt.program)
    if not sessions_of.has(attempt.program) { sessions_of[attempt.program] = [] }
  }

  sessions_of
    .map((program, own) => summarize(program, own, refusals_of.get(program) else 0, period))
    .sorted_by(it => it.program)
}

fn summarize(program: Str, own: [Session], refusals: Int, period: Period) -> ProgramUsage {
  peak = peaks(own, period, period.to - period.from)[0]
  ProgramUsage {
    program,
    sessions: own.size,
    estimated_sessions: own.count(session => session.is_estimated),
    people: Set.of(own.map(session => session.user)).size,
    peak_people: peak.people,
    peak_at: peak.at,
    refusals,
  }
}
