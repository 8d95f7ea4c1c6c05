// What happened in a period, on all the license servers together.
import ./attempts { Attempt }
import ./events { Name, Period, SeatRequest }
import ./logs { Logs }
import ./sessions { Session }

pub type Length = Duration where it >= 0s

// What the logs can't say.
pub data Assumptions { retry_interval: Length = 10m, unreturned_length: Length = 8h }

pub data History {
  assumed: Assumptions,
  sessions: List<Session>,  // Those that overlap the period, in the order of their starts.
  refusals: List<Attempt>,  // Each try that was refused in the period, in the order of time.
}

pub fn History.attempts(self) -> List<Attempt> { attempts.fold(@refusals, @assumed.retry_interval) }

// With no `programs`, this reads them all.
pub fn gather(saved: Logs, assumed: Assumptions, period: Period, programs: [Name]) -> History {
  var found = History { assumed, sessions: [], refusals: [] }
  for server in saved.servers() {
    log = saved.entries_around(server, period, programs)
    for session in take sessions.rebuild(server, log, assumed.unreturned_length) {
      if overlaps(session, period) { found.sessions.push(session) }
    }

    for entry in log {
      if entry.event is :refusal(request) and period.has(entry.at) {
        found.refusals.push(single_try(request, entry.at))
      }
    }
  }

  found.sessions.sort_by_int(session => session.start.micros())
  found.refusals.sort_by_int(refusal => refusal.first_try.micros())
  found
}

fn single_try(request: SeatRequest, at: Moment) -> Attempt {
  SeatRequest { user, department, program, .. } = request
  Attempt { user, department, program, first_try: at, last_try: at, tries: 1 }
}

fn overlaps(session: Session, period: Period) -> Bool {
  period.has(session.start) or session.start < period.from < session.end
}
