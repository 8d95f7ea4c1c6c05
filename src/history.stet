// What happened in a period, on all the license servers together.
import ./events { Name, Period }
import ./logs { Logs }
import ./sessions { Session }

// The sessions that overlap the period, in the order of their starts.
pub data History { sessions: List<Session> }

const unreturned_length = 8h

// With no `programs`, this reads them all.
pub fn gather(saved: Logs, period: Period, programs: [Name]) -> History {
  var found = History { sessions: [] }
  for server in saved.servers() {
    log = saved.entries_around(server, period, programs)
    for session in take sessions.rebuild(server, log, unreturned_length) {
      if overlaps(session, period) { found.sessions.push(session) }
    }
  }

  found.sessions.sort_by_int(session => session.start.micros())
  found
}

fn overlaps(session: Session, period: Period) -> Bool {
  period.has(session.start) or session.start < period.from < session.end
}
