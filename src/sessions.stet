// Rebuilds sessions from one license server's log.
import ./events { Entry, SeatRequest, SeatReturn }

// A session holds a seat from `start` up to, but not including, `end`.
pub data Session {
  server: Text,
  user: Text,
  department: Text,
  program: Text,
  start: Moment,
  end: Moment,
  is_estimated: Bool,
}

// Returns a session for each checkout, in the log's order, which has to be the order of time.
//
// A return closes the latest open checkout that it matches, so that one lost return doesn't
// lengthen the person's other sessions. A restart closes them all. A checkout with no return is
// taken to last for `unreturned_length`, unless the server restarts sooner.
pub fn rebuild(server: Str, log: [Entry], unreturned_length: Duration) -> List<Session> {
  require unreturned_length >= 0s

  // This reads backward, so that it already knows how a session ends when it meets the checkout.
  var found = List<Session>(), next_restart: Moment? = none
  var later_returns = Map<SeatReturn, List<Moment>>()
  for entry in reverse log {
    match entry.event {
      :restart => {
        next_restart = entry.at
        later_returns.clear()
      }
      :checkin(seat) => later_returns.get_or_insert(seat, []).push(entry.at)
      :checkout(request) => {
        returned = take_nearest(edit later_returns, matching_return(request))
        found.push(Session {
          server,
          user: request.user,
          department: request.department,
          program: request.program,
          start: entry.at,
          end: returned else estimated_end(entry.at, unreturned_length, next_restart),
          is_estimated: returned is none,
        })
      }
      :refusal(_) => {}
    }
  }

  found.reverse()
  found
}

fn matching_return(request: SeatRequest) -> SeatReturn {
  SeatReturn { user: request.user, program: request.program, handle: request.handle }
}

fn take_nearest(edit later_returns: Map<SeatReturn, List<Moment>>, seat: SeatReturn) -> Moment? {
  edit times = later_returns.get(seat) else return none
  times.pop()
}

fn estimated_end(start: Moment, length: Duration, next_restart: Moment?) -> Moment {
  if next_restart is some(restart) { min(start + length, restart) } else { start + length }
}
