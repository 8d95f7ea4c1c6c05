// Rebuilds sessions from one license server's log.
import ./events { Entry, Name, SeatRequest, SeatReturn }

// A session holds a seat from `start` up to, but not including, `end`.
pub data Session {
  server: Text,
  user: Name,
  department: Name,
  program: Name,
  start: Moment,
  end: Moment,
  is_estimated: Bool,
}

// The session is that of a checkout, and ends by every restart that follows it. Unless it's marked
// as estimated, a return of that seat ended it.
spec fn is_true_to(log: [Entry], session: Session) -> Bool {
  any index in 0..log.size { is_session_of(log, index, session) }
}

spec fn is_session_of(log: [Entry], index: Int, session: Session) -> Bool {
  0 <= index < log.size
    and log[index].event is :checkout(request)
    and session.user == request.user
    and session.department == request.department
    and session.program == request.program
    and log[index].at == session.start
    and session.start <= session.end
    and (every later in index..log.size {
      if log[later].event is :restart { session.end <= log[later].at }
    })
    and (session.is_estimated or is_returned(log, index, matching_return(request), session.end))
}

spec fn is_returned(log: [Entry], from: Int, seat: SeatReturn, at: Moment) -> Bool {
  any later in 0..log.size {
    later >= from and log[later].at == at and log[later].event == :checkin(seat)
  }
}

// Returns a session for each checkout, in the log's order, which has to be the order of time.
//
// A return closes the latest open checkout that it matches, so that one lost return doesn't
// lengthen the person's other sessions. A restart closes them all. A checkout with no return is
// taken to last for `unreturned_length`, unless the server restarts sooner.
pub fn rebuild(server: Str, log: [Entry], unreturned_length: Duration) -> List<Session> {
  require unreturned_length >= 0s
  require every i in 1..log.size { log[i - 1].at <= log[i].at }
  claim result.size == log.count(entry => entry.event is :checkout(_))
  claim every session in result { is_true_to(log, session) }

  // This reads backward, so that it already knows how a session ends when it meets the checkout.
  var found = List<Session>(), next_restart: Moment? = none
  var later_returns = Map<SeatReturn, List<Moment>>()
  for index, entry in reverse log {
    invariant found.size == log[index..].count(it => it.event is :checkout(_))
    invariant every session in found { is_true_to(log, session) }
    invariant every later in index..log.size {
      if log[later].event is :restart { next_restart is some(restart) and restart <= log[later].at }
    }

    invariant if next_restart is some(restart) { index < log.size and log[index].at <= restart }
    invariant every seat, times in later_returns {
      every at in times {
        is_returned(log, index, seat, at)
          and index < log.size
          and log[index].at <= at <= (next_restart else at)
      }
    }

    match entry.event {
      :restart => {
        next_restart = entry.at
        later_returns.clear()
      }
      :checkin(seat) => later_returns.get_or_insert(seat, []).push(entry.at)
      :checkout(request) => {
        returned = take_nearest(edit later_returns, matching_return(request))
        found.push(Session {
          server,
          user: request.user,
          department: request.department,
          program: request.program,
          start: entry.at,
          end: returned else estimated_end(entry.at, unreturned_length, next_restart),
          is_estimated: returned is none,
        })

        prove is_session_of(log, index, found[found.size - 1])
      }
      :refusal(_) => {}
    }
  }

  found.reverse()
  found
}

fn matching_return(request: SeatRequest) -> SeatReturn {
  SeatReturn { user: request.user, program: request.program, handle: request.handle }
}

fn take_nearest(edit later_returns: Map<SeatReturn, List<Moment>>, seat: SeatReturn) -> Moment? {
  edit times = later_returns.get(seat) else return none
  times.pop()
}

fn estimated_end(start: Moment, length: Duration, next_restart: Moment?) -> Moment {
  if next_restart is some(restart) { min(start + length, restart) } else { start + length }
}
