// Rebuilds sessions from one license server's log.
part proofs/sessions

import ./events { Entry, Name, SeatRequest, SeatReturn }

// A session holds a seat from `start` up to, but not including, `end`.
pub data Session {
  server: Text,
  user: Name,
  department: Name,
  program: Name,
  start: Moment,
  end: Moment,
  is_estimated: Bool,
}

// How long a session with no return is taken to last.
pub data Lengths { by_program: Map<Text, Duration>, otherwise: Duration }

pub fn Lengths.of(self, program: Name) -> Duration { @by_program.get(program) else @otherwise }

// The session is that of a checkout, and ends by every restart that follows it. Unless it's marked
// as estimated, a return of that seat ended it.
spec fn is_true_to(log: [Entry], session: Session) -> Bool {
  any index in 0..log.size { is_session_of(log, index, session) }
}

spec fn is_session_of(log: [Entry], index: Int, session: Session) -> Bool {
  0 <= index < log.size
    and log[index].event is :checkout(request)
    and session.user == request.user
    and session.department == request.department
    and session.program == request.program
    and log[index].at == session.start
    and session.start <= session.end
    and (every later in index..log.size {
      if log[later].event is :restart { session.end <= log[later].at }
    })
    and (session.is_estimated or is_returned(log, index, matching_return(request), session.end))
}

spec fn is_returned(log: [Entry], from: Int, seat: SeatReturn, at: Moment) -> Bool {
  any later in 0..log.size {
    later >= from and log[later].at == at and log[later].event == :checkin(seat)
  }
}

// The return that closes a checkout of `seat`, given the entries after it. `newer` counts the
// checkouts of that seat that have been made since and are still open, which are closed first.
pub spec fn closing_return(later: [Entry], seat: SeatReturn, newer: Int) -> Entry? {
  claim if result is some(entry) { later.has(entry) and entry.event == :checkin(seat) }

  next = later.first() else return none
  match next.event {
    :restart => none
    :checkin(returned) if returned == seat => {
      if newer == 0 { next } else { closing_return(later[1..], seat, newer - 1) }
    }
    :checkout(request) if matching_return(request) == seat => {
      closing_return(later[1..], seat, newer + 1)
    }
    else => closing_return(later[1..], seat, newer)
  }
}

pub spec fn first_restart(log: [Entry]) -> Moment? {
  next = log.first() else return none
  if next.event is :restart { next.at } else { first_restart(log[1..]) }
}

// The session that an entry begins, if it's a checkout, given the entries after it.
pub spec fn begun_by(server: Text, entry: Entry, later: [Entry], lengths: Lengths) -> [Session] {
  :checkout(request) = entry.event else return []
  returned = closing_return(later, matching_return(request), 0)
  usual_end = entry.at + lengths.of(request.program)
  [
    Session {
      server,
      user: request.user,
      department: request.department,
      program: request.program,
      start: entry.at,
      end: returned?.at else min(usual_end, first_restart(later) else usual_end),
      is_estimated: returned is none,
    },
  ]
}

// A log's sessions, found by a search forward from each checkout.
pub spec fn of_log(server: Text, log: [Entry], lengths: Lengths) -> [Session] {
  first = log.first() else return []
  begun_by(server, first, log[1..], lengths) + of_log(server, log[1..], lengths)
}

// Reads a log backward, so that it already knows how a session ends when it meets the checkout. It
// only keeps the returns that are waiting for theirs, so a log of any length takes little memory.
pub type Rebuilder {
  next_restart: Moment? = none,
  later_returns: Map<SeatReturn, List<Moment>> = Map(),
  pub readonly later: ProofOnly<List<Entry>> = proof_only([]),  // What it has read.
}
  claim are_unclaimed(@later_returns, @later)
  claim @next_restart == first_restart(@later)

pub fn Rebuilder.new() -> Rebuilder { Rebuilder {} }

// Takes the entry just before those that it has read, and returns its session if it's a checkout.
//
// A return closes the latest open checkout that it matches, so that one lost return doesn't
// lengthen the person's other sessions. A restart closes them all. A checkout with no return is
// taken to last for its program's length, unless the server restarts sooner.
pub fn Rebuilder.add_earlier(edit self, server: Str, entry: Entry, lengths: Lengths) -> Session? {
  claim @later == [entry] + old @later
  claim begun_by(server, entry, old @later, lengths)
    == if result is some(session) { [session] } else { [] }

  spec later = @later
  @later = proof_only([entry] + later)
  prove @later[1..] == later
  match entry.event {
    :restart => {
      @next_restart = entry.at
      @later_returns.clear()
    }
    :checkin(seat) => @later_returns.get_or_insert(seat, []).push(entry.at)
    :checkout(request) => {
      returned = take_nearest(edit @later_returns, matching_return(request))
      proof older_checkout_is_closed_later(later, matching_return(request), 0)
      prove returned == closing_return(later, matching_return(request), 0)?.at
      return Session {
        server,
        user: request.user,
        department: request.department,
        program: request.program,
        start: entry.at,
        end: returned else estimated_end(entry.at, lengths.of(request.program), @next_restart),
        is_estimated: returned is none,
      }
    }
    :refusal(_) => {}
  }

  none
}

// Each checkout gives one session, which ends by every restart that follows it.
pub proof fn sessions_are_true_to_log(server: Text, log: [Entry], lengths: Lengths) {
  require every program: Name { lengths.of(program) >= 0s }
  require every i in 1..log.size { log[i - 1].at <= log[i].at }
  claim of_log(server, log, lengths).size == log.count(entry => entry.event is :checkout(_))
  claim every session in of_log(server, log, lengths) { is_true_to(log, session) }

  if not log.is_empty() {
    sessions_are_true_to_log(server, log[1..], lengths)
    first_session_is_true(server, log, lengths)
    prove every session in of_log(server, log[1..], lengths) { is_true_to(log, session) } by {
      stays_true(log, session)
    }
  }
}

// A saved log has no two entries with the same time and line.
pub proof fn no_return_ends_two_sessions(log: [Entry], first: Size, second: Size) {
  require log.all_distinct(entry => (entry.at, entry.line)), first < second < log.size
  claim return_of(log, first) is none or return_of(log, first) != return_of(log, second)

  if log[first].event is :checkout(request) {
    later_checkout_keeps_its_return(
      log[first + 1..],
      matching_return(request),
      0,
      second - first - 1,
    )
  }
}

// A checkout has a return, and so isn't estimated, if its seat's later returns outnumber its later
// checkouts at some point before the next restart.
pub proof fn no_return_is_overlooked(later: [Entry], seat: SeatReturn, newer: Int, end: Int) {
  require newer >= 0, 0 <= end <= later.size
  require every i in 0..end { later[i].event is not :restart }
  require later[..end].count(it => it.event == :checkin(seat))
    > newer + later[..end].count(it => it.event is :checkout(out) and matching_return(out) == seat)
  claim closing_return(later, seat, newer) is not none

  match later[0].event {
    :checkin(returned) if returned == seat => {
      if newer > 0 {
        no_return_is_overlooked(later[1..], seat, newer - 1, end - 1)
      }
    }
    :checkout(request) if matching_return(request) == seat => {
      no_return_is_overlooked(later[1..], seat, newer + 1, end - 1)
    }
    else => no_return_is_overlooked(later[1..], seat, newer, end - 1)
  }
}

spec fn return_of(log: [Entry], index: Int) -> Entry? {
  some(:checkout(request)) = log.get(index)?.event else return none
  closing_return(log[index + 1..], matching_return(request), 0)
}

pub fn matching_return(request: SeatRequest) -> SeatReturn {
  claim result.user == request.user
    and result.program == request.program
    and result.handle == request.handle

  SeatReturn { user: request.user, program: request.program, handle: request.handle }
}

fn take_nearest(edit later_returns: Map<SeatReturn, List<Moment>>, seat: SeatReturn) -> Moment? {
  edit times = later_returns.get(seat) else return none
  nearest = times.pop()
  if times.is_empty() { later_returns.swap_remove(seat) }
  nearest
}

fn estimated_end(start: Moment, length: Duration, next_restart: Moment?) -> Moment {
  if next_restart is some(restart) { min(start + length, restart) } else { start + length }
}
