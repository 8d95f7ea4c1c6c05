part of sessions

// Each seat's list has the returns that no checkout in `later` takes, with the nearest last.
spec fn are_unclaimed(returns: Map<SeatReturn, List<Moment>>, later: [Entry]) -> Bool {
  every seat: SeatReturn { are_unclaimed_of(seat, returns.get(seat) else [], later) }
}

spec fn are_unclaimed_of(seat: SeatReturn, times: [Moment], later: [Entry]) -> Bool {
  closing_return(later, seat, times.size) is none and every newer in 0..times.size {
    closing_return(later, seat, newer)?.at == times[times.size - 1 - newer]
  }
}

proof fn older_checkout_is_closed_later(later: [Entry], seat: SeatReturn, newer: Int) {
  require newer >= 0
  claim if closing_return(later, seat, newer) is none {
    closing_return(later, seat, newer + 1) is none
  }

  if not later.is_empty() {
    if newer > 0 { older_checkout_is_closed_later(later[1..], seat, newer - 1) }
    older_checkout_is_closed_later(later[1..], seat, newer)
    older_checkout_is_closed_later(later[1..], seat, newer + 1)
  }
}

proof fn open_checkouts_get_different_returns(later: [Entry], seat: SeatReturn, a: Int, b: Int) {
  require later.all_distinct(entry => (entry.at, entry.line)), 0 <= a < b
  claim closing_return(later, seat, a) is none
    or closing_return(later, seat, a) != closing_return(later, seat, b)

  if not later.is_empty() {
    if a > 0 {
      open_checkouts_get_different_returns(later[1..], seat, a - 1, b - 1)
    }

    open_checkouts_get_different_returns(later[1..], seat, a, b)
    open_checkouts_get_different_returns(later[1..], seat, a + 1, b + 1)
  }
}

proof fn later_checkout_keeps_its_return(later: [Entry], seat: SeatReturn, newer: Int, index: Int) {
  require later.all_distinct(entry => (entry.at, entry.line)), newer >= 0, 0 <= index < later.size
  claim return_of(later, index) is none
    or return_of(later, index) != closing_return(later, seat, newer)

  if index == 0 {
    open_checkouts_get_different_returns(later[1..], seat, 0, newer + 1)
  } else {
    if newer > 0 {
      later_checkout_keeps_its_return(later[1..], seat, newer - 1, index - 1)
    }

    later_checkout_keeps_its_return(later[1..], seat, newer, index - 1)
    later_checkout_keeps_its_return(later[1..], seat, newer + 1, index - 1)
  }
}

pub spec fn bears_on(entry: Entry, seat: SeatReturn) -> Bool {
  match entry.event {
    :restart => true
    :checkin(returned) => returned == seat
    :checkout(request) => matching_return(request) == seat
    :refusal(_) => false
  }
}

// A session's end depends only on its own seat's entries, up to the next restart.
pub proof fn filter_keeps_end(
  later: [Entry],
  seat: SeatReturn,
  newer: Int,
  keep: fn(Entry) -> Bool,
) {
  require every index, entry in later {
    keep(entry) or not bears_on(entry, seat) or any i in 0..index { later[i].event is :restart }
  }

  claim closing_return(later.filter(keep), seat, newer) == closing_return(later, seat, newer)
  claim first_restart(later.filter(keep)) == first_restart(later)

  if later.first() is some(next) {
    if next.event is not :restart {
      filter_keeps_end(later[1..], seat, newer - 1, keep)
      filter_keeps_end(later[1..], seat, newer, keep)
      filter_keeps_end(later[1..], seat, newer + 1, keep)
    }
  }
}

// The filter makes no difference to what's shown of the session that `log[index]` begins.
pub spec fn keeps_session(
  server: Text,
  log: [Entry],
  index: Int,
  lengths: Lengths,
  keep: fn(Entry) -> Bool,
  shown: fn(Session) -> Bool,
) -> Bool {
  entry = log.get(index) else return true
  later = log[index + 1..]
  kept = if keep(entry) { begun_by(server, entry, later.filter(keep), lengths) } else { [] }
  kept.filter(shown) == begun_by(server, entry, later, lengths).filter(shown)
}

pub proof fn filter_keeps_sessions(
  server: Text,
  log: [Entry],
  lengths: Lengths,
  keep: fn(Entry) -> Bool,
  shown: fn(Session) -> Bool,
) {
  require every index in 0..log.size { keeps_session(server, log, index, lengths, keep, shown) }
  claim of_log(server, log.filter(keep), lengths).filter(shown)
    == of_log(server, log, lengths).filter(shown)

  if log.first() is some(first) {
    later = log[1..]
    prove every index in 0..later.size {
      keeps_session(server, later, index, lengths, keep, shown)
    } by {
      prove keeps_session(server, log, index + 1, lengths, keep, shown)
      prove later[index + 1..] == log[index + 2..]
    }

    filter_keeps_sessions(server, later, lengths, keep, shown)
    prove keeps_session(server, log, 0, lengths, keep, shown)
    filter_join([first], later, keep)
    prove log.filter(keep)
      == if keep(first) { [first] + later.filter(keep) } else { later.filter(keep) }
    filter_join(begun_by(server, first, later, lengths), of_log(server, later, lengths), shown)
    filter_join(
      begun_by(server, first, later.filter(keep), lengths),
      of_log(server, later.filter(keep), lengths),
      shown,
    )
  }
}

// A checkout's return comes before any later restart, and so does the first of those.
pub proof fn restart_limits_end(later: [Entry], seat: SeatReturn, newer: Int, restart: Entry) {
  require events.are_in_order(later), later.has(restart), restart.event is :restart
  claim first_restart(later) is some(first) and first <= restart.at
  claim if closing_return(later, seat, newer) is some(returned) { returned.at <= restart.at }

  if later[0].event is not :restart {
    restart_limits_end(later[1..], seat, newer - 1, restart)
    restart_limits_end(later[1..], seat, newer, restart)
    restart_limits_end(later[1..], seat, newer + 1, restart)
  }
}

// Lengths only matter to a session with no return, and only its own program's does.
pub proof fn logs_share(
  server: Text,
  log: [Entry],
  a: Lengths,
  b: Lengths,
  shown: fn(Session) -> Bool,
  keep: fn(Session) -> Bool,
) {
  require every session: Session {
    if keep(session) and session.is_estimated { a.of(session.program) == b.of(session.program) }
  }

  claim of_log(server, log, a).filter(shown).filter(keep)
    == of_log(server, log, b).filter(shown).filter(keep)

  if log.first() is some(first) {
    later = log[1..]
    logs_share(server, later, a, b, shown, keep)
    prove begun_by(server, first, later, a).filter(shown).filter(keep)
      == begun_by(server, first, later, b).filter(shown).filter(keep)
    filter_join(begun_by(server, first, later, a), of_log(server, later, a), shown)
    filter_join(begun_by(server, first, later, b), of_log(server, later, b), shown)
    filter_join(
      begun_by(server, first, later, a).filter(shown),
      of_log(server, later, a).filter(shown),
      keep,
    )
    filter_join(
      begun_by(server, first, later, b).filter(shown),
      of_log(server, later, b).filter(shown),
      keep,
    )
  }
}

proof fn first_session_is_true(server: Text, log: [Entry], lengths: Lengths) {
  require every program: Name { lengths.of(program) >= 0s }
  require not log.is_empty(), every i in 1..log.size { log[i - 1].at <= log[i].at }
  claim every session in begun_by(server, log[0], log[1..], lengths) {
    is_session_of(log, 0, session)
  }

  if log[0].event is :checkout(request) {
    ends_by_each_restart(log[1..], matching_return(request), 0, log[0].at)
  }
}

proof fn ends_by_each_restart(later: [Entry], seat: SeatReturn, newer: Int, start: Moment) {
  require every i in 1..later.size { later[i - 1].at <= later[i].at }
  require every entry in later { start <= entry.at }
  claim if first_restart(later) is some(first) { start <= first }
  claim every entry in later {
    if entry.event is :restart {
      first_restart(later) is some(first)
        and first <= entry.at
        and (closing_return(later, seat, newer)?.at else entry.at) <= entry.at
    }
  }

  if later.first() is some(next) and next.event is not :restart {
    ends_by_each_restart(later[1..], seat, newer - 1, start)
    ends_by_each_restart(later[1..], seat, newer, start)
    ends_by_each_restart(later[1..], seat, newer + 1, start)
  }
}

proof fn stays_true(log: [Entry], session: Session) {
  require not log.is_empty(), is_true_to(log[1..], session)
  claim is_true_to(log, session)
}
