part of history

// The part of a log that's read for a period gives the same answers as the whole log.
proof fn part_has_selection(
  server: Text,
  part: [Entry],
  log: [Entry],
  lengths: Lengths,
  wanted: Selection,
) {
  require events.are_in_order(log), logs.is_part_around(part, log, wanted)
  claim sessions.of_log(server, part, lengths).filter(session => wanted.has_session(session))
    == sessions.of_log(server, log, lengths).filter(session => wanted.has_session(session))
  claim wanted.refusals_in(part) == wanted.refusals_in(log)

  same_entries(part, log, _ => true, entry => part.has(entry))
  prove part == log.filter(entry => part.has(entry))
  prove every index in 0..log.size {
    sessions.keeps_session(
      server,
      log,
      index,
      lengths,
      entry => part.has(entry),
      session => wanted.has_session(session),
    )
  } by {
    part_has_session(server, part, log, index, lengths, wanted)
  }

  sessions.filter_keeps_sessions(
    server,
    log,
    lengths,
    entry => part.has(entry),
    session => wanted.has_session(session),
  )
  same_entries(part, log, entry => wanted.has_refusal(entry), entry => wanted.has_refusal(entry))
}

proof fn same_entries(a: [Entry], b: [Entry], of_a: fn(Entry) -> Bool, of_b: fn(Entry) -> Bool) {
  require events.are_in_order(a), events.are_in_order(b)
  require every entry in a {
    if of_a(entry) { b.has(entry) and of_b(entry) }
  }

  require every entry in b {
    if of_b(entry) { a.has(entry) and of_a(entry) }
  }

  claim a.filter(of_a) == b.filter(of_b)

  same_members_sorted(a.filter(of_a), b.filter(of_b), (x, y) => x.is_before(y))
}

proof fn part_has_session(
  server: Text,
  part: [Entry],
  log: [Entry],
  index: Int,
  lengths: Lengths,
  wanted: Selection,
) {
  require events.are_in_order(log), logs.is_part_around(part, log, wanted)
  require 0 <= index < log.size
  claim sessions.keeps_session(
    server,
    log,
    index,
    lengths,
    entry => part.has(entry),
    session => wanted.has_session(session),
  )

  if log[index].event is :checkout(request) {
    (later, seat) = (log[index + 1..], sessions.matching_return(request))
    if part.has(log[index]) {
      // Anything about this seat that the part lacks comes after the restart that ends the part.
      sessions.filter_keeps_end(later, seat, 0, entry => part.has(entry))
    } else if logs.is_before_start(part, log[index], wanted.period) {
      // The restart that begins the part ends this session before the period.
      sessions.restart_limits_end(later, seat, 0, part[0])
    }
  }
}

pub proof fn nothing_else_is_selected(found: History, saved: Logs, wanted: Selection) {
  require found.is_selected_from(saved, wanted)
  claim every session in found.sessions { wanted.has_session(session) }
  claim every refusal in found.refusals { wanted.has_try(refusal) }
}

proof fn order_changes_no_length(a: [Session], b: [Session], program: Name) {
  require is_permutation(a, b)
  claim is_permutation(counted_lengths(a, program), counted_lengths(b, program))
}

// Of the sessions to which two sets of lengths make no difference, the same are selected.
pub proof fn selections_share(
  saved: Logs,
  servers: [Text],
  wanted: Selection,
  a: Lengths,
  b: Lengths,
  keep: fn(Session) -> Bool,
) {
  require every session: Session {
    if keep(session) and session.is_estimated { a.of(session.program) == b.of(session.program) }
  }

  claim servers.flat_map(server => sessions_on(saved, wanted, server, a)).filter(keep)
    == servers.flat_map(server => sessions_on(saved, wanted, server, b)).filter(keep)

  if servers.last() is some(last) {
    earlier = servers[..servers.size - 1]
    selections_share(saved, earlier, wanted, a, b, keep)
    sessions.logs_share(
      last,
      saved.whole_log(last),
      a,
      b,
      session => wanted.has_session(session),
      keep,
    )
  }
}

// A program that has a median has a returned session, and any other has the set length.
proof fn medians_change_no_use(
  saved: Logs,
  assumed: Assumptions,
  wanted: Selection,
  lengths: Lengths,
  program: Name,
) {
  require lengths_follow_rule(lengths, saved, assumed, wanted)
  claim sessions_in(saved, wanted, lengths).any(it => it.program == program)
    == sessions_in(saved, wanted, assumed.fixed_lengths()).any(it => it.program == program)

  fixed = assumed.fixed_lengths()
  if lengths.of(program) == fixed.of(program) {
    selections_share(saved, saved.servers(), wanted, lengths, fixed, it => it.program == program)
  } else {
    prove not counted_lengths(sessions_in(saved, wanted, fixed), program).is_empty()
    selections_share(
      saved,
      saved.servers(),
      wanted,
      lengths,
      fixed,
      it => it.program == program and not it.is_estimated,
    )
  }
}

// Leaving out other programs hides none of this one's use.
pub proof fn selection_shows_use(found: History, saved: Logs, wanted: Selection, program: Name) {
  require found.is_selected_from(saved, wanted)
  require wanted.department is none, wanted.programs.has(program)
  claim found.has_use_of(program) == was_used(saved, found.assumed, wanted.period, program)

  own = Selection { period: wanted.period, programs: [program], department: none }
  ran = sessions_in(saved, wanted, found.assumed.fixed_lengths())
  refused = saved.servers().flat_map(server => wanted.refusals_in(saved.whole_log(server)))
  prove every lengths: Lengths {
    if lengths_follow_rule(lengths, saved, found.assumed, wanted)
        and found.is_selected_with(saved, wanted, lengths) {
      found.sessions.any(it => it.program == program) == ran.any(it => it.program == program)
    }
  } by {
    medians_change_no_use(saved, found.assumed, wanted, lengths, program)
  }

  prove found.refusals.any(it => it.program == program) == refused.any(it => it.program == program)
  sessions_show_use(saved, wanted, own, found.assumed.fixed_lengths(), program)
  refusals_show_use(saved, wanted, own, program)
}

proof fn sessions_show_use(
  saved: Logs,
  wanted: Selection,
  own: Selection,
  lengths: Lengths,
  program: Name,
) {
  require every session: Session {
    own.has_session(session) == (wanted.has_session(session) and session.program == program)
  }

  claim sessions_in(saved, wanted, lengths).any(it => it.program == program)
    == any server in saved.servers() {
      any session in sessions.of_log(server, saved.whole_log(server), lengths) {
        own.has_session(session)
      }
    }
}

proof fn refusals_show_use(saved: Logs, wanted: Selection, own: Selection, program: Name) {
  require wanted.department is none, wanted.programs.has(program)
  require own == Selection { period: wanted.period, programs: [program], department: none }
  claim saved.servers()
      .flat_map(server => wanted.refusals_in(saved.whole_log(server)))
      .any(it => it.program == program)
    == any server in saved.servers() {
      any entry in saved.whole_log(server) { own.has_refusal(entry) }
    }

  prove every server in saved.servers() {
    wanted.refusals_in(saved.whole_log(server)).any(it => it.program == program)
      == any entry in saved.whole_log(server) { own.has_refusal(entry) }
  }
}
