part of privacy

proof fn own_part_is_enough(
  server: Text,
  log: [Entry],
  lengths: Lengths,
  wanted: Selection,
  department: Text,
) {
  require wanted.department == department
  claim sessions.of_log(server, own_part(log, department), lengths)
      .filter(session => wanted.has_session(session))
    == sessions.of_log(server, log, lengths).filter(session => wanted.has_session(session))
  claim wanted.refusals_in(own_part(log, department)) == wanted.refusals_in(log)

  prove every index in 0..log.size {
    sessions.keeps_session(
      server,
      log,
      index,
      lengths,
      entry => is_own(entry, log, department),
      session => wanted.has_session(session),
    )
  } by {
    if log[index].event is :checkout(request) and request.department == department {
      sessions.filter_keeps_end(
        log[index + 1..],
        sessions.matching_return(request),
        0,
        entry => is_own(entry, log, department),
      )
    }
  }

  sessions.filter_keeps_sessions(
    server,
    log,
    lengths,
    entry => is_own(entry, log, department),
    session => wanted.has_session(session),
  )
  stricter_filter(log, entry => is_own(entry, log, department), entry => wanted.has_refusal(entry))
}

proof fn stricter_filter(log: [Entry], loose: fn(Entry) -> Bool, strict: fn(Entry) -> Bool) {
  require every entry in log { loose(entry) or not strict(entry) }
  claim log.filter(loose).filter(strict) == log.filter(strict)
}

proof fn histories_agree(
  a: Logs,
  b: Logs,
  wanted: Selection,
  own: Text,
  of_a: History,
  of_b: History,
) {
  require wanted.department == own, agree_for(a, b, own)
  require of_a.is_selected_from(a, wanted),
    of_b.is_selected_from(b, wanted),
    of_a.assumed == of_b.assumed
  claim identical(of_a, of_b)

  prove every for_a: Lengths {
    every for_b: Lengths {
      if history.lengths_follow_rule(for_a, a, of_a.assumed, wanted)
          and of_a.is_selected_with(a, wanted, for_a)
          and history.lengths_follow_rule(for_b, b, of_a.assumed, wanted)
          and of_b.is_selected_with(b, wanted, for_b) {
        identical(of_a, of_b)
      }
    }
  } by {
    selections_agree(a, b, wanted, own, of_a.assumed.fixed_lengths())
    lengths_agree(a, b, wanted, of_a.assumed, for_a, for_b)
    selections_agree(a, b, wanted, own, for_a)
    ran = history.sessions_in(a, wanted, for_a)
    stable_sorts_agree(
      of_a.sessions,
      of_b.sessions,
      ran,
      (x, y) => x.start.micros() < y.start.micros(),
    )

    refused = a.servers().flat_map(server => wanted.refusals_in(a.whole_log(server)))
    stable_sorts_agree(
      of_a.refusals,
      of_b.refusals,
      refused,
      (x, y) => x.first_try.micros() < y.first_try.micros(),
    )
  }
}

proof fn selections_agree(a: Logs, b: Logs, wanted: Selection, own: Text, lengths: Lengths) {
  require wanted.department == own, agree_for(a, b, own)
  claim history.sessions_in(a, wanted, lengths) == history.sessions_in(b, wanted, lengths)
  claim a.servers().flat_map(server => wanted.refusals_in(a.whole_log(server)))
    == b.servers().flat_map(server => wanted.refusals_in(b.whole_log(server)))

  prove every server in a.servers() {
    history.sessions_on(a, wanted, server, lengths)
        == history.sessions_on(b, wanted, server, lengths)
      and wanted.refusals_in(a.whole_log(server)) == wanted.refusals_in(b.whole_log(server))
  } by {
    own_part_is_enough(server, a.whole_log(server), lengths, wanted, own)
    own_part_is_enough(server, b.whole_log(server), lengths, wanted, own)
  }
}

// A department's medians are of its own sessions, so they're the same in both.
proof fn lengths_agree(
  a: Logs,
  b: Logs,
  wanted: Selection,
  assumed: Assumptions,
  for_a: Lengths,
  for_b: Lengths,
) {
  require history.lengths_follow_rule(for_a, a, assumed, wanted),
    history.lengths_follow_rule(for_b, b, assumed, wanted)
  require history.sessions_in(a, wanted, assumed.fixed_lengths())
    == history.sessions_in(b, wanted, assumed.fixed_lengths())
  claim history.sessions_in(b, wanted, for_a) == history.sessions_in(b, wanted, for_b)

  prove every program: Name { for_a.of(program) == for_b.of(program) } by {
    counted =
      medians.counted_lengths(history.sessions_in(a, wanted, assumed.fixed_lengths()), program)
    medians.one_median(counted, for_a.of(program), for_b.of(program))
  }

  history.selections_share(b, b.servers(), wanted, for_a, for_b, _ => true)
}
