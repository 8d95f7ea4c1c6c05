// What happened in a period, on all the license servers together.
part proofs/history

import ./assumptions { Assumptions }
import ./attempts { Attempt }
import ./events { Entry, Name, Period }
import ./logs { Logs }
import ./medians { counted_lengths, is_median }
import ./selection { Selection }
import ./sessions { Lengths, Session }

pub data History {
  assumed: Assumptions,
  sessions: List<Session>,  // Those that overlap the period, in the order of their starts.
  refusals: List<Attempt>,  // Each try that was refused in the period, in the order of time.
}

pub fn History.attempts(self) -> List<Attempt> {
  claim attempts.is_folded_from(result, @refusals, @assumed.retry_interval)

  attempts.fold(@refusals, @assumed.retry_interval)
}

pub spec fn History.has_use_of(self, program: Name) -> Bool {
  (any session in @sessions { session.program == program })
    or any refusal in @refusals { refusal.program == program }
}

// The selected sessions of a server's whole log.
pub spec fn sessions_on(
  saved: Logs,
  wanted: Selection,
  server: Text,
  lengths: Lengths,
) -> [Session] {
  sessions.of_log(server, saved.whole_log(server), lengths)
    .filter(session => wanted.has_session(session))
}

pub spec fn sessions_in(saved: Logs, wanted: Selection, lengths: Lengths) -> [Session] {
  saved.servers().flat_map(server => sessions_on(saved, wanted, server, lengths))
}

// Under the median rule, a program has the median of its selected sessions that count toward one.
// If there are none, or under the fixed rule, it has the set length.
pub spec fn lengths_follow_rule(
  lengths: Lengths,
  saved: Logs,
  assumed: Assumptions,
  wanted: Selection,
) -> Bool {
  every program: Name {
    counted = counted_lengths(sessions_in(saved, wanted, assumed.fixed_lengths()), program)
    if assumed.unreturned_rule is :median and not counted.is_empty() {
      is_median(counted, lengths.of(program))
    } else {
      lengths.of(program) == assumed.unreturned_length
    }
  }
}

// It has just what's selected from the servers' whole logs, with the lengths that its rule gives.
pub spec fn History.is_selected_from(self, saved: Logs, wanted: Selection) -> Bool {
  any lengths: Lengths {
    lengths_follow_rule(lengths, saved, @assumed, wanted)
      and @is_selected_with(saved, wanted, lengths)
  }
}

// Ties are in the order of the logs.
pub spec fn History.is_selected_with(
  self,
  saved: Logs,
  wanted: Selection,
  lengths: Lengths,
) -> Bool {
  ran = sessions_in(saved, wanted, lengths)
  refused = saved.servers().flat_map(server => wanted.refusals_in(saved.whole_log(server)))
  @sessions.sorted((a, b) => a.start.micros() < b.start.micros())
    and keeps_ties(@sessions, ran, (a, b) => a.start.micros() < b.start.micros())
    and @refusals.sorted((a, b) => a.first_try.micros() < b.first_try.micros())
    and keeps_ties(@refusals, refused, (a, b) => a.first_try.micros() < b.first_try.micros())
}

// Some server's whole log has a session or a refusal of the program in the period. That's the same
// under either rule, since a program that has a median has a returned session there.
pub spec fn was_used(saved: Logs, assumed: Assumptions, period: Period, program: Name) -> Bool {
  wanted = Selection { period, programs: [program], department: none }
  any server in saved.servers() {
    (any session in sessions.of_log(server, saved.whole_log(server), assumed.fixed_lengths()) {
      wanted.has_session(session)
    }) or any entry in saved.whole_log(server) { wanted.has_refusal(entry) }
  }
}

pub fn gather(saved: Logs, assumed: Assumptions, wanted: Selection) -> History {
  claim result.assumed == assumed and result.is_selected_from(saved, wanted)

  var lengths = assumed.fixed_lengths()
  if assumed.unreturned_rule is :median {
    // The medians decide which sessions reach into the period, so they take a read of their own.
    // It has the same selection, or a department could learn how long others' sessions were.
    first_read = gather_with(saved, assumed, wanted, lengths)
    prove every program: Name {
      is_permutation(
        counted_lengths(first_read.sessions, program),
        counted_lengths(sessions_in(saved, wanted, lengths), program),
      )
    } by {
      order_changes_no_length(first_read.sessions, sessions_in(saved, wanted, lengths), program)
    }

    lengths = assumed.usual_lengths(first_read.sessions)
  }

  prove lengths_follow_rule(lengths, saved, assumed, wanted)
  gather_with(saved, assumed, wanted, lengths)
}

// No setting adds, removes or changes a session that has a return.
pub proof fn settings_change_no_returned_session(
  saved: Logs,
  wanted: Selection,
  a: History,
  b: History,
) {
  require a.is_selected_from(saved, wanted), b.is_selected_from(saved, wanted)
  claim is_permutation(
    a.sessions.filter(it => not it.is_estimated),
    b.sessions.filter(it => not it.is_estimated),
  )

  prove every of_a: Lengths {
    every of_b: Lengths {
      if a.is_selected_with(saved, wanted, of_a) and b.is_selected_with(saved, wanted, of_b) {
        is_permutation(
          a.sessions.filter(it => not it.is_estimated),
          b.sessions.filter(it => not it.is_estimated),
        )
      }
    }
  } by {
    selections_share(saved, saved.servers(), wanted, of_a, of_b, it => not it.is_estimated)
    permutation_filter(a.sessions, sessions_in(saved, wanted, of_a), it => not it.is_estimated)
    permutation_filter(b.sessions, sessions_in(saved, wanted, of_b), it => not it.is_estimated)
  }
}

fn gather_with(saved: Logs, assumed: Assumptions, wanted: Selection, lengths: Lengths) -> History {
  claim result.assumed == assumed and result.is_selected_with(saved, wanted, lengths)

  var found = History { assumed, sessions: [], refusals: [] }
  servers = saved.servers()
  for done, server in servers {
    invariant found.sessions
      == servers[..done].flat_map(it => sessions_on(saved, wanted, it, lengths))
    invariant found.refusals
      == servers[..done].flat_map(it => wanted.refusals_in(saved.whole_log(it)))

    found.add_server(saved, server, wanted, lengths)
  }

  found.sessions.sort_by_int(session => session.start.micros())
  found.refusals.sort_by_int(refusal => refusal.first_try.micros())
  found
}

fn History.add_server(edit self, saved: Logs, server: Str, wanted: Selection, lengths: Lengths) {
  claim @sessions == old @sessions + sessions_on(saved, wanted, server, lengths)
  claim @refusals == old @refusals + wanted.refusals_in(saved.whole_log(server))

  excerpt = saved.read_around(server, wanted, lengths)
  proof part_has_selection(server, excerpt.read(), saved.whole_log(server), lengths, wanted)
  (ran, refused) = excerpt.into_lists()
  @sessions.append(ran)
  @refusals.append(refused)
}
