// What happened in a period, on all the license servers together.
part proofs/history

import ./assumptions { Assumptions }
import ./attempts { Attempt }
import ./events { Entry, Name, Period, SeatRequest }
import ./logs { Logs }
import ./medians { counted_lengths, is_median }
import ./sessions { Lengths, Rebuilder, Session }

pub data History {
  assumed: Assumptions,
  sessions: List<Session>,  // Those that overlap the period, in the order of their starts.
  refusals: List<Attempt>,  // Each try that was refused in the period, in the order of time.
}

pub fn History.attempts(self) -> List<Attempt> {
  claim attempts.is_folded_from(result, @refusals, @assumed.retry_interval)

  attempts.fold(@refusals, @assumed.retry_interval)
}

pub spec fn History.has_use_of(self, program: Name) -> Bool {
  (any session in @sessions { session.program == program })
    or any refusal in @refusals { refusal.program == program }
}

// The part of the history that's asked for. With no `programs` or `department`, it has them all.
pub data Selection { period: Period, programs: List<Name>, department: Text? }

pub spec fn Selection.has_session(self, session: Session) -> Bool {
  @has_use(session.program, session.department)
    and session.start < @period.to
    and (session.start >= @period.from or session.end > @period.from)
}

pub spec fn Selection.has_refusal(self, entry: Entry) -> Bool {
  entry.event is :refusal(request)
    and @has_use(request.program, request.department)
    and @period.from <= entry.at < @period.to
}

pub spec fn Selection.has_try(self, refusal: Attempt) -> Bool {
  @has_use(refusal.program, refusal.department) and @period.from <= refusal.first_try < @period.to
}

spec fn Selection.has_use(self, program: Name, department: Name) -> Bool {
  (@programs.is_empty() or @programs.has(program))
    and (@department is none or @department == department)
}

// The selected sessions of a server's whole log.
pub spec fn Selection.sessions_on(self, saved: Logs, server: Text, lengths: Lengths) -> [Session] {
  sessions.of_log(server, saved.whole_log(server), lengths).filter(session => @has_session(session))
}

pub spec fn Selection.sessions_in(self, saved: Logs, lengths: Lengths) -> [Session] {
  saved.servers().flat_map(server => @sessions_on(saved, server, lengths))
}

// Under the median rule, a program has the median of its selected sessions that count toward one.
// If there are none, or under the fixed rule, it has the set length.
pub spec fn Selection.calls_for(self, saved: Logs, assumed: Assumptions, lengths: Lengths) -> Bool {
  every program: Name {
    returned = counted_lengths(@sessions_in(saved, assumed.fixed_lengths()), program)
    if assumed.unreturned_rule is :median and not returned.is_empty() {
      is_median(returned, lengths.of(program))
    } else {
      lengths.of(program) == assumed.unreturned_length
    }
  }
}

pub spec fn Selection.refusals_in(self, log: [Entry]) -> [Attempt] {
  claim every refusal in result { @has_try(refusal) }

  log.filter(entry => @has_refusal(entry)).flat_map(entry => tries_of(entry))
}

spec fn tries_of(entry: Entry) -> [Attempt] {
  :refusal(SeatRequest { user, department, program, .. }) = entry.event else return []
  [Attempt { user, department, program, first_try: entry.at, last_try: entry.at, tries: 1 }]
}

// It has just what's selected from the servers' whole logs, with the lengths that its rule gives.
pub spec fn History.is_selected_from(self, saved: Logs, wanted: Selection) -> Bool {
  any lengths: Lengths {
    wanted.calls_for(saved, @assumed, lengths) and @is_selected_with(saved, wanted, lengths)
  }
}

// Ties are in the order of the logs.
pub spec fn History.is_selected_with(
  self,
  saved: Logs,
  wanted: Selection,
  lengths: Lengths,
) -> Bool {
  ran = wanted.sessions_in(saved, lengths)
  refused = saved.servers().flat_map(server => wanted.refusals_in(saved.whole_log(server)))
  @sessions.sorted((a, b) => a.start.micros() < b.start.micros())
    and keeps_ties(@sessions, ran, (a, b) => a.start.micros() < b.start.micros())
    and @refusals.sorted((a, b) => a.first_try.micros() < b.first_try.micros())
    and keeps_ties(@refusals, refused, (a, b) => a.first_try.micros() < b.first_try.micros())
}

// Some server's whole log has a session or a refusal of the program in the period. That's the same
// under either rule, since a program that has a median has a returned session there.
pub spec fn was_used(saved: Logs, assumed: Assumptions, period: Period, program: Name) -> Bool {
  wanted = Selection { period, programs: [program], department: none }
  any server in saved.servers() {
    (any session in sessions.of_log(server, saved.whole_log(server), assumed.fixed_lengths()) {
      wanted.has_session(session)
    }) or any entry in saved.whole_log(server) { wanted.has_refusal(entry) }
  }
}

pub fn gather(saved: Logs, assumed: Assumptions, wanted: Selection) -> History {
  claim result.assumed == assumed and result.is_selected_from(saved, wanted)
  claim every session in result.sessions { wanted.has_session(session) }
  claim every refusal in result.refusals { wanted.has_try(refusal) }

  var lengths = assumed.fixed_lengths()
  if assumed.unreturned_rule is :median {
    // The medians decide which sessions reach into the period, so they take a read of their own.
    // It has the same selection, or a department could learn how long others' sessions were.
    first_read = gather_with(saved, assumed, wanted, lengths)
    prove every program: Name {
      is_permutation(
        counted_lengths(first_read.sessions, program),
        counted_lengths(wanted.sessions_in(saved, lengths), program),
      )
    } by {
      order_changes_no_length(first_read.sessions, wanted.sessions_in(saved, lengths), program)
    }

    lengths = assumed.usual_lengths(first_read.sessions)
  }

  prove wanted.calls_for(saved, assumed, lengths)
  gather_with(saved, assumed, wanted, lengths)
}

// No setting adds, removes or changes a session that has a return.
pub proof fn settings_change_no_returned_session(
  saved: Logs,
  wanted: Selection,
  a: History,
  b: History,
) {
  require a.is_selected_from(saved, wanted), b.is_selected_from(saved, wanted)
  claim is_permutation(
    a.sessions.filter(it => not it.is_estimated),
    b.sessions.filter(it => not it.is_estimated),
  )

  prove every of_a: Lengths {
    every of_b: Lengths {
      if a.is_selected_with(saved, wanted, of_a) and b.is_selected_with(saved, wanted, of_b) {
        is_permutation(
          a.sessions.filter(it => not it.is_estimated),
          b.sessions.filter(it => not it.is_estimated),
        )
      }
    }
  } by {
    selections_share(saved, saved.servers(), wanted, of_a, of_b, it => not it.is_estimated)
    permutation_filter(a.sessions, wanted.sessions_in(saved, of_a), it => not it.is_estimated)
    permutation_filter(b.sessions, wanted.sessions_in(saved, of_b), it => not it.is_estimated)
  }
}

fn gather_with(saved: Logs, assumed: Assumptions, wanted: Selection, lengths: Lengths) -> History {
  claim result.assumed == assumed and result.is_selected_with(saved, wanted, lengths)
  claim every session in result.sessions { wanted.has_session(session) }
  claim every refusal in result.refusals { wanted.has_try(refusal) }

  var found = History { assumed, sessions: [], refusals: [] }
  servers = saved.servers()
  for done, server in servers {
    invariant every session in found.sessions { wanted.has_session(session) }
    invariant every refusal in found.refusals { wanted.has_try(refusal) }
    invariant found.sessions
      == servers[..done].flat_map(it => wanted.sessions_on(saved, it, lengths))
    invariant found.refusals
      == servers[..done].flat_map(it => wanted.refusals_in(saved.whole_log(it)))

    found.add_server(saved, server, wanted, lengths)
  }

  found.sessions.sort_by_int(session => session.start.micros())
  found.refusals.sort_by_int(refusal => refusal.first_try.micros())
  found
}

fn History.add_server(edit self, saved: Logs, server: Str, wanted: Selection, lengths: Lengths) {
  claim @sessions == old @sessions + wanted.sessions_on(saved, server, lengths)
  claim @refusals == old @refusals + wanted.refusals_in(saved.whole_log(server))

  var excerpt = Excerpt { server, wanted, lengths }
  saved.read_around(server, wanted.period, wanted.programs, edit excerpt)
  proof part_has_selection(server, excerpt.read(), saved.whole_log(server), lengths, wanted)
  proof part_has_its_programs(server, excerpt.read(), lengths, wanted)
  Excerpt { sessions: ran, refusals: refused, .. } = take excerpt
  @sessions.append(latest_last(ran))
  @refusals.append(latest_last(refused))
}

// What's kept of one server's log as it's read backward: just what's in the period, and of the
// department, with the latest first.
pub type Excerpt {
  server: Str,
  wanted: read Selection,
  lengths: read Lengths,
  rebuilder: Rebuilder = Rebuilder(),
  sessions: List<Session> = [],
  refusals: List<Attempt> = [],
}
  claim @sessions.reversed()
    == sessions.of_log(@server, @rebuilder.later, @lengths).filter(it => @wanted.keeps(it))
  claim @refusals.reversed()
    == @rebuilder.later.filter(it => @wanted.keeps_refusal(it)).flat_map(it => tries_of(it))

pub spec fn Excerpt.read(self) -> [Entry] { @rebuilder.later }

pub spec fn Excerpt.has_terms_of(self, other: Excerpt) -> Bool {
  @server == other.server
    and identical(@wanted, other.wanted)
    and identical(@lengths, other.lengths)
}

pub fn Excerpt.add_earlier(edit self, entry: Entry) {
  claim @read() == [entry] + (old self).read() and @has_terms_of(old self)

  spec later = @rebuilder.later
  if @rebuilder.add_earlier(@server, entry, @lengths) is some(session) and @wanted.keeps(session) {
    @sessions.push(session)
  }

  if @wanted.keeps_refusal(entry) and entry.event is :refusal(request) {
    @refusals.push(single_try(request, entry.at))
  }

  prove @rebuilder.later[1..] == later
  proof filter_join(
    sessions.begun_by(@server, entry, later, @lengths),
    sessions.of_log(@server, later, @lengths),
    it => @wanted.keeps(it),
  )
  proof filter_join([entry], later, it => @wanted.keeps_refusal(it))
}

// Unlike `reversed`, this copies nothing.
fn latest_last<T>(take items: List<T>) -> List<T> {
  items.reverse()
  items
}

fn single_try(request: SeatRequest, at: Moment) -> Attempt {
  SeatRequest { user, department, program, .. } = request
  Attempt { user, department, program, first_try: at, last_try: at, tries: 1 }
}

fn Selection.covers(self, department: Str) -> Bool {
  if @department is some(own) { department == own } else { true }
}

fn Selection.keeps(self, session: Session) -> Bool {
  overlaps(session, @period) and @covers(session.department)
}

fn Selection.keeps_refusal(self, entry: Entry) -> Bool {
  entry.event is :refusal(request) and @period.has(entry.at) and @covers(request.department)
}

fn overlaps(session: Session, period: Period) -> Bool {
  period.has(session.start) or session.start < period.from < session.end
}
