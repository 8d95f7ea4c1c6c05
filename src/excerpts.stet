// Picks a selection out of one server's log, as that's read backward.
import ./attempts { Attempt }
import ./events { Entry, Event, Name, Period, SeatRequest }
import ./selection { Selection }
import ./sessions { Lengths, Rebuilder, Session }

// It selects in two stages. `wants` passes over other programs' events before they're copied.
// `add_earlier` rebuilds every session of the rest, since a return has no department and may be
// outside the period, and only then goes by period and department.
pub type Excerpt {
  server: Str,
  wanted: read Selection,
  lengths: read Lengths,
  programs: Set<Name>,  // A replay may name 200,000.
  rebuilder: Rebuilder = Rebuilder(),
  sessions: List<Session> = [],  // The latest is first, here and in `refusals`.
  refusals: List<Attempt> = [],
}
  claim @programs.is_empty() == @wanted.programs.is_empty()
  claim every name: Name { @programs.has(name) == @wanted.programs.has(name) }
  claim @sessions.reversed()
    == sessions.of_log(@server, @rebuilder.later, @lengths).filter(it => @wanted.has_session(it))
  claim @refusals.reversed() == @wanted.refusals_in(@rebuilder.later)

pub fn Excerpt.new(server: Str, wanted: Selection, lengths: Lengths) -> Excerpt {
  claim result.read().is_empty() and result.is_for(server, wanted, lengths)

  Excerpt { server, wanted, lengths, programs: Set.of(wanted.programs) }
}

// The entries that it has been given, in the order of the log.
pub spec fn Excerpt.read(self) -> [Entry] { @rebuilder.later }

pub spec fn Excerpt.is_for(self, server: Text, wanted: Selection, lengths: Lengths) -> Bool {
  @server == server and identical(@wanted, wanted) and identical(@lengths, lengths)
}

pub fn Excerpt.wants(self, event: Event) -> Bool {
  claim result == @wanted.concerns(event)

  @programs.is_empty() or match event {
    :checkout(request) | :refusal(request) => @programs.has(request.program)
    :checkin(seat) => @programs.has(seat.program)
    :restart => true
  }
}

// Takes the entry before those that it has read.
pub fn Excerpt.add_earlier(edit self, entry: Entry) {
  proved require @wanted.concerns(entry.event)
  claim @read() == [entry] + (old self).read()
  claim @is_for(old @server, old @wanted, old @lengths)

  spec later = @rebuilder.later
  if @rebuilder.add_earlier(@server, entry, @lengths) is some(session)
      and overlaps(session, @wanted.period)
      and has_department(@wanted, session.department) {
    @sessions.push(session)
  }

  if entry.event is :refusal(request)
      and @wanted.period.has(entry.at)
      and has_department(@wanted, request.department) {
    @refusals.push(single_try(request, entry.at))
  }

  prove @rebuilder.later[1..] == later
  proof filter_join(
    sessions.begun_by(@server, entry, later, @lengths),
    sessions.of_log(@server, later, @lengths),
    it => @wanted.has_session(it),
  )
  proof filter_join([entry], later, it => @wanted.has_refusal(it))
}

// Returns the selected sessions and refusals in the order of the log, without copying them.
pub fn Excerpt.into_lists(take self) -> (List<Session>, List<Attempt>) {
  claim result.0
    == sessions.of_log(@server, @read(), @lengths).filter(it => @wanted.has_session(it))
  claim result.1 == @wanted.refusals_in(@read())

  Excerpt { sessions: ran, refusals: refused, .. } = take self
  (latest_last(ran), latest_last(refused))
}

fn latest_last<T>(take items: List<T>) -> List<T> {
  items.reverse()
  items
}

fn single_try(request: SeatRequest, at: Moment) -> Attempt {
  SeatRequest { user, department, program, .. } = request
  Attempt { user, department, program, first_try: at, last_try: at, tries: 1 }
}

fn has_department(wanted: Selection, department: Str) -> Bool {
  if wanted.department is some(own) { department == own } else { true }
}

fn overlaps(session: Session, period: Period) -> Bool {
  period.has(session.start) or session.start < period.from < session.end
}
