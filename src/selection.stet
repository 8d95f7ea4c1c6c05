// The part of the history that a request asks for, and what that means for claims.
import ./attempts { Attempt }
import ./events { Entry, Event, Name, Period, SeatRequest }
import ./sessions { Session }

// With no `programs` or `department`, it has them all.
pub data Selection { period: Period, programs: List<Name>, department: Text? }

pub spec fn Selection.has_session(self, session: Session) -> Bool {
  @has_use(session.program, session.department)
    and session.start < @period.to
    and (session.start >= @period.from or session.end > @period.from)
}

pub spec fn Selection.has_refusal(self, entry: Entry) -> Bool {
  entry.event is :refusal(request)
    and @has_use(request.program, request.department)
    and @period.from <= entry.at < @period.to
}

pub spec fn Selection.has_try(self, refusal: Attempt) -> Bool {
  @has_use(refusal.program, refusal.department) and @period.from <= refusal.first_try < @period.to
}

spec fn Selection.has_use(self, program: Name, department: Name) -> Bool {
  (@programs.is_empty() or @programs.has(program))
    and (@department is none or @department == department)
}

// The event is about one of the programs, or is a restart.
pub spec fn Selection.concerns(self, event: Event) -> Bool {
  @programs.is_empty() or match event {
    :checkout(request) | :refusal(request) => @programs.has(request.program)
    :checkin(seat) => @programs.has(seat.program)
    :restart => true
  }
}

pub spec fn Selection.refusals_in(self, log: [Entry]) -> [Attempt] {
  claim every refusal in result { @has_try(refusal) }

  log.filter(entry => @has_refusal(entry)).flat_map(entry => tries_of(entry))
}

spec fn tries_of(entry: Entry) -> [Attempt] {
  :refusal(SeatRequest { user, department, program, .. }) = entry.event else return []
  [Attempt { user, department, program, first_try: entry.at, last_try: entry.at, tries: 1 }]
}
