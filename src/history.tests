import tasks
import ./assumptions { UnreturnedRule }
import ./events { Event, SeatRequest, SeatReturn }
import ./samples { Department, Minute, Program, User, minute }

type Server = north | south

// Each visit has its own handle, so its return can't close another.
data LoggedVisit {
  server: Server,
  start: Minute,
  returned_after: Minute?,
  user: User,
  program: Program,
  department: Department,
}

data Restart { server: Server, at: Minute }

fn logs_of(visits: [LoggedVisit], restarts: [Restart]) -> Logs {
  var saved = Logs()
  for number, visit in visits {
    (user, program, handle) = (visit.user.name, visit.program.name, "{number}")
    request = SeatRequest { user, department: visit.department.name, program, handle }
    checkout = Entry { at: minute(visit.start), line: 2 * number, event: :checkout(request) }
    _ = saved.add(visit.server.name, checkout)
    if visit.returned_after is some(length) {
      event = Event.checkin(SeatReturn { user, program, handle })
      at = minute(visit.start + length)
      _ = saved.add(visit.server.name, Entry { at, line: 2 * number + 1, event })
    }
  }

  // A restart comes after the other events of its minute.
  for restart in restarts {
    last = Entry { at: minute(restart.at), line: 2 * visits.size, event: :restart }
    _ = saved.add(restart.server.name, last)
  }

  saved
}

// The visit's session, if one with no return is given this length.
fn LoggedVisit.session(self, restarts: [Restart], length: Duration) -> Session {
  restart = restarts.filter(it => it.server == @server and it.at >= @start).map(it => it.at).min()
  returned = @returned_after.map(after => @start + after)
  is_estimated = returned is none or restart is some(at) and returned is some(end) and at < end
  end = if not is_estimated and returned is some(at) { minute(at) } else { minute(@start) + length }
  Session {
    server: @server.name,
    user: @user.name,
    department: @department.name,
    program: @program.name,
    start: minute(@start),
    end: if restart is some(at) { min(end, minute(at)) } else { end },
    is_estimated,
  }
}

type Span = Int where 1 <= it <= 40

data Asked { from: Minute, span: Span, program: Program?, department: Department? }

fn Asked.selection(self) -> Selection {
  Selection {
    period: Period { from: minute(@from), to: minute(@from + @span) },
    programs: if @program is some(program) { [program.name] } else { [] },
    department: if @department is some(department) { department.name } else { none },
  }
}

fn Asked.shows(self, session: Session) -> Bool {
  (from, to) = (minute(@from), minute(@from + @span))
  (@program?.name else session.program) == session.program
    and (@department?.name else session.department) == session.department
    and (from <= session.start < to or session.start < from < session.end)
}

test "a history agrees with a plain model of either rule" (
  visits: List<LoggedVisit>,
  restarts: List<Restart>,
  asked: Asked,
  rule: UnreturnedRule,
) {
  few_restarts = restarts.first_items(2)  // With more, hardly any session would be returned.
  returned = visits
    .map(visit => visit.session(few_restarts, 0m))
    .filter(it => not it.is_estimated and it.end - it.start >= 10s and asked.shows(it))
  expected = visits.sorted_by(it => (it.start, it.server.name)).map(visit => {
    own = returned.filter(it => it.program == visit.program.name).map(it => it.end - it.start)
    var middle = own.sorted()
    while middle.size > 2 { middle = copy middle[1..middle.size - 1] }
    visit.session(few_restarts, if rule is :median { middle.max() else 15m } else { 15m })
  })

  assumed = Assumptions { unreturned_length: 15m, unreturned_rule: rule }
  found = gather(logs_of(visits, few_restarts), assumed, asked.selection())
  expect found.sessions == expected.filter(it => asked.shows(it))
}

// A visit or a refusal every minute, with no restart. A copy of it would take many megabytes.
fn long_log(has_handles: Bool, loses_returns: Bool) -> Logs {
  var saved = Logs()
  for number in 0..30_000 {
    (user, program, line) = ("user{number % 100}", "matlab", 2 * number)
    handle: Name? = if has_handles { "{number}" } else { none }
    request = SeatRequest { user, department: "physics", program, handle }
    if number % 3 == 0 {
      _ = saved.add("north", Entry { at: minute(number), line, event: :refusal(request) })
      continue
    }

    _ = saved.add("north", Entry { at: minute(number), line, event: :checkout(request) })
    if loses_returns and number % 3 == 1 { continue }
    event = Event.checkin(SeatReturn { user, program, handle })
    _ = saved.add("north", Entry { at: minute(number + 60), line: line + 1, event })
  }

  saved
}

test "an hour's history takes little memory, however long the log around it" {
  set_time_limit(2m)
  saved = long_log(has_handles: each(true, false), loses_returns: each(true, false))
  for from in [-1_000, 0, 15_000, 29_990, 40_000] {
    for rule in UnreturnedRule.all {
      department: Text? = if from == 15_000 { "biology" } else { none }
      period = Period { from: minute(from), to: minute(from + 60) }
      found = tasks.isolated(limits: tasks.Limits { memory: 512 << 10 }, () => {
        gather(
          saved,
          Assumptions { unreturned_rule: rule },
          Selection { period, programs: [], department },
        )
      })

      expect found.sessions.is_empty() == (from is not 0 | 29_990)
    }
  }
}
