// Proves that a department's reports don't depend on what other departments' people did. Nothing
// calls this code.
part proofs/privacy

import error
import server/http { SignedIn }
import ./access
import ./assumptions { Assumptions }
import ./events { Entry, Name, Period }
import ./history { History }
import ./logs { Logs }
import ./medians
import ./reports
import ./selection { Selection }
import ./sessions { Lengths }
import ./state { State }

// Every report, with its query. Add a case for each new one.
pub type Query =
  | sessions(reports.ListQuery)
  | refusals(reports.ListQuery)
  | usage(reports.UsageQuery)
  | timeline(reports.TimelineQuery)

type Reply =
  | sessions(reports.SessionsReply)
  | refusals(reports.RefusalsReply)
  | usage(reports.UsageReply)
  | timeline(reports.TimelineReply)
  | failure(error.Error)

fn reply_to(state: State, caller: SignedIn<Text>, asked: Query) -> Reply {
  {
    match asked {
      :sessions(query) => Reply.sessions(reports.list_sessions(state, caller, query))
      :refusals(query) => Reply.refusals(reports.list_refusals(state, caller, query))
      :usage(query) => Reply.usage(reports.show_usage(state, caller, query))
      :timeline(query) => Reply.timeline(reports.show_timeline(state, caller, query))
    }
  } catch failure {
    Reply.failure(failure)
  }
}

// A department's part of a log is the restarts, its refusals, and each checkout and return that has
// the user, program and handle of one of its checkouts. A return doesn't name a department.
spec fn own_part(log: [Entry], department: Text) -> [Entry] {
  log.filter(entry => is_own(entry, log, department))
}

spec fn is_own(entry: Entry, log: [Entry], department: Text) -> Bool {
  match entry.event {
    :restart => true
    :refusal(request) => request.department == department
    :checkout(request) =>
      has_checkout(log, department, request.user, request.program, request.handle)
    :checkin(seat) => has_checkout(log, department, seat.user, seat.program, seat.handle)
  }
}

spec fn has_checkout(
  log: [Entry],
  department: Text,
  user: Name,
  program: Name,
  handle: Name?,
) -> Bool {
  any entry in log {
    entry.event is :checkout(own)
      and own.department == department
      and own.user == user
      and own.program == program
      and own.handle == handle
  }
}

// Two states have the same settings and license servers, and their logs differ only outside a
// department's part. Then each report gives that department the same reply, or the same failure.
pub proof fn other_departments_change_no_report(
  a: State,
  b: State,
  caller: SignedIn<Text>,
  department: Text,
  asked: Query,
) {
  require access.department_of(a, caller) == department,
    access.department_of(b, caller) == department
  require a.assumptions == b.assumptions, agree_for(a.logs, b.logs, department)
  claim if reply_to(a, caller, asked) returns first and reply_to(b, caller, asked) returns second {
    identical(first, second)
  }

  (from, to, programs) = match asked {
    :sessions(query) | :refusals(query) => (query.from, query.to, query.program)
    :usage(query) => (query.from, query.to, query.program)
    :timeline(query) => (query.from, query.to, query.program)
  }

  if from < to {
    period = Period { from, to }
    if access.visible_history(a, caller, period, programs) returns of_a
        and access.visible_history(b, caller, period, programs) returns of_b {
      histories_agree(
        a.logs,
        b.logs,
        Selection { period, programs, department },
        department,
        of_a,
        of_b,
      )
    }
  }
}

spec fn agree_for(a: Logs, b: Logs, department: Text) -> Bool {
  a.servers() == b.servers() and every server in a.servers() {
    own_part(a.whole_log(server), department) == own_part(b.whole_log(server), department)
  }
}
