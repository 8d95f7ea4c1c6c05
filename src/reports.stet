// Reports of what happened. A department gets its own part of each.
import error
import json { Json }
import server/http { SignedIn }
import ./access
import ./attempts { Attempt }
import ./events { Name, Period }
import ./sessions { Session }
import ./state { State }
import ./usage { Peak, ProgramUsage }

pub type PageSize = Int where 1 <= it <= 100_000

pub data ListQuery is http.Query {
  from: Moment,
  to: Moment,
  program: List<Name> = [],
  offset: Size = 0,
  limit: PageSize = 1_000,
}

fn ListQuery.page<T: Copy>(self, items: [T]) -> List<T> {
  copy items[min(@offset, items.size)..].first_items(@limit)
}

spec fn ListQuery.is_page_of<T: Exact>(self, all: [T], page: [T]) -> Bool {
  identical(page, all[min(@offset, all.size)..min(@offset + @limit, all.size)])
}

pub data SessionsReply is Json { total: Int, sessions: List<Session> }

pub fn list_sessions(state: State, caller: SignedIn<Text>, query: ListQuery) -> SessionsReply {
  claim succeeds == (query.from < query.to and access.may_read(state, caller))
  claim if succeeds {
    all = access.visible_history(
      state,
      caller,
      Period(query.from, query.to),
      query.program,
    ).sessions
    result.total == all.size and query.is_page_of(all, result.sessions)
  }

  period = Period(query.from, query.to)
  found = access.visible_history(state, caller, period, query.program)
  SessionsReply { total: found.sessions.size, sessions: query.page(found.sessions) }
}

pub data RefusalsReply is Json { total: Int, refusals: List<Attempt> }

pub fn list_refusals(state: State, caller: SignedIn<Text>, query: ListQuery) -> RefusalsReply {
  claim succeeds == (query.from < query.to and access.may_read(state, caller))
  claim if succeeds {
    all = access.visible_history(state, caller, Period(query.from, query.to), query.program)
      .attempts()
    result.total == all.size and query.is_page_of(all, result.refusals)
  }

  period = Period(query.from, query.to)
  folded = access.visible_history(state, caller, period, query.program).attempts()
  RefusalsReply { total: folded.size, refusals: query.page(folded) }
}

pub data UsageQuery is http.Query { from: Moment, to: Moment, program: List<Name> = [] }
pub data UsageReply is Json { programs: List<ProgramUsage> }

pub fn show_usage(state: State, caller: SignedIn<Text>, query: UsageQuery) -> UsageReply {
  period = Period(query.from, query.to)
  found = access.visible_history(state, caller, period, query.program)
  UsageReply { programs: usage.by_program(found, period) }
}

pub table Step | length: Duration {
  hour         | 1h
  day          | 24h
}

const max_steps = 100_000

pub data TimelineQuery is http.Query {
  from: Moment,
  to: Moment,
  program: List<Name> = [],
  step: Step = :day,
}

pub data TimelineReply is Json { peaks: List<Peak> }

pub fn show_timeline(state: State, caller: SignedIn<Text>, query: TimelineQuery) -> TimelineReply {
  period = Period(query.from, query.to)
  fits = period.to - period.from <= query.step.length * max_steps
  error.check(fits, "A timeline has at most {max_steps} steps.", code: "invalid")
  found = access.visible_history(state, caller, period, query.program)
  TimelineReply { peaks: usage.peaks(found.sessions, period, query.step.length) }
}
