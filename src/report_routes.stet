// Reports of what happened. A department gets its own part of each.
import error
import json { Json }
import server/http { Request, SignedIn }
import server/verbs { Verbs }
import ./access
import ./attempts { Attempt }
import ./events { Name, Period }
import ./sessions { Session }
import ./state { database }
import ./usage { Peak, ProgramUsage }

pub fn add_routes(edit router: http.Router<Text>) {
  router.read("GET /sessions", list_sessions)
  router.read("GET /refusals", list_refusals)
  router.read("GET /usage", show_usage)
  router.read("GET /timeline", show_timeline)
}

type PageSize = Int where 1 <= it <= 100_000

data ListQuery is http.Query {
  from: Moment,
  to: Moment,
  program: List<Name> = [],
  offset: Size = 0,
  limit: PageSize = 1_000,
}

fn ListQuery.page<T: Copy>(self, items: [T]) -> List<T> {
  copy items[min(@offset, items.size)..].first_items(@limit)
}

data SessionsReply is Json { total: Int, sessions: List<Session> }

fn list_sessions(caller: SignedIn<Text>, request: Request, query: ListQuery) -> SessionsReply {
  period = Period(query.from, query.to)
  database.read(request, state => {
    found = access.visible_history(state, caller, period, query.program)
    SessionsReply { total: found.sessions.size, sessions: query.page(found.sessions) }
  })
}

data RefusalsReply is Json { total: Int, refusals: List<Attempt> }

fn list_refusals(caller: SignedIn<Text>, request: Request, query: ListQuery) -> RefusalsReply {
  period = Period(query.from, query.to)
  database.read(request, state => {
    folded = access.visible_history(state, caller, period, query.program).attempts()
    RefusalsReply { total: folded.size, refusals: query.page(folded) }
  })
}

data UsageQuery is http.Query { from: Moment, to: Moment, program: List<Name> = [] }
data UsageReply is Json { programs: List<ProgramUsage> }

fn show_usage(caller: SignedIn<Text>, request: Request, query: UsageQuery) -> UsageReply {
  period = Period(query.from, query.to)
  database.read(request, state => {
    found = access.visible_history(state, caller, period, query.program)
    UsageReply { programs: usage.by_program(found, period) }
  })
}

table Step | length: Duration {
  hour     | 1h
  day      | 24h
}

const max_steps = 100_000

data TimelineQuery is http.Query {
  from: Moment,
  to: Moment,
  program: List<Name> = [],
  step: Step = :day,
}

data TimelineReply is Json { peaks: List<Peak> }

fn show_timeline(caller: SignedIn<Text>, request: Request, query: TimelineQuery) -> TimelineReply {
  period = Period(query.from, query.to)
  fits = period.to - period.from <= query.step.length * max_steps
  error.check(fits, "A timeline has at most {max_steps} steps.", code: "invalid")
  database.read(request, state => {
    found = access.visible_history(state, caller, period, query.program)
    TimelineReply { peaks: usage.peaks(found.sessions, period, query.step.length) }
  })
}
