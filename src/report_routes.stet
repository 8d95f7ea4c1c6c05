// Each handler only passes its inputs to reports.stet, which the proof in privacy.stet covers, so
// put any new logic there.
import server/http { Request, Response, SignedIn }
import server/verbs { Verbs }
import ./long_reads
import ./reports { ListQuery, TimelineQuery, UsageQuery }

pub fn add_routes(edit router: http.Router<Text>) {
  router.read("GET /sessions", list_sessions)
  router.read("GET /refusals", list_refusals)
  router.read("GET /usage", show_usage)
  router.read("GET /timeline", show_timeline)
}

fn list_sessions(caller: SignedIn<Text>, request: Request, query: ListQuery) -> Response {
  long_reads.run(
    request,
    :reports,
    state => http.json_of(200, reports.list_sessions(state, caller, query)),
  )
}

fn list_refusals(caller: SignedIn<Text>, request: Request, query: ListQuery) -> Response {
  long_reads.run(
    request,
    :reports,
    state => http.json_of(200, reports.list_refusals(state, caller, query)),
  )
}

fn show_usage(caller: SignedIn<Text>, request: Request, query: UsageQuery) -> Response {
  long_reads.run(
    request,
    :reports,
    state => http.json_of(200, reports.show_usage(state, caller, query)),
  )
}

fn show_timeline(caller: SignedIn<Text>, request: Request, query: TimelineQuery) -> Response {
  long_reads.run(
    request,
    :reports,
    state => http.json_of(200, reports.show_timeline(state, caller, query)),
  )
}
