// Each handler only passes its inputs to reports.stet, which the proof in privacy.stet covers, so
// put any new logic there.
import error
import format
import url
import server/http { Later, Request, Response, SignedIn }
import server/verbs { Verbs }
import ./long_reads
import ./reports { ListQuery, TimelineQuery, UsageQuery }

pub fn add_routes(edit router: http.Router<Text>) {
  router.read("GET /sessions", list_sessions)
  router.read("GET /refusals", list_refusals)
  router.read("GET /usage", show_usage)
  router.read("GET /timeline", show_timeline)
}

const parameters_of<T: http.Query>: List<Str> = format.names_of<T, http.InQuery>()

// The library skips a parameter that it doesn't know, so a misspelled filter would go unnoticed.
fn read_strictly<T: http.Query + http.Input>(request: Request, given: Later<T>) -> T {
  (_, query) = request.target().cut('?')
  for parameter in url.parse_query(query else "") {
    if not parameters_of<T>.has(parameter.name) {
      unknown = error.bad_request("isn't a known parameter", code: "unknown_name")
      fail error.with_field(unknown, parameter.name)
    }
  }

  given.read()
}

fn list_sessions(caller: SignedIn<Text>, request: Request, given: Later<ListQuery>) -> Response {
  query = read_strictly(request, given)
  long_reads.run(
    request,
    :reports,
    state => http.json_of(200, reports.list_sessions(state, caller, query)),
  )
}

fn list_refusals(caller: SignedIn<Text>, request: Request, given: Later<ListQuery>) -> Response {
  query = read_strictly(request, given)
  long_reads.run(
    request,
    :reports,
    state => http.json_of(200, reports.list_refusals(state, caller, query)),
  )
}

fn show_usage(caller: SignedIn<Text>, request: Request, given: Later<UsageQuery>) -> Response {
  query = read_strictly(request, given)
  long_reads.run(
    request,
    :reports,
    state => http.json_of(200, reports.show_usage(state, caller, query)),
  )
}

fn show_timeline(
  caller: SignedIn<Text>,
  request: Request,
  given: Later<TimelineQuery>,
) -> Response {
  query = read_strictly(request, given)
  long_reads.run(
    request,
    :reports,
    state => http.json_of(200, reports.show_timeline(state, caller, query)),
  )
}
