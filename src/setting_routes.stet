// IT sets how the logs are read. A change applies to all of them, including those already posted.
import json { Json }
import server/http { Request, Response, SignedIn, Staff }
import server/verbs { Verbs }
import ./assumptions { Assumptions, UnreturnedRule }
import ./state { database }

pub fn add_routes(edit router: http.Router<Text>) {
  router.read("GET /settings", show)
  router.write("PUT /settings", change)
}

type UpToAYear = Int where 0 <= it <= 366 * 24 * 3600

// A reply always has the rule, but a request may leave it out, to keep it as it is.
data Settings {
  retry_interval_seconds: UpToAYear,
  unreturned_session_seconds: UpToAYear,
  unreturned_session_rule: UnreturnedRule?,
}

Settings is Json { null_is_none = false }

fn Settings.of(saved: Assumptions) -> Settings {
  Settings {
    retry_interval_seconds: saved.retry_interval.seconds(),
    unreturned_session_seconds: saved.unreturned_length.seconds(),
    unreturned_session_rule: saved.unreturned_rule,
  }
}

fn show(_: SignedIn<Text>) -> Settings { Settings.of(database.state().assumptions) }

fn change(caller: Staff<Text>, request: Request, wanted: Settings) -> Response {
  database.write(request, caller, (state, _) => {
    state.assumptions = Assumptions {
      retry_interval: Duration.from_seconds(wanted.retry_interval_seconds),
      unreturned_length: Duration.from_seconds(wanted.unreturned_session_seconds),
      unreturned_rule: wanted.unreturned_session_rule else state.assumptions.unreturned_rule,
    }

    http.json_of(200, Settings.of(state.assumptions))
  })
}
