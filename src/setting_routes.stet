// IT sets how the logs are read. A change applies to all of them, including those already posted.
import json { Json }
import server/http { Request, Response, SignedIn, Staff }
import server/verbs { Verbs }
import ./history { Assumptions }
import ./state { database }

pub fn add_routes(edit router: http.Router<Text>) {
  router.read("GET /settings", show)
  router.write("PUT /settings", change)
}

type UpToAYear = Int where 0 <= it <= 366 * 24 * 3600

data Settings is Json { retry_interval_seconds: UpToAYear, unreturned_session_seconds: UpToAYear }

fn show(_: SignedIn<Text>) -> Settings {
  saved = database.state().assumptions
  Settings {
    retry_interval_seconds: saved.retry_interval.seconds(),
    unreturned_session_seconds: saved.unreturned_length.seconds(),
  }
}

fn change(caller: Staff<Text>, request: Request, wanted: Settings) -> Response {
  database.write(request, caller, (state, _) => {
    state.assumptions = Assumptions {
      retry_interval: Duration.from_seconds(wanted.retry_interval_seconds),
      unreturned_length: Duration.from_seconds(wanted.unreturned_session_seconds),
    }

    http.json_of(200, wanted)
  })
}
