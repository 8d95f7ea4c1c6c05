// License servers post their logs here.
import error
import format
import json { Json }
import server/http { Request, Response, SignedIn }
import server/verbs { Verbs }
import ./events { Entry, Event }
import ./logs { Logs }
import ./state { database }

pub fn add_routes(edit router: http.Router<Text>) {
  router.with(http.Options { max_body: 16 << 20, cpu: 2s }, group => {
    // allow(mass-assignment): every field of an event is the license server's to set.
    group.write("POST /events", post_events)
  })
}

data PostedEvent { at: Moment, line: Int, event: format.Flat<Event> }

// Other writers wait while a batch is saved.
type PostedEvents = List<PostedEvent> where it.size <= 10_000

data Batch is Json { events: PostedEvents }
data Receipt is Json { added: Int, duplicates: Int }

// Saves all of a batch or none of it.
fn post_events(caller: SignedIn<Text>, request: Request, batch: Batch) -> Response {
  database.write(request, caller, (state, tx) => {
    server = state.server_with_key(tx.user_id) else fail error.forbidden(code: "not_a_server")
    http.json_of(200, add_all(edit state.logs, server, batch))
  })
}

// If this fails, the change that it's in is discarded.
fn add_all(edit saved: Logs, server: Str, batch: Batch) -> Receipt {
  claim if succeeds {
    result.added + result.duplicates == batch.events.size and every posted in batch.events {
      saved.has(server, Entry { at: posted.at, line: posted.line, event: posted.event.value })
    }
  }

  // Nothing is saved but what was posted.
  claim every entry: Entry {
    if saved.has(server, entry) and not (old saved).has(server, entry) {
      batch.events.any(
        it => it.at == entry.at and it.line == entry.line and it.event.value == entry.event
      )
    }
  }

  var receipt = Receipt { added: 0, duplicates: 0 }
  for index, posted in batch.events {
    entry = Entry { at: posted.at, line: posted.line, event: posted.event.value }
    match saved.add(server, entry) {
      :added => receipt.added += 1
      :duplicate => receipt.duplicates += 1
      :conflict => fail error.conflict(
        "events[{index}] has the time and line of a different event.",
        code: "conflicting_event",
      )
    }
  }

  receipt
}
