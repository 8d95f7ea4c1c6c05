// A report, a replay, a sizing or a plan holds a copy of its period's logs, which may be millions
// of events. So only a few run at once, and the rest wait their turn.
import error
import server/http { Request, Response }
import server/slots
import ./state { State, database }

const time_limit = 5m

// This limits each stretch that can't be paused, such as reading a body or freeing the copy. A
// whole request is stopped at 40 times as much, which mustn't come before its time limit.
const cpu = 8s
expect cpu * 40 > time_limit

pub const options = http.Options { time_limit, memory: 4 << 30, cpu }

// Sizings and plans can take minutes, so they share a queue, and the others don't wait behind them.
pub type Queue = reports | sizings

const most_at_once = 4

// `respond` has to write the JSON too, since outside this, a long reply would pass the CPU limit.
pub fn run(
  request: Request,
  queue: Queue,
  respond: pure fn(State) -> Response fails error.Error,
) -> Response {
  // One caller can't take every slot.
  slots.run_when_free(
    queue.name,
    () => most_at_once,
    time_limit,
    max_per_tenant: most_at_once - 1,
    () => database.read(request, respond),
  ) else fail error.new(503, code: "busy")
}
