// Replays demand against a set of licenses. Someone who is turned away doesn't wait for a seat.
import ./attempts { Attempt, Attempts }
import ./demand { Ask, Demand }
import ./events { Name }
import ./seats { Seats }

// A license that covers several programs is a bundle.
pub data License { programs: List<Name>, seats: Size }

// `peaks` has the most seats that each license had in use.
pub data Outcome { turned_away: List<Attempt>, peaks: List<Size> }

data Pool { programs: List<Name>, seats: Seats, peak: Size = 0 }

pub fn run(wanted: Demand, licenses: [License]) -> Outcome {
  run_until_over(wanted, licenses, wanted.asks.size)
}

// Like `run`, but stops as soon as there are more than `max_refusals`.
pub fn run_until_over(wanted: Demand, licenses: [License], max_refusals: Size) -> Outcome {
  var pools =
    licenses.map(it => Pool { programs: it.programs, seats: Seats(it.seats, wanted.from) })
  var turned_away = Attempts(wanted.retry_interval)
  for ask in wanted.asks {
    if seat(edit pools, ask) { continue }
    turned_away.add(ask.attempt)
    if turned_away.list.size > max_refusals { break }
  }

  Outcome { turned_away: turned_away.list, peaks: pools.map(pool => pool.peak) }
}

// Uses a seat that the person already holds, if it covers the program, or else the first free one
// that does. Returns false if there's neither.
fn seat(edit pools: List<Pool>, ask: Ask) -> Bool {
  var chosen: Int? = none
  for index, edit pool in pools {
    if not pool.programs.has(ask.attempt.program) { continue }
    pool.seats.advance(ask.stay.start)
    if pool.seats.is_held_by(ask.stay.person) {
      chosen = index
      break
    }

    if chosen is none and pool.seats.in_use() < pool.seats.count { chosen = index }
  }

  edit pool = pools[chosen else return false]
  is_seated = pool.seats.admit(ask.stay)
  pool.peak = max(pool.peak, pool.seats.in_use())
  is_seated
}
