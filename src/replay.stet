// Replays demand against a set of licenses. Someone who is turned away doesn't wait for a seat.
import ./attempts { Attempt, Attempts }
import ./demand { Ask, Demand }
import ./events { Name }
import ./seats { Seats }

// A license that covers several programs is a bundle.
pub data License { programs: List<Name>, seats: Size }

pub data Outcome { turned_away: List<Attempt>, pools: List<Pool> }

// A license in a replay. `peak` is the most seats that it has had in use.
pub data Pool { programs: List<Name>, seats: Seats, peak: Size = 0 }

// No license ever had more people seated than it has seats.
spec fn stays_within(pools: [Pool], licenses: [License]) -> Bool {
  are_pools_of(pools, licenses) and every index, pool in pools {
    every at: Moment {
      seats.people_at(pool.seats.seated, at).size <= licenses[index].seats
    }
  }
}

spec fn are_pools_of(pools: [Pool], licenses: [License]) -> Bool {
  pools.size == licenses.size and every index, pool in pools {
    pool.programs == licenses[index].programs
      and pool.peak <= pool.seats.count
      and pool.seats.count == licenses[index].seats
  }
}

spec fn was_seated(pools: [Pool], ask: Ask) -> Bool {
  any pool in pools {
    pool.programs.has(ask.attempt.program) and pool.seats.seated.has(ask.stay)
  }
}

spec fn accounts_for(asks: [Ask], pools: [Pool], turned_away: [Attempt]) -> Bool {
  every ask in asks {
    was_seated(pools, ask) or attempts.reports(turned_away, ask.attempt)
  }
}

pub fn run(wanted: Demand, licenses: [License]) -> Outcome {
  claim stays_within(result.pools, licenses)
  claim accounts_for(wanted.asks, result.pools, result.turned_away)

  run_until_over(wanted, licenses, wanted.asks.size)
}

// Like `run`, but stops as soon as there are more than `max_refusals`.
pub fn run_until_over(wanted: Demand, licenses: [License], max_refusals: Size) -> Outcome {
  claim stays_within(result.pools, licenses)
  claim result.turned_away.size <= wanted.asks.size
  claim if result.turned_away.size <= max_refusals {
    accounts_for(wanted.asks, result.pools, result.turned_away)
  }

  var pools =
    licenses.map(it => Pool { programs: it.programs, seats: Seats(it.seats, wanted.from) })
  var turned_away = Attempts(wanted.retry_interval)
  for done, ask in wanted.asks {
    invariant accounts_for(wanted.asks[..done], pools, turned_away.list)

    if seat(edit pools, ask) { continue }
    turned_away.add(ask.attempt)
    if turned_away.list.size > max_refusals { break }
  }

  Outcome { turned_away: turned_away.list, pools }
}

// Returns false if there's no seat to be had.
fn seat(edit pools: List<Pool>, ask: Ask) -> Bool {
  claim carry_on(pools, old pools)
  claim if result { was_seated(pools, ask) }

  index = choose_pool(edit pools, ask) else return false
  is_seated = pools[index].seats.admit(ask.stay)
  pools[index].peak = max(pools[index].peak, pools[index].seats.in_use())
  is_seated
}

// Of the pools that cover the program, chooses one where the person already holds a seat, or else
// the first with a free one.
fn choose_pool(edit pools: List<Pool>, ask: Ask) -> Size? {
  claim carry_on(pools, old pools)
  claim if result is some(index) {
    index < pools.size and pools[index].programs.has(ask.attempt.program)
  }

  var first_free: Size? = none
  for index, edit pool in pools {
    if not pool.programs.has(ask.attempt.program) { continue }
    pool.seats.advance(ask.stay.start)
    if pool.seats.is_held_by(ask.stay.person) { return index }
    if first_free is none and pool.seats.in_use() < pool.seats.count { first_free = index }
  }

  first_free
}

// They're the same licenses at a later time.
spec fn carry_on(pools: [Pool], earlier: [Pool]) -> Bool {
  pools.size == earlier.size and every index, pool in pools {
    pool.programs == earlier[index].programs
      and pool.seats.count == earlier[index].seats.count
      and pool.peak <= max(earlier[index].peak, pool.seats.count)
      and every stay in earlier[index].seats.seated { pool.seats.seated.has(stay) }
  }
}
