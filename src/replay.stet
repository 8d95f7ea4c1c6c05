// Replays demand against a set of licenses. Someone who is turned away doesn't wait for a seat.
import ./attempts { Attempt, Attempts }
import ./coverage
import ./demand { Ask, Demand }
import ./holds { Holds }
import ./licenses { License }
import ./plain_replay { PlainPool }
import ./seats { Seats }

pub data Outcome { turned_away: List<Attempt>, pools: List<Pool> }

// A license in a replay. `peak` is the most seats that it has had in use.
pub data Pool { license: ProofOnly<License>, seats: Seats, peak: Size = 0 }

// No license ever had more people seated than it has seats.
spec fn stays_within(pools: [Pool], licenses: [License]) -> Bool {
  are_pools_of(pools, licenses) and every index, pool in pools {
    every at: Moment {
      seats.people_at(pool.seats.seated, at).size <= licenses[index].seats
    }
  }
}

pub spec fn are_pools_of(pools: [Pool], licenses: [License]) -> Bool {
  pools.size == licenses.size and every index, pool in pools {
    pool.license.programs == licenses[index].programs
      and pool.peak <= pool.seats.count
      and pool.seats.count == licenses[index].seats
  }
}

// The licenses seated just those that a plain replay does, and the rest are folded into attempts.
pub spec fn Outcome.is_replay_of(self, wanted: Demand, licenses: [License]) -> Bool {
  plain_pools(@pools) == plain_replay.pools_after(wanted.asks, licenses)
    and attempts.is_folded_from(
      @turned_away,
      plain_replay.unseated(wanted.asks, licenses),
      wanted.retry_interval,
    )
}

pub spec fn plain_pools(pools: [Pool]) -> [PlainPool] {
  pools.map(pool => PlainPool {
    license: License { programs: pool.license.programs, seats: pool.seats.count },
    seated: pool.seats.seated,
  })
}

// No license ever had more people seated than its `peak` says.
pub spec fn peaks_cover(pools: [Pool]) -> Bool {
  every pool in pools {
    every at: Moment { seats.people_at(pool.seats.seated, at).size <= pool.peak }
  }
}

pub fn run(wanted: Demand, licenses: [License]) -> Outcome {
  claim result.is_replay_of(wanted, licenses)

  // Rules 2 and 3 of NOTES.md, in words that don't depend on the plain replay being right.
  claim stays_within(result.pools, licenses)
  claim attempts.are_apart(result.turned_away, wanted.retry_interval)

  // A plain replay has no peaks.
  claim peaks_cover(result.pools)

  covering = coverage.of(wanted.asks, licenses)
  var pools = empty_pools(licenses, wanted.from), turned_away = Attempts(wanted.retry_interval)
  var holds: Holds? = none  // They'd save little in a single replay.
  for done, ask in wanted.asks {
    invariant are_pools_of(pools, licenses) and peaks_cover(pools)
    invariant plain_pools(pools) == plain_replay.pools_after(wanted.asks[..done], licenses)
    invariant turned_away.added == plain_replay.unseated(wanted.asks[..done], licenses)

    if not seat(edit pools, edit holds, ask, covering[done]) { turned_away.add(ask.attempt) }
  }

  Outcome { turned_away: turned_away.list, pools }
}

pub fn empty_pools(licenses: [License], from: Moment) -> List<Pool> {
  licenses.map(license => empty_pool(license, from))
}

// A plan makes thousands of these, so the programs' names aren't copied.
fn empty_pool(license: License, from: Moment) -> Pool {
  Pool { license: proof_only(license), seats: Seats(license.seats, from) }
}

spec fn are_pools_for(covering: [Size], pools: [Pool], ask: Ask) -> Bool {
  coverage.is_in_order(covering, pools.size) and every index, pool in pools {
    covering.has(index) == pool.license.programs.has(ask.attempt.program)
  }
}

// From now on, any holds that are kept say just who has a seat in each pool.
pub spec fn are_holds_of(kept: Holds?, pools: [PlainPool]) -> Bool {
  holds = kept else return true
  every index, pool in pools {
    every person: Int, at: Moment {
      if at >= holds.now {
        holds.has(person, index, at) == seats.people_at(pool.seated, at).has(person)
      }
    }
  }
}

// Returns false if there's no seat to be had.
pub fn seat(edit pools: List<Pool>, edit holds: Holds?, ask: Ask, covering: [Size]) -> Bool {
  proved require are_pools_for(covering, pools, ask) and are_holds_of(holds, plain_pools(pools))
  claim result == plain_pools(old pools).any(pool => pool.has_room_for(ask))
  claim plain_pools(pools) == plain_replay.with_ask(plain_pools(old pools), ask)

  // A plain replay has no peaks or holds.
  claim carry_on(pools, old pools) and are_holds_of(holds, plain_pools(pools))
  claim if peaks_cover(old pools) { peaks_cover(pools) }

  index = choose_pool(edit pools, holds, ask, covering) else return false
  is_seated = pools[index].seats.admit(ask.stay)
  pools[index].peak = max(pools[index].peak, pools[index].seats.in_use())
  if edit holds is some(kept) { kept.add(index, ask.stay) }
  is_seated
}

// Of the pools that cover the program, chooses one where the person already holds a seat, or else
// the first with a free one.
fn choose_pool(edit pools: List<Pool>, holds: Holds?, ask: Ask, covering: [Size]) -> Size? {
  proved require are_pools_for(covering, pools, ask) and are_holds_of(holds, plain_pools(pools))
  claim carry_on(pools, old pools)
  claim plain_pools(pools) == plain_pools(old pools)
  claim result == plain_replay.choice(plain_pools(old pools), ask)

  if held_pool(pools, holds, ask, covering) is some(index) { return index }

  start = ask.stay.start
  spec plain = plain_pools(pools)
  for done, index in covering {
    invariant plain_pools(pools) == plain and carry_on(pools, old pools)
    invariant every earlier in covering[..done] { not plain[earlier].has_room_for(ask) }

    edit pool = pools[index]
    if pool.seats.is_surely_full(start) { continue }
    pool.seats.advance(start)
    if pool.seats.in_use() < pool.seats.count { return index }
  }

  none
}

// Of the pools that cover the program, finds the first where the person already holds a seat.
fn held_pool(pools: [Pool], holds: Holds?, ask: Ask, covering: [Size]) -> Size? {
  proved require are_pools_for(covering, pools, ask) and are_holds_of(holds, plain_pools(pools))
  claim result == plain_pools(pools).find_where(pool => pool.already_seats(ask))

  if holds is some(kept) { return kept.first_among(covering, ask.stay) }
  for done, index in covering {
    invariant every earlier in covering[..done] {
      not plain_pools(pools)[earlier].already_seats(ask)
    }

    if pools[index].seats.is_held_by(ask.stay.person, ask.stay.start) { return index }
  }

  none
}

// They're the same licenses, and no peak has risen past its license's seats.
spec fn carry_on(pools: [Pool], earlier: [Pool]) -> Bool {
  pools.size == earlier.size and every index, pool in pools {
    pool.license.programs == earlier[index].license.programs
      and pool.seats.count == earlier[index].seats.count
      and pool.peak <= max(earlier[index].peak, pool.seats.count)
  }
}
