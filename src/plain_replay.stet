// What a replay means, for claims. This keeps every stay, and counts people afresh for each ask.
part proofs/plain_replay

import ./attempts { Attempt }
import ./demand { Ask }
import ./licenses { License }
import ./seats { Stay }

pub spec data PlainPool { license: License, seated: List<Stay> }

pub spec fn PlainPool.has_room_for(self, ask: Ask) -> Bool {
  @license.programs.has(ask.attempt.program) and seats.has_room(@seated, @license.seats, ask.stay)
}

pub spec fn PlainPool.already_seats(self, ask: Ask) -> Bool {
  @license.programs.has(ask.attempt.program)
    and seats.people_at(@seated, ask.stay.start).has(ask.stay.person)
}

// The license that seats the ask: one where the person has a seat, or else the first with room.
pub spec fn choice(pools: [PlainPool], ask: Ask) -> Int? {
  claim if result is some(index) { 0 <= index < pools.size and pools[index].has_room_for(ask) }
  claim if result is none {
    every pool in pools { not pool.has_room_for(ask) }
  }

  pools.find_where(pool => pool.already_seats(ask))
    else pools.find_where(pool => pool.has_room_for(ask))
}

pub spec fn with_ask(pools: [PlainPool], ask: Ask) -> [PlainPool] {
  index = choice(pools, ask) else return pools
  pools.with_item_at(index, PlainPool { ..pools[index], seated: pools[index].seated + [ask.stay] })
}

pub spec fn pools_after(asks: [Ask], licenses: [License]) -> [PlainPool] {
  claim result.size == licenses.size
    and every index, pool in result { pool.license == licenses[index] }

  last = asks.last() else return licenses.map(license => PlainPool { license, seated: [] })
  with_ask(pools_after(asks[..asks.size - 1], licenses), last)
}

// The tries of each ask that no license had room for when it was made.
pub spec fn unseated(asks: [Ask], licenses: [License]) -> [Attempt] {
  last = asks.last() else return []
  earlier = asks[..asks.size - 1]
  has_room = pools_after(earlier, licenses).any(pool => pool.has_room_for(last))
  unseated(earlier, licenses) + if has_room { [] } else { [last.attempt] }
}

// The first try of each attempt that's turned away.
pub spec fn refused(asks: [Ask], licenses: [License], retry_interval: Duration) -> [Attempt] {
  attempts.without_retries(unseated(asks, licenses), retry_interval)
}

pub spec fn refusal_count(asks: [Ask], licenses: [License], retry_interval: Duration) -> Int {
  refused(asks, licenses, retry_interval).size
}

// Under both lists of licenses, each ask gets a seat of the same license, or none.
pub spec fn go_alike(asks: [Ask], a: [License], b: [License]) -> Bool {
  a.size == b.size
    and (every at, pool in pools_after(asks, a) { pool.seated == pools_after(asks, b)[at].seated })
    and unseated(asks, a) == unseated(asks, b)
}
