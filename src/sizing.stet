// Finds the smallest count of one license that meets a refusal limit.
part proofs/sizing

import ./demand { Ask, Demand }
import ./plain_replay { pools_after, refusal_count, unseated }
import ./replay { License }
import ./seats { people_at }
import ./trials

pub type Hundredths = Decimal(2)
pub type Percent = Hundredths where 0 <= it <= 100

pub type Limit = refusals(Size) | percent(Percent)

// The most refusals that meet the limit.
pub fn Limit.allowed(self, attempt_count: Size) -> Size {
  claim if self is :refusals(count) { result == count }
  claim if self is :percent(share) {
    result * 10_000 <= attempt_count * share.units < (result + 1) * 10_000
  }

  match self {
    :refusals(count) => count
    :percent(share) => Int(i128(attempt_count) * share.units / 10_000)
  }
}

pub spec fn resized(licenses: [License], index: Size, seats: Size) -> [License] {
  license = licenses.get(index) else return licenses
  licenses.with_item_at(index, License { ..license, seats })
}

// The refusals in a full replay, if `licenses[index]` has that many seats.
pub spec fn refusals_with(wanted: Demand, licenses: [License], index: Size, seats: Size) -> Int {
  refusal_count(wanted.asks, resized(licenses, index, seats), wanted.retry_interval)
}

pub fn with_seats(licenses: [License], index: Size, seats: Size) -> List<License> {
  require index < licenses.size
  claim result.size == licenses.size
  claim every at, license in result {
    license == if at == index { License { ..licenses[at], seats } } else { licenses[at] }
  }

  claim result == resized(licenses, index, seats)

  var changed = copy licenses
  changed[index].seats = seats
  changed
}

// Returns the fewest seats for `licenses[index]`, or none if no count is enough, as when another
// program's license is too small.
//
// This tries each count in turn, and mustn't bisect, since one more seat can mean more refusals.
// It can leave a bundle's seat free for a long session that then keeps many others out.
pub fn fewest_seats(wanted: Demand, licenses: [License], index: Size, max_refusals: Size) -> Size? {
  require index < licenses.size

  // Full replays of the smaller counts fail the limit, and if no count is found, they all do.
  claim every count: Size {
    if count <= (result else count) {
      (refusals_with(wanted, licenses, index, count) <= max_refusals) == (result == count)
    }
  }

  lookups = trials.Lookups(wanted.asks, licenses)
  var count: Size = 0
  loop {
    // Every smaller count has failed.
    invariant every fewer in 0..count {
      refusals_with(wanted, licenses, index, fewer) > max_refusals
    }

    trial = trials.run(wanted, lookups, with_seats(licenses, index, count), max_refusals)

    // A trial that stops early is over the limit, and so is the full replay.
    proof refusals_only_grow(
      wanted.asks,
      trial.replayed,
      resized(licenses, index, count),
      wanted.retry_interval,
    )
    if trial.refusals <= max_refusals { return count }

    // The license was never full, so more seats would change nothing.
    if trial.pools[index].peak < count {
      prove every more: Size {
        if more >= count { refusals_with(wanted, licenses, index, more) > max_refusals }
      } by {
        spare_seats_change_nothing(wanted.asks[..trial.replayed], licenses, index, count, more)
        refusals_only_grow(
          wanted.asks,
          trial.replayed,
          resized(licenses, index, more),
          wanted.retry_interval,
        )
      }

      return none
    }

    count += 1
  }
}
