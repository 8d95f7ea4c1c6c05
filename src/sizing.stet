// Finds the smallest count of one license that meets a buyer's limits.
part proofs/sizing

import ./demand { Ask, Demand }
import ./licenses { License, resized, with_seats }
import ./limits { Limits }
import ./lookups { Lookups }
import ./plain_replay { go_alike, pools_after, refusals_only_grow, refused, unseated }
import ./seats { people_at }
import ./trials

// Whether a full replay meets the limits, if `licenses[index]` has that many seats. A sizing has no
// prices.
pub spec fn is_enough(
  wanted: Demand,
  licenses: [License],
  index: Size,
  seats: Size,
  limits: Limits,
) -> Bool {
  turned_away = refused(wanted.asks, resized(licenses, index, seats), wanted.retry_interval)
  limits.are_met(wanted, licenses.get(index)?.programs else [], 0, turned_away)
}

// Returns the fewest seats for `licenses[index]`, or none if no count is enough, as when another
// program's license is too small.
//
// This tries each count in turn, and mustn't bisect, since one more seat can mean more refusals.
// It can leave a bundle's seat free for a long session that then keeps many others out.
pub fn fewest_seats(wanted: Demand, licenses: [License], index: Size, limits: Limits) -> Size? {
  require index < licenses.size

  // Full replays of the smaller counts fail the limit, and if no count is found, they all do.
  claim every count: Size {
    if count <= (result else count) {
      is_enough(wanted, licenses, index, count, limits) == (result == count)
    }
  }

  lookups = Lookups(wanted, licenses, limits, licenses[index].programs)
  most_refusals = limits.goal.most_refusals(wanted)
  var count: Size = 0

  // Until the license is first full, more seats would change nothing. So all the larger counts
  // share that part of the replay, and it's only run once.
  var opening = trials.Trial(wanted, lookups, with_seats(licenses, index, 0), most_refusals)
  loop {
    // Every smaller count has failed.
    invariant every fewer in 0..count { not is_enough(wanted, licenses, index, fewer, limits) }
    invariant opening.licenses == resized(licenses, index, count)
    invariant opening.is_true_to(wanted, lookups)
    invariant more_change_nothing(wanted.asks[..opening.replayed], licenses, index, count)

    while not opening.is_over(wanted) and opening.pools[index].peak < count {
      proof spare_seats_change_nothing(wanted.asks, opening.replayed, licenses, index, count)
      opening.step(wanted, lookups)
    }

    if not opening.is_permitted {
      proof more_seats_fail_too(wanted, opening.replayed, licenses, index, count, limits)
      return none
    }

    var trial = copy opening
    trial.finish(wanted, lookups)
    if trial.is_permitted { return count }

    count += 1
    proof next_count_goes_alike(wanted.asks[..opening.replayed], licenses, index, count - 1)
    opening.add_seat(index)
  }
}
