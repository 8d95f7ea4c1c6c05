// Replays that only count their refusals. A sizing runs thousands on the same asks, so the asks'
// names are looked up once, beforehand.
import ./attempts { Attempt }
import ./coverage { Covering }
import ./demand { Ask, Demand }
import ./plain_replay { pools_after, refusal_count, unseated }
import ./replay { License, Pool }

// Each list has an item for each ask.
pub data Lookups { covering: List<Covering>, askers: List<Size> }

pub fn Lookups.new(asks: [Ask], licenses: [License]) -> Lookups {
  claim result.are_for(asks, licenses)

  Lookups { covering: coverage.of(asks, licenses), askers: number_askers(asks) }
}

pub spec fn Lookups.are_for(self, asks: [Ask], licenses: [License]) -> Bool {
  coverage.is_of(@covering, asks, licenses) and tells_askers_apart(@askers, asks)
}

spec fn tells_askers_apart(askers: [Size], asks: [Ask]) -> Bool {
  askers.size == asks.size and every i, a in asks {
    every j, b in asks {
      (askers[i] == askers[j]) == attempts.is_same_asker(a.attempt, b.attempt)
    }
  }
}

// Numbers each pair of a person and a program, by the place of its first ask.
fn number_askers(asks: [Ask]) -> List<Size> {
  claim tells_askers_apart(result, asks)

  var askers = List<Size>(), first_ask = Map<(Text, Text), Size>()
  for index, ask in asks {
    invariant askers.size == index
    invariant every who, first in first_ask {
      first < index and who == (asks[first].attempt.user, asks[first].attempt.program)
    }

    invariant every i in 0..index {
      first_ask.get((asks[i].attempt.user, asks[i].attempt.program)) == askers[i]
    }

    askers.push(first_ask.get_or_insert((ask.attempt.user, ask.attempt.program), index))
  }

  askers
}

// `replayed` is how many of the asks it got through.
pub data Trial { refusals: Size, pools: List<Pool>, replayed: ProofOnly<Size> }

// Stops as soon as there are more than `max_refusals`.
pub fn run(wanted: Demand, lookups: Lookups, licenses: [License], max_refusals: Size) -> Trial {
  proved require lookups.are_for(wanted.asks, licenses)
  claim result.replayed <= wanted.asks.size
  claim result.replayed == wanted.asks.size or result.refusals > max_refusals
  claim result.refusals
    == refusal_count(wanted.asks[..result.replayed], licenses, wanted.retry_interval)
  claim replay.plain_pools(result.pools) == pools_after(wanted.asks[..result.replayed], licenses)
  claim replay.peaks_cover(result.pools)

  var pools = replay.empty_pools(licenses, wanted.from)
  var refusals: Size = 0, last_tries = Map<Size, Moment>()
  spec var replayed: Size = 0
  for done, ask in wanted.asks {
    invariant replayed == done
      and replay.peaks_cover(pools)
      and replay.are_pools_of(pools, licenses)
    invariant replay.plain_pools(pools) == pools_after(wanted.asks[..done], licenses)
    invariant refusals == refusal_count(wanted.asks[..done], licenses, wanted.retry_interval)
    invariant finds_retries(
      last_tries,
      lookups.askers,
      wanted,
      unseated(wanted.asks[..done], licenses),
    )

    prove wanted.asks[..done + 1][..done] == wanted.asks[..done]
    spec replayed = done + 1
    if replay.seat(edit pools, ask, lookups.covering[done]) { continue }
    asker = lookups.askers[done]
    last_try = last_tries.get(asker)
    is_retry = last_try is some(last) and ask.attempt.first_try - last <= wanted.retry_interval
    last_tries[asker] = max(last_try else ask.attempt.last_try, ask.attempt.last_try)
    if not is_retry { refusals += 1 }
    if refusals > max_refusals { break }
  }

  Trial { refusals, pools, replayed: proof_only(replayed) }
}

// An ask's entry in `last_tries` tells whether it would be a retry of one of those refused.
spec fn finds_retries(
  last_tries: Map<Size, Moment>,
  askers: [Size],
  wanted: Demand,
  refused: [Attempt],
) -> Bool {
  askers.size == wanted.asks.size and every index, ask in wanted.asks {
    attempts.retries_any(refused, ask.attempt, wanted.retry_interval)
      == (last_tries.get(askers[index]) is some(last)
        and ask.attempt.first_try - last <= wanted.retry_interval)
  }
}
