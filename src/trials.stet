// Replays that only count their refusals. A sizing runs thousands on the same asks, so the asks'
// names are looked up once, beforehand.
import ./attempts { Attempt }
import ./coverage { Covering }
import ./demand { Ask, Demand }
import ./holds { Holds }
import ./limits { Allowance, Limit, Percent, Purchase, Shares }
import ./plain_replay { pools_after, refusal_count, refused, unseated }
import ./replay { License, Pool }

// Each list has an item for each ask. There are `quotas` only if departments have a limit.
pub data Lookups {
  covering: List<Covering>,
  askers: List<Size>,
  quotas: List<Quota>?,
  purchase: PurchaseQuota?,
  keeps_holds: Bool,
}

// With this many licenses for a program, asking each about a person is quicker than keeping holds.
const few_licenses = 8

// A department's number, and the most refusals that it may have.
pub data Quota { department: Size, allowed: Size }

// Whether each ask is for a program that's being bought, and the most refusals that those may have.
pub data PurchaseQuota { is_bought: List<Bool>, allowed: Size }

pub fn Lookups.new(wanted: Demand, licenses: [License], shares: Shares) -> Lookups {
  claim result.are_for(wanted, licenses, shares)

  covering = coverage.of(wanted.asks, licenses)
  Lookups {
    keeps_holds: covering.any(places => places.size > few_licenses),
    covering,
    askers: number_askers(wanted.asks),
    quotas: shares.department.map(share => quotas_of(wanted, share)),
    purchase: shares.purchase.map(bought => PurchaseQuota(wanted, bought)),
  }
}

pub spec fn Lookups.are_for(self, wanted: Demand, licenses: [License], shares: Shares) -> Bool {
  coverage.is_of(@covering, wanted.asks, licenses)
    and tells_askers_apart(@askers, wanted.asks)
    and match shares.department {
      some(share) => @quotas is some(quotas) and are_quotas_of(quotas, wanted, share)
      none => @quotas is none
    }
    and match shares.purchase {
      some(bought) => @purchase is some(quota) and quota.is_for(wanted, bought)
      none => @purchase is none
    }
}

spec fn tells_askers_apart(askers: [Size], asks: [Ask]) -> Bool {
  askers.size == asks.size and every i, a in asks {
    every j, b in asks {
      (askers[i] == askers[j]) == attempts.is_same_asker(a.attempt, b.attempt)
    }
  }
}

// Numbers each pair of a person and a program, by the place of its first ask.
fn number_askers(asks: [Ask]) -> List<Size> {
  claim tells_askers_apart(result, asks)

  var askers = List<Size>(), first_ask = Map<(Text, Text), Size>()
  for index, ask in asks {
    invariant askers.size == index
    invariant every who, first in first_ask {
      first < index and who == (asks[first].attempt.user, asks[first].attempt.program)
    }

    invariant every i in 0..index {
      first_ask.get((asks[i].attempt.user, asks[i].attempt.program)) == askers[i]
    }

    askers.push(first_ask.get_or_insert((ask.attempt.user, ask.attempt.program), index))
  }

  askers
}

spec fn are_quotas_of(quotas: [Quota], wanted: Demand, share: Percent) -> Bool {
  quotas.size == wanted.asks.size and every i, a in wanted.asks {
    quotas[i].allowed == limits.share_of(wanted, a.attempt.department, share)
      and every j, b in wanted.asks {
        (quotas[i].department == quotas[j].department)
          == (a.attempt.department == b.attempt.department)
      }
  }
}

// Numbers each department by the place of its first ask.
fn quotas_of(wanted: Demand, share: Percent) -> List<Quota> {
  claim are_quotas_of(result, wanted, share)

  attempt_counts = attempts.count_by_department(wanted.all_attempts())
  prove every name: Text {
    (attempt_counts.get(name) else 0) == wanted.attempt_count_of(name)
  }

  var quotas = List<Quota>(), first_ask = Map<Text, Size>()
  for index, ask in wanted.asks {
    invariant quotas.size == index
    invariant every name, first in first_ask {
      first < index and name == wanted.asks[first].attempt.department
    }

    invariant every i in 0..index {
      first_ask.get(wanted.asks[i].attempt.department) == quotas[i].department
        and quotas[i].allowed == limits.share_of(wanted, wanted.asks[i].attempt.department, share)
    }

    name = ask.attempt.department
    allowed = Limit.percent(share).allowed(attempt_counts.get(name) else 0)
    quotas.push(Quota { department: first_ask.get_or_insert(name, index), allowed })
  }

  quotas
}

spec fn PurchaseQuota.is_for(self, wanted: Demand, bought: Purchase) -> Bool {
  @allowed == bought.allowed(wanted)
    and @is_bought == wanted.asks.map(ask => bought.programs.has(ask.attempt.program))
}

fn PurchaseQuota.new(wanted: Demand, bought: Purchase) -> PurchaseQuota {
  claim result.is_for(wanted, bought)

  programs = Set.of(bought.programs)
  attempt_count = wanted.all_attempts().count(attempt => programs.has(attempt.program))
  prove attempt_count == wanted.attempt_count_for(bought.programs)
  PurchaseQuota {
    is_bought: wanted.asks.map(ask => programs.has(ask.attempt.program)),
    allowed: Limit.percent(bought.share).allowed(attempt_count),
  }
}

// `replayed` is how many of the asks it got through.
pub data Trial { is_permitted: Bool, refusals: Size, pools: List<Pool>, replayed: ProofOnly<Size> }

// Stops as soon as there are more refusals than the allowance permits.
pub fn run(wanted: Demand, lookups: Lookups, licenses: [License], allowance: Allowance) -> Trial {
  proved require lookups.are_for(wanted, licenses, allowance.shares)
  claim result.replayed <= wanted.asks.size
  claim result.replayed == wanted.asks.size or not result.is_permitted
  claim result.is_permitted == allowance.permits(
    refused(wanted.asks[..result.replayed], licenses, wanted.retry_interval),
    wanted,
  )
  claim result.refusals
    == refusal_count(wanted.asks[..result.replayed], licenses, wanted.retry_interval)
  claim replay.plain_pools(result.pools) == pools_after(wanted.asks[..result.replayed], licenses)
  claim replay.peaks_cover(result.pools)

  var pools = replay.empty_pools(licenses, wanted.from)
  var holds: Holds? = if lookups.keeps_holds { Holds(wanted.from) } else { none }
  var refusals: Size = 0, last_tries = Map<Size, Moment>()
  var is_permitted = true, by_department = Map<Size, Int>(), of_purchase = 0
  spec var replayed: Size = 0
  for done, ask in wanted.asks {
    invariant replayed == done
      and replay.peaks_cover(pools)
      and replay.are_pools_of(pools, licenses)
    invariant replay.are_holds_of(holds, replay.plain_pools(pools))
    invariant replay.plain_pools(pools) == pools_after(wanted.asks[..done], licenses)
    invariant refusals == refusal_count(wanted.asks[..done], licenses, wanted.retry_interval)
    invariant finds_retries(
      last_tries,
      lookups.askers,
      wanted,
      unseated(wanted.asks[..done], licenses),
    )

    invariant is_permitted
      and allowance.permits(refused(wanted.asks[..done], licenses, wanted.retry_interval), wanted)
    invariant if lookups.quotas is some(quotas) {
      counts_departments(
        by_department,
        quotas,
        wanted.asks,
        refused(wanted.asks[..done], licenses, wanted.retry_interval),
      )
    }

    invariant if allowance.shares.purchase is some(bought) {
      of_purchase == attempts.count_for(
        refused(wanted.asks[..done], licenses, wanted.retry_interval),
        bought.programs,
      )
    }

    prove wanted.asks[..done + 1][..done] == wanted.asks[..done]
    spec replayed = done + 1
    if replay.seat(edit pools, edit holds, ask, lookups.covering[done]) { continue }
    asker = lookups.askers[done]
    last_try = last_tries.get(asker)
    is_retry = last_try is some(last) and ask.attempt.first_try - last <= wanted.retry_interval
    last_tries[asker] = max(last_try else ask.attempt.last_try, ask.attempt.last_try)
    if is_retry { continue }

    refusals += 1
    is_permitted = refusals <= allowance.refusals
    if lookups.quotas is some(quotas) {
      edit own_refusals = by_department.get_or_insert(quotas[done].department, 0)
      own_refusals += 1
      if own_refusals > quotas[done].allowed { is_permitted = false }
    }

    if lookups.purchase is some(quota) and quota.is_bought[done] {
      of_purchase += 1
      if of_purchase > quota.allowed { is_permitted = false }
    }

    if not is_permitted { break }
  }

  Trial { is_permitted, refusals, pools, replayed: proof_only(replayed) }
}

// An ask's entry in `last_tries` tells whether it would be a retry of one of those refused.
spec fn finds_retries(
  last_tries: Map<Size, Moment>,
  askers: [Size],
  wanted: Demand,
  turned_away: [Attempt],
) -> Bool {
  askers.size == wanted.asks.size and every index, ask in wanted.asks {
    attempts.retries_any(turned_away, ask.attempt, wanted.retry_interval)
      == (last_tries.get(askers[index]) is some(last)
        and ask.attempt.first_try - last <= wanted.retry_interval)
  }
}

spec fn counts_departments(
  counts: Map<Size, Int>,
  quotas: [Quota],
  asks: [Ask],
  turned_away: [Attempt],
) -> Bool {
  quotas.size == asks.size and every index, ask in asks {
    (counts.get(quotas[index].department) else 0)
      == attempts.count_of(turned_away, ask.attempt.department)
  }
}
