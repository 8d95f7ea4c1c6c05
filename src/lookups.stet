// A sizing or a plan runs thousands of trials on the same asks, so the asks' names are looked up
// once, beforehand.
import ./attempts
import ./coverage { Covering }
import ./demand { Ask, Demand }
import ./events { Name }
import ./licenses { License }
import ./limits { Limits, Percent, is_share_of, share_of }

// Each list has an item for each ask. There are `quotas` only if departments have a limit.
pub data Lookups {
  limits: ProofOnly<Limits>,
  bought: ProofOnly<List<Name>>,
  covering: List<Covering>,
  askers: List<Size>,
  quotas: List<Quota>?,
  purchase: PurchaseQuota?,
  keeps_holds: Bool,
}

// With this many licenses for a program, asking each about a person is quicker than keeping holds.
pub const few_licenses = 8

// A department's number, and the most refusals that it may have.
pub data Quota { department: Size, allowed: Size }

// Whether each ask is for a program that's being bought, and the most refusals that those may have.
pub data PurchaseQuota { is_bought: List<Bool>, allowed: Size }

pub fn Lookups.new(wanted: Demand, licenses: [License], limits: Limits, bought: [Name]) -> Lookups {
  claim result.are_for(wanted, licenses) and result.limits == limits and result.bought == bought

  covering = coverage.of(wanted.asks, licenses)
  Lookups {
    limits: proof_only(limits),
    bought: proof_only(bought),
    keeps_holds: covering.any(places => places.size > few_licenses),
    covering,
    askers: number_askers(wanted.asks),
    quotas: limits.department_share.map(share => quotas_of(wanted, share)),
    purchase: if limits.goal is :max_percent(share) {
      PurchaseQuota(wanted, bought, share)
    } else {
      none
    },
  }
}

pub spec fn Lookups.are_for(self, wanted: Demand, licenses: [License]) -> Bool {
  coverage.is_of(@covering, wanted.asks, licenses)
    and tells_askers_apart(@askers, wanted.asks)
    and match @limits.department_share {
      some(share) => @quotas is some(quotas) and are_quotas_of(quotas, wanted, share)
      none => @quotas is none
    }
    and match @limits.goal {
      :max_percent(share) => @purchase is some(quota) and quota.is_for(wanted, @bought, share)
      :max_refusals(_) | :budget(_) => @purchase is none
    }
}

spec fn tells_askers_apart(askers: [Size], asks: [Ask]) -> Bool {
  askers.size == asks.size and every i, a in asks {
    every j, b in asks {
      (askers[i] == askers[j]) == attempts.is_same_asker(a.attempt, b.attempt)
    }
  }
}

// Numbers each pair of a person and a program, by the place of its first ask.
fn number_askers(asks: [Ask]) -> List<Size> {
  claim tells_askers_apart(result, asks)

  var askers = List<Size>(), first_ask = Map<(Text, Text), Size>()
  for index, ask in asks {
    invariant askers.size == index
    invariant every who, first in first_ask {
      first < index and who == (asks[first].attempt.user, asks[first].attempt.program)
    }

    invariant every i in 0..index {
      first_ask.get((asks[i].attempt.user, asks[i].attempt.program)) == askers[i]
    }

    askers.push(first_ask.get_or_insert((ask.attempt.user, ask.attempt.program), index))
  }

  askers
}

spec fn are_quotas_of(quotas: [Quota], wanted: Demand, share: Percent) -> Bool {
  quotas.size == wanted.asks.size and every i, a in wanted.asks {
    is_share_of(
      quotas[i].allowed,
      wanted.attempt_count_in(:department(a.attempt.department)),
      share,
    )
      and every j, b in wanted.asks {
        (quotas[i].department == quotas[j].department)
          == (a.attempt.department == b.attempt.department)
      }
  }
}

// Numbers each department by the place of its first ask.
fn quotas_of(wanted: Demand, share: Percent) -> List<Quota> {
  claim are_quotas_of(result, wanted, share)

  attempt_counts = attempts.count_by_department(wanted.all_attempts())
  prove every name: Text {
    (attempt_counts.get(name) else 0) == wanted.attempt_count_in(:department(name))
  }

  var quotas = List<Quota>(), first_ask = Map<Text, Size>()
  for index, ask in wanted.asks {
    invariant quotas.size == index
    invariant every name, first in first_ask {
      first < index and name == wanted.asks[first].attempt.department
    }

    invariant every i in 0..index {
      first_ask.get(wanted.asks[i].attempt.department) == quotas[i].department
        and is_share_of(
          quotas[i].allowed,
          wanted.attempt_count_in(:department(wanted.asks[i].attempt.department)),
          share,
        )
    }

    name = ask.attempt.department
    allowed = share_of(attempt_counts.get(name) else 0, share)
    quotas.push(Quota { department: first_ask.get_or_insert(name, index), allowed })
  }

  quotas
}

spec fn PurchaseQuota.is_for(self, wanted: Demand, bought: [Name], share: Percent) -> Bool {
  is_share_of(@allowed, wanted.attempt_count_in(:programs(bought)), share)
    and @is_bought == wanted.asks.map(ask => bought.has(ask.attempt.program))
}

fn PurchaseQuota.new(wanted: Demand, bought: [Name], share: Percent) -> PurchaseQuota {
  claim result.is_for(wanted, bought, share)

  programs = Set.of(bought)
  attempt_count = wanted.all_attempts().count(attempt => programs.has(attempt.program))
  prove attempt_count == wanted.attempt_count_in(:programs(bought))
  PurchaseQuota {
    is_bought: wanted.asks.map(ask => programs.has(ask.attempt.program)),
    allowed: share_of(attempt_count, share),
  }
}
