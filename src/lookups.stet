// A sizing or a plan runs thousands of trials on the same asks, so the asks' names are looked up
// once, beforehand.
import ./attempts
import ./coverage { Covering }
import ./demand { Ask, Demand }
import ./events { Name }
import ./licenses { License }
import ./limits { Limits }
import ./quotas { Quotas }

// Each list has an item for each ask.
pub data Lookups { covering: List<Covering>, askers: List<Size>, quotas: Quotas, keeps_holds: Bool }

// With this many licenses for a program, asking each about a person is quicker than keeping holds.
pub const few_licenses = 8

pub fn Lookups.new(wanted: Demand, licenses: [License], limits: Limits, bought: [Name]) -> Lookups {
  claim result.are_for(wanted, licenses)
  claim result.quotas.limits == limits and result.quotas.bought == bought

  covering = coverage.of(wanted.asks, licenses)
  Lookups {
    keeps_holds: covering.any(places => places.size > few_licenses),
    covering,
    askers: number_askers(wanted.asks),
    quotas: Quotas(wanted, limits, bought),
  }
}

pub spec fn Lookups.are_for(self, wanted: Demand, licenses: [License]) -> Bool {
  coverage.is_of(@covering, wanted.asks, licenses)
    and tells_askers_apart(@askers, wanted.asks)
    and @quotas.are_for(wanted)
}

spec fn tells_askers_apart(askers: [Size], asks: [Ask]) -> Bool {
  askers.size == asks.size and every i, a in asks {
    every j, b in asks {
      (askers[i] == askers[j]) == attempts.is_same_asker(a.attempt, b.attempt)
    }
  }
}

// Numbers each pair of a person and a program, by the place of its first ask.
fn number_askers(asks: [Ask]) -> List<Size> {
  claim tells_askers_apart(result, asks)

  var askers = List<Size>(), first_ask = Map<(Text, Text), Size>()
  for index, ask in asks {
    invariant askers.size == index
    invariant every who, first in first_ask {
      first < index and who == (asks[first].attempt.user, asks[first].attempt.program)
    }

    invariant every i in 0..index {
      first_ask.get((asks[i].attempt.user, asks[i].attempt.program)) == askers[i]
    }

    askers.push(first_ask.get_or_insert((ask.attempt.user, ask.attempt.program), index))
  }

  askers
}
