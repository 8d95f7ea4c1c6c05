// Finds the best mix of a buyer's offers.
part proofs/planning

import ./demand { Demand }
import ./licenses { License }
import ./limits { Allowance, Shares }
import ./lookups { Lookups }
import ./mixes { Candidate, Offer, Price, is_mix_of, licenses_of }
import ./plain_replay { refusal_count, refused }
import ./seats
import ./trials

// The cheapest mix with at most so many refusals, or the fewest refusals for at most that price.
pub type Goal = max_refusals(Size) | budget(Price)

// `refusals` are those in a full replay of the mix.
pub data Plan { mix: List<Offer>, price: Int, refusals: Size }

pub spec fn Goal.accepts(self, price: Int, refusals: Int) -> Bool {
  match self {
    :max_refusals(most) => refusals <= most
    :budget(most) => price <= most
  }
}

pub spec fn refusals_of(mix: [Offer], wanted: Demand, candidates: [Candidate]) -> Int {
  refusal_count(wanted.asks, licenses_of(mix, candidates), wanted.retry_interval)
}

// The mix is made of the offers, and a full replay of it meets the goal and any shares.
pub spec fn qualifies(
  mix: [Offer],
  wanted: Demand,
  candidates: [Candidate],
  goal: Goal,
  shares: Shares,
) -> Bool {
  is_mix_of(mix, candidates)
    and goal.accepts(mix.sum(it => it.price), refusals_of(mix, wanted, candidates))
    and shares.permit(
      refused(wanted.asks, licenses_of(mix, candidates), wanted.retry_interval),
      wanted,
    )
}

// Lower is better.
pub spec fn Goal.rank(self, mix: [Offer], refusals: Int) -> (Int, Int, [Size]) {
  (price, counts) = (mix.sum(it => it.price), mix.map(it => it.seats))
  match self {
    :max_refusals(_) => (price, refusals, counts)
    :budget(_) => (refusals, price, counts)
  }
}

// Returns none if no mix qualifies.
//
// No mix's refusals can be told from another's, since more seats can mean more refusals (see
// sizing.stet). So a mix is only passed over for its price.
pub fn best(wanted: Demand, candidates: [Candidate], goal: Goal, shares: Shares) -> Plan? {
  claim if result is some(plan) {
    qualifies(plan.mix, wanted, candidates, goal, shares)
      and plan.price == plan.mix.sum(it => it.price)
      and plan.refusals == refusals_of(plan.mix, wanted, candidates)
  }

  claim every mix: List<Offer> {
    if qualifies(mix, wanted, candidates, goal, shares) {
      result is some(plan)
        and goal.rank(plan.mix, plan.refusals)
          <= goal.rank(mix, refusals_of(mix, wanted, candidates))
    }
  }

  var licenses = mixes.without_seats(candidates)
  lookups = Lookups(wanted, licenses, shares)
  var leader: Plan? = none, allowance = Allowance { refusals: 0, shares }

  // The order is only for speed. With the cheapest first, the most mixes are passed over.
  by_price = mixes.all(candidates).sorted_by(mix => price_of(mix))
  for done, mix in by_price {
    invariant if leader is some(plan) {
      qualifies(plan.mix, wanted, candidates, goal, shares)
        and plan.price == plan.mix.sum(it => it.price)
        and plan.refusals == refusals_of(plan.mix, wanted, candidates)
    }

    invariant every earlier in by_price[..done] {
      if qualifies(earlier, wanted, candidates, goal, shares) {
        leader is some(plan)
          and goal.rank(plan.mix, plan.refusals)
            <= goal.rank(earlier, refusals_of(earlier, wanted, candidates))
      }
    }

    price = price_of(mix)
    allowance.refusals = goal.most_refusals(price, leader) else continue
    for index, edit license in licenses { license.seats = mix[index].seats }
    prove licenses == licenses_of(mix, candidates)
    var trial = trials.Trial(wanted, lookups, licenses)
    trial.finish(wanted, lookups, allowance)
    if not trial.is_permitted { continue }

    plan = Plan { mix, price, refusals: trial.refusals }
    if leader is some(other) and not goal.prefers(plan, other) { continue }
    prove every earlier in by_price[..done] {
      if qualifies(earlier, wanted, candidates, goal, shares) {
        goal.rank(mix, plan.refusals)
          <= goal.rank(earlier, refusals_of(earlier, wanted, candidates))
      }
    } by {
      if leader is some(other) {
        ranks_are_transitive(
          goal.rank(mix, plan.refusals),
          goal.rank(other.mix, other.refusals),
          goal.rank(earlier, refusals_of(earlier, wanted, candidates)),
        )
      }
    }

    leader = plan
  }

  leader
}

fn price_of(mix: [Offer]) -> Int { mix.sum(it => Int(it.price)) }

// With more refusals than this, a mix of that price wouldn't qualify, or would lose to the leader.
// It's none if that's so whatever its refusals.
fn Goal.most_refusals(self, price: Int, leader: Plan?) -> Size? {
  match (self, leader) {
    (:max_refusals(_), some(other)) if price > other.price => none
    (:max_refusals(most), _) => most
    (:budget(most), _) if price > most => none
    (:budget(_), some(other)) if price > other.price => Size.of(other.refusals - 1)
    (:budget(_), some(other)) => other.refusals
    (:budget(_), none) => seats.unlimited
  }
}

fn Goal.prefers(self, a: Plan, b: Plan) -> Bool {
  proved require a.price == a.mix.sum(it => it.price) and b.price == b.mix.sum(it => it.price)
  claim result == (@rank(a.mix, a.refusals) < @rank(b.mix, b.refusals))

  if a.price == b.price and a.refusals == b.refusals { return a.counts() < b.counts() }
  match self {
    :max_refusals(_) => (a.price, a.refusals) < (b.price, b.refusals)
    :budget(_) => (a.refusals, a.price) < (b.refusals, b.price)
  }
}

pub fn Plan.counts(self) -> List<Size> { @mix.map(it => it.seats) }
