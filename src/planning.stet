// Finds the best mix of a buyer's offers.
part proofs/planning

import ./demand { Demand }
import ./licenses { License }
import ./limits { Goal, Limits }
import ./lookups { Lookups }
import ./mixes { Candidate, Offer, is_mix_of, licenses_of }
import ./plain_replay { refusal_count, refused }
import ./trials

// `refusals` are those in a full replay of the mix.
pub data Plan { mix: List<Offer>, price: Int, refusals: Size }

pub spec fn refusals_of(mix: [Offer], wanted: Demand, candidates: [Candidate]) -> Int {
  refusal_count(wanted.asks, licenses_of(mix, candidates), wanted.retry_interval)
}

// The mix is made of the offers, and a full replay of it meets the limits.
pub spec fn qualifies(
  mix: [Offer],
  wanted: Demand,
  candidates: [Candidate],
  limits: Limits,
) -> Bool {
  turned_away = refused(wanted.asks, licenses_of(mix, candidates), wanted.retry_interval)
  is_mix_of(mix, candidates)
    and limits.are_met(
      wanted,
      mixes.offered_programs(candidates),
      mix.sum(it => it.price),
      turned_away,
    )
}

// Lower is better.
pub spec fn rank(goal: Goal, mix: [Offer], refusals: Int) -> (Int, Int, [Size]) {
  (price, counts) = (mix.sum(it => it.price), mix.map(it => it.seats))
  match goal {
    :max_refusals(_) | :max_percent(_) => (price, refusals, counts)
    :budget(_) => (refusals, price, counts)
  }
}

// Returns none if no mix qualifies.
//
// No mix's refusals can be told from another's, since more seats can mean more refusals (see
// sizing.stet). So a mix is only passed over for its price.
pub fn best(wanted: Demand, candidates: [Candidate], limits: Limits) -> Plan? {
  claim if result is some(plan) {
    qualifies(plan.mix, wanted, candidates, limits)
      and plan.price == plan.mix.sum(it => it.price)
      and plan.refusals == refusals_of(plan.mix, wanted, candidates)
  }

  claim every mix: List<Offer> {
    if qualifies(mix, wanted, candidates, limits) {
      result is some(plan)
        and rank(limits.goal, plan.mix, plan.refusals)
          <= rank(limits.goal, mix, refusals_of(mix, wanted, candidates))
    }
  }

  var licenses = mixes.without_seats(candidates)
  lookups = Lookups(wanted, licenses, limits, mixes.offered_programs(candidates))
  allowed = limits.goal.most_refusals(wanted)
  var leader: Plan? = none

  // The order is only for speed. With the cheapest first, the most mixes are passed over.
  by_price = mixes.all(candidates).sorted_by(mix => price_of(mix))
  for done, mix in by_price {
    invariant if leader is some(plan) {
      qualifies(plan.mix, wanted, candidates, limits)
        and plan.price == plan.mix.sum(it => it.price)
        and plan.refusals == refusals_of(plan.mix, wanted, candidates)
    }

    invariant every earlier in by_price[..done] {
      if qualifies(earlier, wanted, candidates, limits) {
        leader is some(plan)
          and rank(limits.goal, plan.mix, plan.refusals)
            <= rank(limits.goal, earlier, refusals_of(earlier, wanted, candidates))
      }
    }

    price = price_of(mix)
    most_refusals = refusals_to_lead(limits.goal, allowed, price, leader) else continue
    for index, edit license in licenses { license.seats = mix[index].seats }
    prove licenses == licenses_of(mix, candidates)
    var trial = trials.Trial(wanted, lookups, licenses, most_refusals)
    trial.finish(wanted, lookups)
    if not trial.is_permitted { continue }

    plan = Plan { mix, price, refusals: trial.refusals }
    if leader is some(other) and not is_better(limits.goal, plan, other) { continue }
    prove every earlier in by_price[..done] {
      if qualifies(earlier, wanted, candidates, limits) {
        rank(limits.goal, mix, plan.refusals)
          <= rank(limits.goal, earlier, refusals_of(earlier, wanted, candidates))
      }
    } by {
      if leader is some(other) {
        ranks_are_transitive(
          rank(limits.goal, mix, plan.refusals),
          rank(limits.goal, other.mix, other.refusals),
          rank(limits.goal, earlier, refusals_of(earlier, wanted, candidates)),
        )
      }
    }

    leader = plan
  }

  leader
}

fn price_of(mix: [Offer]) -> Int { mix.sum(it => Int(it.price)) }

// With more refusals than this, a mix of that price wouldn't qualify, or would lose to the leader.
// It's none if that's so whatever its refusals. `allowed` is the most that the goal itself allows.
fn refusals_to_lead(goal: Goal, allowed: Size, price: Int, leader: Plan?) -> Size? {
  match (goal, leader) {
    (:budget(most), _) if price > most => none
    (:budget(_), some(other)) if price > other.price => Size.of(other.refusals - 1)
    (:budget(_), some(other)) => other.refusals
    (_, some(other)) if price > other.price => none
    else => allowed
  }
}

fn is_better(goal: Goal, a: Plan, b: Plan) -> Bool {
  proved require a.price == a.mix.sum(it => it.price) and b.price == b.mix.sum(it => it.price)
  claim result == (rank(goal, a.mix, a.refusals) < rank(goal, b.mix, b.refusals))

  if a.price == b.price and a.refusals == b.refusals { return a.counts() < b.counts() }
  match goal {
    :max_refusals(_) | :max_percent(_) => (a.price, a.refusals) < (b.price, b.refusals)
    :budget(_) => (a.refusals, a.price) < (b.refusals, b.price)
  }
}

pub fn Plan.counts(self) -> List<Size> { @mix.map(it => it.seats) }
