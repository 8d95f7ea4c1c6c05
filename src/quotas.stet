// A buyer's limits on parts of the demand, as numbers, so that a trial needn't compare names.
import ./attempts { Attempt, Part }
import ./demand { Demand }
import ./events { Name }
import ./limits { Limits, Percent, is_share_of, share_of }

// The most refusals that a department, or the programs being bought, may have.
data Quota { part: ProofOnly<Part>, allowed: Size }

// `limits` and `bought` are what the quotas were made from, for claims.
pub type Quotas {
  pub readonly limits: ProofOnly<Limits>,
  pub readonly bought: ProofOnly<List<Name>>,
  list: List<Quota>,
  by_ask: List<[Size?; 2]>,  // The places in `list` of the quotas that each ask counts toward.
}

pub fn Quotas.new(wanted: Demand, limits: Limits, bought: [Name]) -> Quotas {
  claim result.are_for(wanted) and result.limits == limits and result.bought == bought

  var list = List<Quota>(), of_department = Map<Text, Size>(), programs = Set<Name>()
  if limits.department_share is some(share) {
    (list, of_department) = department_quotas(wanted, share)
  }

  of_purchase = list.size
  if limits.goal is :max_percent(share) {
    programs = Set.of(bought)
    attempt_count = wanted.all_attempts().count(attempt => programs.has(attempt.program))
    prove attempt_count == wanted.attempt_count_in(:programs(bought))
    list.push(Quota {
      part: proof_only(:programs(bought)),
      allowed: share_of(attempt_count, share),
    })
  }

  by_ask: List<[Size?; 2]> = wanted.asks.map(ask => [
    of_department.get(ask.attempt.department),
    if programs.has(ask.attempt.program) { of_purchase } else { none },
  ])

  Quotas { limits: proof_only(limits), bought: proof_only(bought), list, by_ask }
}

// Returns a quota for each department that asks, and their places by name.
fn department_quotas(wanted: Demand, share: Percent) -> (List<Quota>, Map<Text, Size>) {
  claim are_of_departments(result.0, result.1, wanted, share)
  claim every ask in wanted.asks { result.1.has(ask.attempt.department) }

  attempt_counts = attempts.count_by_department(wanted.all_attempts())
  prove every name: Text {
    (attempt_counts.get(name) else 0) == wanted.attempt_count_in(:department(name))
  }

  var list = List<Quota>(), places = Map<Text, Size>()
  for ask in wanted.asks {
    name = ask.attempt.department
    if places.has(name) { continue }
    places[name] = list.size
    allowed = share_of(attempt_counts.get(name) else 0, share)
    list.push(Quota { part: proof_only(:department(name)), allowed })
  }

  (list, places)
}

spec fn are_of_departments(
  list: [Quota],
  places: Map<Text, Size>,
  wanted: Demand,
  share: Percent,
) -> Bool {
  (every name, at in places { at < list.size and list[at].part == :department(name) })
    and every at, quota in list {
      quota.part is :department(name)
        and places.get(name) == at
        and is_share_of(quota.allowed, wanted.attempt_count_in(quota.part), share)
    }
}

// The share that the buyer set for a part, if any.
spec fn Quotas.share_for(self, part: Part) -> Percent? {
  match part {
    :department(_) => @limits.department_share
    :programs(names) => if names == @bought and @limits.goal is :max_percent(share) {
      share
    } else {
      none
    }
  }
}

// Each quota is its part's share, and an ask counts once toward each limited part that it's in.
pub spec fn Quotas.are_for(self, wanted: Demand) -> Bool {
  @by_ask.size == wanted.asks.size
    and (every quota in @list {
      @share_for(quota.part) is some(share)
        and is_share_of(quota.allowed, wanted.attempt_count_in(quota.part), share)
    })
    and every index, ask in wanted.asks { @are_places_of(@by_ask[index], ask.attempt) }
}

spec fn Quotas.are_places_of(self, places: [Size?; 2], attempt: Attempt) -> Bool {
  (places[0] is none or places[0] != places[1])
    and (every place in places {
      if place is some(at) { at < @list.size }
    })
    and (every at, quota in @list {
      (places[0] == at or places[1] == at) == quota.part.has(attempt)
    })
    and every part: Part {
      if @share_for(part) is not none and part.has(attempt) {
        any quota in @list { quota.part == part }
      }
    }
}

pub spec fn Quotas.permit(self, refused: [Attempt], wanted: Demand) -> Bool {
  @limits.are_met_in_parts(wanted, @bought, refused)
}

// How much of each quota a trial has used, by its place.
pub type Tally { refusals: Map<Size, Int> = Map() }

pub fn Tally.new() -> Tally { Tally {} }

pub spec fn Tally.is_of(self, refused: [Attempt], quotas: Quotas) -> Bool {
  every at, quota in quotas.list {
    (@refusals.get(at) else 0) == attempts.count_in(refused, quota.part)
  }
}

// Counts a refusal of the ask at `index`, and returns false if that's over one of its quotas.
// `earlier` are the refusals that it has counted so far.
pub fn Tally.add(
  edit self,
  wanted: Demand,
  quotas: Quotas,
  index: Size,
  earlier: ProofOnly<List<Attempt>>,
) -> Bool {
  proved require quotas.are_for(wanted) and index < wanted.asks.size
  proved require @is_of(earlier, quotas) and quotas.permit(earlier, wanted)
  spec all = earlier + [wanted.asks[index].attempt]
  claim @is_of(all, quotas) and result == quotas.permit(all, wanted)

  var is_within = true
  for place in quotas.by_ask[index] {
    at = place else continue
    edit refusals = @refusals.get_or_insert(at, 0)
    refusals += 1
    if refusals > quotas.list[at].allowed { is_within = false }
  }

  is_within
}
