// What a buyer asks of a sizing or a plan. `Limits.are_met` says what it takes to meet it all.
import ./attempts { Attempt, Part }
import ./demand { Demand }
import ./events { Name }
import ./mixes { Price }
import ./seats

pub type Hundredths = Decimal(2)
pub type Percent = Hundredths where 0 <= it <= 100

// Only a plan can have a budget.
pub type Goal = max_refusals(Size) | max_percent(Percent) | budget(Price)

pub data Limits { goal: Goal, department_share: Percent? = none }

// Whether the buyer would accept licenses that have this price and turn those attempts away.
// `bought` are the programs of the license that's sized, or of the licenses with offers.
pub spec fn Limits.are_met(
  self,
  wanted: Demand,
  bought: [Name],
  price: Int,
  refused: [Attempt],
) -> Bool {
  @are_met_in_parts(wanted, bought, refused) and match @goal {
    :max_refusals(most) => refused.size <= most
    :max_percent(share) => refused.size * 10_000 <= wanted.first_tries().size * share.units
    :budget(most) => price <= most
  }
}

// A percentage holds for what's being bought too, or a busy owned license would hide its refusals.
pub spec fn Limits.are_met_in_parts(
  self,
  wanted: Demand,
  bought: [Name],
  refused: [Attempt],
) -> Bool {
  (if @goal is :max_percent(share) { is_within(share, :programs(bought), wanted, refused) })
    and if @department_share is some(share) {
      every name: Text { is_within(share, :department(name), wanted, refused) }
    }
}

// The part is refused no more than that share of its own attempts.
pub spec fn is_within(share: Percent, part: Part, wanted: Demand, refused: [Attempt]) -> Bool {
  attempts.count_in(refused, part) * 10_000 <= wanted.attempt_count_in(part) * share.units
}

// Where a search can give up. It takes a pass over the demand to count the attempts, so this only
// does that for a percentage.
pub fn Goal.most_refusals(self, wanted: Demand) -> Size {
  match self {
    :max_refusals(most) => most
    :max_percent(share) => share_of(wanted.attempt_count(), share)
    :budget(_) => seats.unlimited
  }
}

// What a reply shows as `allowed_refusals`.
pub fn Goal.allowed(self, attempt_count: Size) -> Size? {
  claim match self {
    :max_refusals(most) => result == most
    :max_percent(share) => result is some(most) and is_share_of(most, attempt_count, share)
    :budget(_) => result is none
  }

  match self {
    :max_refusals(most) => most
    :max_percent(share) => share_of(attempt_count, share)
    :budget(_) => none
  }
}

pub spec fn is_share_of(most: Int, attempt_count: Int, share: Percent) -> Bool {
  most * 10_000 <= attempt_count * share.units < (most + 1) * 10_000
}

// Rounded down to whole refusals.
pub fn share_of(attempt_count: Size, share: Percent) -> Size {
  claim is_share_of(result, attempt_count, share)

  Int(i128(attempt_count) * share.units / 10_000)
}

test "a percentage never rounds up to another refusal" {
  expect share_of(199, 1) == 1 and share_of(200, 1) == 2
  expect share_of(9_999, 0.01) == 0 and share_of(7, 100) == 7
}
