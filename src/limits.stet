// How many refusals a buyer accepts: in all, in each department, and for the programs being bought.
import ./attempts { Attempt }
import ./demand { Demand }
import ./events { Name }

pub type Hundredths = Decimal(2)
pub type Percent = Hundredths where 0 <= it <= 100

pub type Limit = refusals(Size) | percent(Percent)

// The most refusals that meet the limit.
pub fn Limit.allowed(self, attempt_count: Size) -> Size {
  claim if self is :refusals(count) { result == count }
  claim if self is :percent(share) {
    result * 10_000 <= attempt_count * share.units < (result + 1) * 10_000
  }

  match self {
    :refusals(count) => count
    :percent(share) => Int(i128(attempt_count) * share.units / 10_000)
  }
}

test "a percentage never rounds up to another refusal" {
  expect Limit.percent(1).allowed(199) == 1 and Limit.percent(1).allowed(200) == 2
  expect Limit.percent(0.01).allowed(9_999) == 0 and Limit.percent(100).allowed(7) == 7
}

// The programs being bought, which are limited together.
pub data Purchase { programs: List<Name>, share: Percent }

// A percentage holds for what's being bought too, or a busy owned license would hide its refusals.
pub fn Limit.on_purchase(self, programs: [Name]) -> Purchase? {
  if self is :percent(share) { Purchase { programs, share } } else { none }
}

// Limits on parts of the demand. Each is a share of that part's own attempts.
pub data Shares { department: Percent? = none, purchase: Purchase? = none }

// `refusals` is for all of the demand together.
pub data Allowance { refusals: Size, shares: Shares = Shares {} }

pub spec fn Allowance.permits(self, refused: [Attempt], wanted: Demand) -> Bool {
  refused.size <= @refusals and @shares.permit(refused, wanted)
}

pub spec fn Shares.permit(self, refused: [Attempt], wanted: Demand) -> Bool {
  is_fair(refused, wanted, @department)
    and if @purchase is some(bought) {
      attempts.count_in(refused, :programs(bought.programs)) <= bought.allowed(wanted)
    }
}

pub spec fn Purchase.allowed(self, wanted: Demand) -> Int {
  wanted.attempt_count_in(:programs(@programs)) * @share.units / 10_000
}

spec fn is_fair(refused: [Attempt], wanted: Demand, department_share: Percent?) -> Bool {
  share = department_share else return true
  every name: Text {
    attempts.count_in(refused, :department(name)) <= share_of(wanted, name, share)
  }
}

pub spec fn share_of(wanted: Demand, department: Text, share: Percent) -> Int {
  wanted.attempt_count_in(:department(department)) * share.units / 10_000
}
