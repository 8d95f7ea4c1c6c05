// How many refusals a buyer accepts, in all and in each department.
import ./attempts { Attempt }
import ./demand { Demand }

pub type Hundredths = Decimal(2)
pub type Percent = Hundredths where 0 <= it <= 100

pub type Limit = refusals(Size) | percent(Percent)

// The most refusals that meet the limit.
pub fn Limit.allowed(self, attempt_count: Size) -> Size {
  claim if self is :refusals(count) { result == count }
  claim if self is :percent(share) {
    result * 10_000 <= attempt_count * share.units < (result + 1) * 10_000
  }

  match self {
    :refusals(count) => count
    :percent(share) => Int(i128(attempt_count) * share.units / 10_000)
  }
}

test "a percentage never rounds up to another refusal" {
  expect Limit.percent(1).allowed(199) == 1 and Limit.percent(1).allowed(200) == 2
  expect Limit.percent(0.01).allowed(9_999) == 0 and Limit.percent(100).allowed(7) == 7
}

// `refusals` is for all departments together, and `department_share` is of each one's own attempts.
pub data Allowance { refusals: Size, department_share: Percent? = none }

pub spec fn Allowance.permits(self, refused: [Attempt], wanted: Demand) -> Bool {
  refused.size <= @refusals and is_fair(refused, wanted, @department_share)
}

pub spec fn is_fair(refused: [Attempt], wanted: Demand, department_share: Percent?) -> Bool {
  share = department_share else return true
  every name: Text {
    attempts.count_of(refused, name) <= share_of(wanted, name, share)
  }
}

pub spec fn share_of(wanted: Demand, department: Text, share: Percent) -> Int {
  wanted.attempt_count_of(department) * share.units / 10_000
}
