// Finds the smallest count of one license that meets a refusal limit.
import ./demand { Demand }
import ./replay { License }

pub type Hundredths = Decimal(2)
pub type Percent = Hundredths where 0 <= it <= 100

pub type Limit = refusals(Size) | percent(Percent)

// The most refusals that meet the limit.
pub fn Limit.allowed(self, attempt_count: Size) -> Size {
  claim if self is :refusals(count) { result == count }
  claim if self is :percent(share) {
    result * 10_000 <= attempt_count * share.units < (result + 1) * 10_000
  }

  match self {
    :refusals(count) => count
    :percent(share) => Int(i128(attempt_count) * share.units / 10_000)
  }
}

pub fn with_seats(licenses: [License], index: Size, seats: Size) -> List<License> {
  require index < licenses.size
  claim result.size == licenses.size
  claim every at, license in result {
    license == if at == index { License { ..licenses[at], seats } } else { licenses[at] }
  }

  var changed = copy licenses
  changed[index].seats = seats
  changed
}

// Returns the fewest seats for `licenses[index]`, or none if no count is enough, as when another
// program's license is too small.
//
// This tries each count in turn, and mustn't bisect, since one more seat can mean more refusals.
// It can leave a bundle's seat free for a long session that then keeps many others out.
pub fn fewest_seats(wanted: Demand, licenses: [License], index: Size, max_refusals: Size) -> Size? {
  require index < licenses.size
  claim if result is some(fewest) {
    every count in 0..=fewest {
      outcome = replay.run_until_over(wanted, with_seats(licenses, index, count), max_refusals)
      (outcome.turned_away.size <= max_refusals) == (count == fewest)
    }
  }

  var count: Size = 0
  loop {
    outcome = replay.run_until_over(wanted, with_seats(licenses, index, count), max_refusals)
    if outcome.turned_away.size <= max_refusals { return count }

    // The license was never full, so more seats would change nothing.
    if outcome.pools[index].peak < count { return none }
    count += 1
  }
}
