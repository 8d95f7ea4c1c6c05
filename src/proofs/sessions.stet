part of sessions

// Each seat's list has the returns that no checkout in `later` takes, with the nearest last.
spec fn are_unclaimed(returns: Map<SeatReturn, List<Moment>>, later: [Entry]) -> Bool {
  every seat: SeatReturn { are_unclaimed_of(seat, returns.get(seat) else [], later) }
}

spec fn are_unclaimed_of(seat: SeatReturn, times: [Moment], later: [Entry]) -> Bool {
  closing_return(later, seat, times.size) is none and every newer in 0..times.size {
    closing_return(later, seat, newer)?.at == times[times.size - 1 - newer]
  }
}

proof fn older_checkout_is_closed_later(later: [Entry], seat: SeatReturn, newer: Int) {
  require newer >= 0
  claim if closing_return(later, seat, newer) is none {
    closing_return(later, seat, newer + 1) is none
  }

  if not later.is_empty() {
    if newer > 0 { older_checkout_is_closed_later(later[1..], seat, newer - 1) }
    older_checkout_is_closed_later(later[1..], seat, newer)
    older_checkout_is_closed_later(later[1..], seat, newer + 1)
  }
}

proof fn open_checkouts_get_different_returns(later: [Entry], seat: SeatReturn, a: Int, b: Int) {
  require later.all_distinct(entry => (entry.at, entry.line)), 0 <= a < b
  claim closing_return(later, seat, a) is none
    or closing_return(later, seat, a) != closing_return(later, seat, b)

  if not later.is_empty() {
    if a > 0 {
      open_checkouts_get_different_returns(later[1..], seat, a - 1, b - 1)
    }

    open_checkouts_get_different_returns(later[1..], seat, a, b)
    open_checkouts_get_different_returns(later[1..], seat, a + 1, b + 1)
  }
}

proof fn later_checkout_keeps_its_return(later: [Entry], seat: SeatReturn, newer: Int, index: Int) {
  require later.all_distinct(entry => (entry.at, entry.line)), newer >= 0, 0 <= index < later.size
  claim return_of(later, index) is none
    or return_of(later, index) != closing_return(later, seat, newer)

  if index == 0 {
    open_checkouts_get_different_returns(later[1..], seat, 0, newer + 1)
  } else {
    prove return_of(later, index) == return_of(later[1..], index - 1)
    if newer > 0 {
      later_checkout_keeps_its_return(later[1..], seat, newer - 1, index - 1)
    }

    later_checkout_keeps_its_return(later[1..], seat, newer, index - 1)
    later_checkout_keeps_its_return(later[1..], seat, newer + 1, index - 1)
  }
}
