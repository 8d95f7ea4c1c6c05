import ./samples { Visit, minute_of, refusal }

// Shows each attempt's first and last minute and its tries, with an interval of 5 minutes.
fn folded(refusals: [Attempt]) -> Text {
  fold(refusals, 5m)
    .map(it => "{minute_of(it.first_try)}-{minute_of(it.last_try)}x{it.tries}")
    .join(" ")
}

test "a retry within the interval of the one before is the same attempt" {
  expect folded([]) == ""
  expect folded([refusal(0), refusal(0), refusal(5), refusal(10)]) == "0-10x4"
  expect folded([refusal(0), refusal(6), refusal(7)]) == "0-0x1 6-7x2"
}

test "another person or program is another attempt" {
  mixed = [refusal(0), refusal(1, user: "bo"), refusal(2, program: "stata"), refusal(3)]
  expect folded(mixed) == "0-3x2 1-1x1 2-2x1"
}

test "an attempt begins at each refusal that isn't a retry" (visits: List<Visit>) {
  tries = visits.sorted_by(it => it.start)
  var expected = List<(Int, Name, Name)>()
  for index, next in tries {
    is_retry = tries[..index].any(
      it => it.user == next.user and it.program == next.program and next.start - it.start <= 5
    )
    if not is_retry {
      expected.push((next.start, next.user.name, next.program.name))
    }
  }

  found = fold(tries.map(it => refusal(it.start, it.user.name, it.program.name)), 5m)
  expect found.map(it => (minute_of(it.first_try), it.user, it.program)) == expected
  expect found.sum(it => it.tries) == tries.size
}

test "each attempt has the number and the last of its own tries" (visits: List<Visit>) {
  tries = visits.sorted_by(it => it.start)
  found = fold(tries.map(it => refusal(it.start, it.user.name)), 5m)
  for index, attempt in found {
    next = found[index + 1..].first_where(it => it.user == attempt.user)
    own = tries
      .filter(it => it.user.name == attempt.user)
      .map(it => samples.minute(it.start))
      .filter(at => at >= attempt.first_try and not (next is some(later) and at >= later.first_try))
    expect attempt.tries == own.size and own.last() == attempt.last_try
  }
}
