part of demand

// Of one person's asks for a program at one moment, only the first can be a refused one.
spec fn has_refusals_first(asks: [Ask]) -> Bool {
  every later in 0..asks.size {
    every earlier in 0..later {
      (a, b) = (asks[earlier], asks[later])
      if a.attempt.user == b.attempt.user
          and a.attempt.program == b.attempt.program
          and a.stay.start == b.stay.start {
        not b.was_refused
      }
    }
  }
}

spec fn differ_only_in_ends(asks: [Ask], given: [Ask]) -> Bool {
  asks.size == given.size and every index, ask in asks {
    ask.attempt == given[index].attempt
      and ask.was_refused == given[index].was_refused
      and ask.stay.person == given[index].stay.person
      and (ask.was_refused or ask.stay.end == given[index].stay.end)
  }
}

// For each person and program, `starts` has the first start in `asks[from..]`.
spec fn are_next_starts(starts: Map<(Int, Text), Moment>, asks: [Ask], from: Size) -> Bool {
  (every i in from..asks.size {
    starts.get((asks[i].stay.person, asks[i].attempt.program)) is some(next)
      and next <= asks[i].stay.start
  })
    and every who, next in starts {
      any i in from..asks.size {
        asks[i].stay.person == who.0
          and asks[i].attempt.program == who.1
          and asks[i].stay.start == next
      }
    }
}

spec fn Source.is_for(self, program: Name) -> Bool {
  match self {
    :ran(attempt, _) => attempt.program == program
    :refused(attempt) => attempt.program == program
  }
}

// Folding retries loses no program, so a program has an ask just if it was run or refused.
proof fn asks_show_use(
  asks: [Ask],
  frustrated: [Attempt],
  found: History,
  period: Period,
  program: Name,
) {
  require asks.map(ask => ask.source()) == sources(frustrated, found.sessions, period)
  require attempts.is_folded_from(frustrated, found.refusals, found.assumed.retry_interval)
  claim (any ask in asks { ask.attempt.program == program }) == found.has_use_of(program)

  prove asks.any(it => it.attempt.program == program)
    == asks.map(ask => ask.source()).any(it => it.is_for(program))
}
