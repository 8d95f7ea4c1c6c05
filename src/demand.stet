// Turns what happened into what people wanted: their sessions, and the seats they were refused.
part proofs/demand

import ./assumptions { Assumptions, Length }
import ./attempts { Attempt, Part }
import ./events { Name, Period }
import ./history { History }
import ./medians { median_lengths }
import ./seats { People, Stay }
import ./sessions { Session }

// `attempt` is what's reported if a replay has no seat for the stay.
pub data Ask { stay: Stay, attempt: Attempt, was_refused: Bool }
  where stay.start == attempt.first_try

// `asks` are in the order of their starts, and none is before `from`.
pub data Demand { from: Moment, asks: List<Ask>, retry_interval: Length }

// An ask, but for its person's number and the end that's guessed for a refused one.
spec type Source = ran(Attempt, Moment) | refused(Attempt)

spec fn Ask.source(self) -> Source {
  if @was_refused { :refused(@attempt) } else { :ran(@attempt, @stay.end) }
}

spec fn source_of(session: Session, period: Period) -> Source {
  Session { user, department, program, .. } = session
  at = if session.start < period.from { period.from } else { session.start }
  :ran(Attempt { user, department, program, first_try: at, last_try: at, tries: 1 }, session.end)
}

spec fn sources(frustrated: [Attempt], ran: [Session], period: Period) -> [Source] {
  frustrated.map(attempt => Source.refused(attempt))
    + ran.map(session => source_of(session, period))
}

spec fn tells_people_apart(asks: [Ask]) -> Bool {
  every a in asks {
    every b in asks {
      (a.stay.person == b.stay.person) == (a.attempt.user == b.attempt.user)
    }
  }
}

spec fn Ask.repeats(self, refused: Ask) -> Bool {
  @attempt.user == refused.attempt.user
    and @attempt.program == refused.attempt.program
    and (@stay.start > refused.stay.start or @stay.start == refused.stay.start and not @was_refused)
}

// The stay lasts until `latest`, or until that person next asks for the program, if that's sooner.
spec fn Ask.lasts_until_repeated(self, asks: [Ask], latest: Moment) -> Bool {
  @stay.end <= latest
    and (every other in asks {
      if other.repeats(self) { @stay.end <= other.stay.start }
    })
    and (@stay.end == latest
      or any other in asks { other.repeats(self) and @stay.end == other.stay.start })
}

// This spells out the rule, so that a slip in `usual_lengths` can't change the claims too.
spec fn Ask.usual_end(self, medians: Map<Text, Duration>, assumed: Assumptions) -> Moment {
  @stay.start + (medians.get(@attempt.program) else assumed.unreturned_length)
}

// Makes one ask for each session and each frustrated attempt.
pub fn of(found: History, period: Period) -> Demand {
  claim result.from == period.from and result.retry_interval == found.assumed.retry_interval
  claim is_permutation(
    result.asks.map(ask => ask.source()),
    sources(found.attempts(), found.sessions, period),
  )
  claim tells_people_apart(result.asks)
  claim result.asks.sorted((a, b) => (a.stay.start, a.was_refused) < (b.stay.start, b.was_refused))
  spec medians = median_lengths(found.sessions)
  claim every ask in result.asks {
    if ask.was_refused {
      ask.lasts_until_repeated(result.asks, ask.usual_end(medians, found.assumed))
    }
  }

  claim every program: Name { result.has_use_of(program) == found.has_use_of(program) }

  var asks = unordered_asks(found, period)

  // On a tie, a refusal comes first here, so that a checkout at the same moment ends it.
  asks.sort_by_int(ask => ask.stay.start.micros())
  end_refused_stays_at_next_ask(edit asks)

  // But a replay gives the seat to whoever really got it.
  asks.sort_by(ask => (ask.stay.start, ask.was_refused))
  Demand { from: period.from, asks, retry_interval: found.assumed.retry_interval }
}

// The frustrated attempts, each with a stay of the usual length, and then the sessions.
fn unordered_asks(found: History, period: Period) -> List<Ask> {
  claim result.map(ask => ask.source()) == sources(found.attempts(), found.sessions, period)
  claim tells_people_apart(result) and has_refusals_first(result)
  claim every ask in result {
    if ask.was_refused {
      ask.stay.end == ask.usual_end(median_lengths(found.sessions), found.assumed)
    }
  }

  claim every program: Name {
    (any ask in result { ask.attempt.program == program }) == found.has_use_of(program)
  }

  var asks = List<Ask>(), people = People()
  usual = found.assumed.usual_lengths(found.sessions)
  frustrated = found.attempts()
  for done, attempt in frustrated {
    invariant asks.map(ask => ask.source()) == sources(frustrated[..done], [], period)
    invariant tells_people_apart(asks)
      and every ask in asks { people.number_of(ask.attempt.user) == ask.stay.person }

    start = attempt.first_try
    stay = Stay {
      person: people.number(attempt.user),
      start,
      end: start + usual.of(attempt.program),
    }

    asks.push(Ask { stay, attempt, was_refused: true })
  }

  for done, session in found.sessions {
    invariant asks.map(ask => ask.source()) == sources(frustrated, found.sessions[..done], period)
    invariant tells_people_apart(asks)
      and every ask in asks { people.number_of(ask.attempt.user) == ask.stay.person }

    Session { user, department, program, end, .. } = session
    start = max(session.start, period.from)
    attempt = Attempt { user, department, program, first_try: start, last_try: start, tries: 1 }
    stay = Stay { person: people.number(user), start, end }
    asks.push(Ask { stay, attempt, was_refused: false })
  }

  prove every program: Name {
    (any ask in asks { ask.attempt.program == program }) == found.has_use_of(program)
  } by {
    asks_show_use(asks, frustrated, found, period, program)
  }

  asks
}

// From the time that a refused person asks for the program again, the log says what they wanted.
fn end_refused_stays_at_next_ask(edit asks: List<Ask>) {
  proved require tells_people_apart(asks) and has_refusals_first(asks)
  proved require asks.sorted((a, b) => a.stay.start.micros() < b.stay.start.micros())
  claim asks.map(ask => ask.source()) == (old asks).map(ask => ask.source())
  claim tells_people_apart(asks) and differ_only_in_ends(asks, old asks)
  claim every index, ask in asks {
    if ask.was_refused { ask.lasts_until_repeated(asks, (old asks)[index].stay.end) }
  }

  var next_start = Map<(Int, Text), Moment>()
  spec given = asks
  for index, edit ask in reverse asks {
    invariant every i in index..asks.size {
      if asks[i].was_refused { asks[i].lasts_until_repeated(given, given[i].stay.end) }
    }

    invariant are_next_starts(next_start, given, index)

    who: (Int, Text) = (ask.stay.person, ask.attempt.program)
    if ask.was_refused and next_start.get(who) is some(next) {
      ask.stay.end = min(ask.stay.end, next)
    }

    next_start[who] = ask.stay.start
  }
}

// Who would be turned away with no seats at all. A rate of refusals is a share of these.
pub fn Demand.all_attempts(self) -> List<Attempt> {
  claim attempts.is_folded_from(result, @asks.map(ask => ask.attempt), @retry_interval)

  var all = attempts.Attempts(@retry_interval)
  for done, ask in @asks {
    invariant all.added == @asks[..done].map(it => it.attempt)

    all.add(ask.attempt)
  }

  all.list
}

pub fn Demand.attempt_count(self) -> Size {
  claim result == @first_tries().size

  @all_attempts().size
}

pub spec fn Demand.attempt_count_in(self, part: Part) -> Int {
  attempts.count_in(@first_tries(), part)
}

// The first try of each of the attempts.
pub spec fn Demand.first_tries(self) -> [Attempt] {
  attempts.without_retries(@asks.map(ask => ask.attempt), @retry_interval)
}

pub spec fn Demand.has_use_of(self, program: Name) -> Bool {
  any ask in @asks { ask.attempt.program == program }
}

pub fn Demand.has_use_of_any(self, programs: [Name]) -> Bool {
  claim result == programs.any(program => @has_use_of(program))

  listed = Set.of(programs)
  @asks.any(ask => listed.has(ask.attempt.program))
}

// Returns the programs that nobody asked for, each once, in the order in which they're first
// listed.
pub fn Demand.unused_among(self, programs: [Name]) -> List<Name> {
  claim every name: Name {
    result.has(name) == (programs.has(name) and not @has_use_of(name))
  }

  claim are_in_first_order(result, programs)

  var used = Set<Name>()
  for ask in @asks { used.add(ask.attempt.program) }
  Set.of(programs).keys().filter(program => not used.has(program))
}

// The names are in the order of their first places in `listed`, so none is repeated.
pub spec fn are_in_first_order(names: [Name], listed: [Name]) -> Bool {
  names.sorted((a, b) => (listed.find(a) else 0) < (listed.find(b) else 0))
}
