// Turns what happened into what people wanted: their sessions, and the seats they were refused.
import ./attempts { Attempt }
import ./events { Period }
import ./history { History, Length }
import ./seats { People, Stay }
import ./sessions { Session }

// `attempt` is what's reported if a replay has no seat for the stay.
pub data Ask { stay: Stay, attempt: Attempt, was_refused: Bool }
  where stay.start == attempt.first_try

// `asks` are in the order of their starts, and none is before `from`.
pub data Demand { from: Moment, asks: List<Ask>, retry_interval: Length }

// An ask, but for its person's number and the end that's guessed for a refused one.
spec type Source = ran(Attempt, Moment) | refused(Attempt)

spec fn Ask.source(self) -> Source {
  if @was_refused { :refused(@attempt) } else { :ran(@attempt, @stay.end) }
}

spec fn source_of(session: Session, period: Period) -> Source {
  Session { user, department, program, .. } = session
  at = if session.start < period.from { period.from } else { session.start }
  :ran(Attempt { user, department, program, first_try: at, last_try: at, tries: 1 }, session.end)
}

spec fn sources(frustrated: [Attempt], ran: [Session], period: Period) -> [Source] {
  frustrated.map(attempt => Source.refused(attempt))
    + ran.map(session => source_of(session, period))
}

spec fn tells_people_apart(asks: [Ask]) -> Bool {
  every a in asks {
    every b in asks {
      (a.stay.person == b.stay.person) == (a.attempt.user == b.attempt.user)
    }
  }
}

// Makes one ask for each session and each frustrated attempt.
pub fn of(found: History, period: Period) -> Demand {
  claim result.from == period.from and result.retry_interval == found.assumed.retry_interval
  claim is_permutation(
    result.asks.map(ask => ask.source()),
    sources(found.attempts(), found.sessions, period),
  )
  claim tells_people_apart(result.asks)
  claim result.asks.sorted((a, b) => (a.stay.start, a.was_refused) < (b.stay.start, b.was_refused))

  var asks = unordered_asks(found, period)
  spec unordered = asks

  // On a tie, a refusal comes first here, so that a checkout at the same moment ends it.
  asks.sort_by_int(ask => ask.stay.start.micros())
  proof permutation_map(asks, unordered, ask => ask.source())
  end_refused_stays_at_next_ask(edit asks)
  spec ended = asks

  // But a replay gives the seat to whoever really got it.
  asks.sort_by(ask => (ask.stay.start, ask.was_refused))
  proof permutation_map(asks, ended, ask => ask.source())
  Demand { from: period.from, asks, retry_interval: found.assumed.retry_interval }
}

// The frustrated attempts, each with a stay of the usual length, and then the sessions.
fn unordered_asks(found: History, period: Period) -> List<Ask> {
  claim result.map(ask => ask.source()) == sources(found.attempts(), found.sessions, period)
  claim tells_people_apart(result)

  var asks = List<Ask>(), people = People()
  usual = median_lengths(found.sessions)
  frustrated = found.attempts()
  for done, attempt in frustrated {
    invariant asks.map(ask => ask.source()) == sources(frustrated[..done], [], period)
    invariant tells_people_apart(asks)
      and every ask in asks { people.number_of(ask.attempt.user) == ask.stay.person }

    start = attempt.first_try
    length = usual.get(attempt.program) else found.assumed.unreturned_length
    stay = Stay { person: people.number(attempt.user), start, end: start + length }
    asks.push(Ask { stay, attempt, was_refused: true })
  }

  for done, session in found.sessions {
    invariant asks.map(ask => ask.source()) == sources(frustrated, found.sessions[..done], period)
    invariant tells_people_apart(asks)
      and every ask in asks { people.number_of(ask.attempt.user) == ask.stay.person }

    Session { user, department, program, end, .. } = session
    start = max(session.start, period.from)
    attempt = Attempt { user, department, program, first_try: start, last_try: start, tries: 1 }
    stay = Stay { person: people.number(user), start, end }
    asks.push(Ask { stay, attempt, was_refused: false })
  }

  asks
}

// By program, of the sessions that were returned. Of two in the middle, this takes the longer.
fn median_lengths(all: [Session]) -> Map<Text, Duration> {
  var lengths = Map<Text, List<Duration>>()
  for session in all {
    if session.is_estimated { continue }
    lengths.get_or_insert(session.program, []).push(session.end - session.start)
  }

  Map.of_pairs(lengths.map((program, own) => (program, own.sorted()[own.size / 2])))
}

// From the time that a refused person asks for the program again, the log says what they wanted.
fn end_refused_stays_at_next_ask(edit asks: List<Ask>) {
  claim asks.map(ask => ask.source()) == (old asks).map(ask => ask.source())
  claim if tells_people_apart(old asks) { tells_people_apart(asks) }

  var next_start = Map<(Int, Text), Moment>()
  for edit ask in reverse asks {
    who: (Int, Text) = (ask.stay.person, ask.attempt.program)
    if ask.was_refused and next_start.get(who) is some(next) {
      ask.stay.end = min(ask.stay.end, next)
    }

    next_start[who] = ask.stay.start
  }
}

// How many refusals there would be with no seats at all. A rate of refusals is a share of this.
pub fn Demand.attempt_count(self) -> Size {
  var all = attempts.Attempts(@retry_interval)
  for ask in @asks { all.add(ask.attempt) }
  all.list.size
}
