// Turns what happened into what people wanted: their sessions, and the seats they were refused.
import ./attempts { Attempt }
import ./events { Period }
import ./history { History, Length }
import ./seats { People, Stay }
import ./sessions { Session }

// `attempt` is what's reported if a replay has no seat for the stay.
pub data Ask { stay: Stay, attempt: Attempt, was_refused: Bool }
  where stay.start == attempt.first_try

// `asks` are in the order of their starts, and none is before `from`.
pub data Demand { from: Moment, asks: List<Ask>, retry_interval: Length }

pub fn of(found: History, period: Period) -> Demand {
  var asks = List<Ask>(), people = People()
  usual = median_lengths(found.sessions)
  for attempt in take found.attempts() {
    start = attempt.first_try
    length = usual.get(attempt.program) else found.assumed.unreturned_length
    stay = Stay { person: people.number(attempt.user), start, end: start + length }
    asks.push(Ask { stay, attempt, was_refused: true })
  }

  for session in found.sessions {
    Session { user, department, program, end, .. } = session
    start = max(session.start, period.from)
    attempt = Attempt { user, department, program, first_try: start, last_try: start, tries: 1 }
    stay = Stay { person: people.number(user), start, end }
    asks.push(Ask { stay, attempt, was_refused: false })
  }

  // On a tie, a refusal comes first here, so that a checkout at the same moment ends it.
  asks.sort_by_int(ask => ask.stay.start.micros())
  end_refused_stays_at_next_ask(edit asks)

  // But a replay gives the seat to whoever really got it.
  asks.sort_by(ask => (ask.stay.start, ask.was_refused))
  Demand { from: period.from, asks, retry_interval: found.assumed.retry_interval }
}

// By program, of the sessions that were returned. Of two in the middle, this takes the longer.
fn median_lengths(all: [Session]) -> Map<Text, Duration> {
  var lengths = Map<Text, List<Duration>>()
  for session in all {
    if session.is_estimated { continue }
    lengths.get_or_insert(session.program, []).push(session.end - session.start)
  }

  Map.of_pairs(lengths.map((program, own) => (program, own.sorted()[own.size / 2])))
}

// From the time that a refused person asks for the program again, the log says what they wanted.
fn end_refused_stays_at_next_ask(edit asks: List<Ask>) {
  var next_start = Map<(Int, Text), Moment>()
  for edit ask in reverse asks {
    who: (Int, Text) = (ask.stay.person, ask.attempt.program)
    if ask.was_refused and next_start.get(who) is some(next) {
      ask.stay.end = min(ask.stay.end, next)
    }

    next_start[who] = ask.stay.start
  }
}

// How many refusals there would be with no seats at all. A rate of refusals is a share of this.
pub fn Demand.attempt_count(self) -> Size {
  var all = attempts.Attempts(@retry_interval)
  for ask in @asks { all.add(ask.attempt) }
  all.list.size
}
