// Folds a person's repeated refusals into one frustrated attempt. Reports and replays both count
// refusals this way.
import ./events { Name }

// One person's run of refusals for one program.
pub data Attempt {
  user: Name,
  department: Name,
  program: Name,
  first_try: Moment,
  last_try: Moment,
  tries: Int,
} where first_try <= last_try

pub type Attempts {
  pub readonly retry_interval: Duration,
  pub readonly list: List<Attempt> = [],
  latest: Map<(Text, Text), Size> = Map(),  // A place in `list`, by user and program.
  pub readonly added: ProofOnly<List<Attempt>> = proof_only([]),
} where retry_interval >= 0s
  claim are_apart(@list, @retry_interval)
  claim is_folded_from(@list, @added, @retry_interval)
  claim every who, index in @latest {
    index < @list.size and @list[index].user == who.0 and @list[index].program == who.1
  }
  claim every index, attempt in @list {
    @latest.get((attempt.user, attempt.program)) is some(latest) and latest >= index
  }

// One person's attempts at a program are more than the interval apart.
pub spec fn are_apart(list: [Attempt], interval: Duration) -> Bool {
  every later in 0..list.size {
    every earlier in 0..later {
      if is_same_asker(list[earlier], list[later]) {
        list[later].first_try - list[earlier].last_try > interval
      }
    }
  }
}

// The refusals that aren't retries, since that person has none at that program within the interval
// before them.
pub spec fn without_retries(refusals: [Attempt], interval: Duration) -> [Attempt] {
  claim result.size <= refusals.size and every refused in result { refusals.has(refused) }

  last = refusals.last() else return []
  earlier = refusals[..refusals.size - 1]
  others = without_retries(earlier, interval)
  if retries_any(earlier, last, interval) { others } else { others + [last] }
}

pub spec fn retries_any(earlier: [Attempt], refused: Attempt, interval: Duration) -> Bool {
  any other in earlier {
    is_same_asker(other, refused) and refused.first_try - other.last_try <= interval
  }
}

// The list has one attempt for each refusal that isn't a retry. Each ends at one of that person's
// tries, and no try is lost.
pub spec fn is_folded_from(list: [Attempt], refusals: [Attempt], interval: Duration) -> Bool {
  firsts = without_retries(refusals, interval)
  list.size == firsts.size
    and (every index, attempt in list { begins_as(attempt, firsts[index]) })
    and (every attempt in list { ends_at_one_of(refusals, attempt) })
    and (every refused in refusals { reports(list, refused) })
    and list.sum(it => it.tries) == refusals.sum(it => it.tries)
}

spec fn begins_as(attempt: Attempt, refused: Attempt) -> Bool {
  is_same_asker(attempt, refused)
    and attempt.department == refused.department
    and attempt.first_try == refused.first_try
}

spec fn ends_at_one_of(refusals: [Attempt], attempt: Attempt) -> Bool {
  any refused in refusals {
    is_same_asker(attempt, refused) and attempt.last_try == refused.last_try
  }
}

// The list has an attempt by that person at that program, which lasts to the end of those tries.
pub spec fn reports(list: [Attempt], refused: Attempt) -> Bool {
  any attempt in list {
    is_same_asker(attempt, refused) and refused.last_try <= attempt.last_try
  }
}

pub spec fn is_same_asker(a: Attempt, b: Attempt) -> Bool {
  a.user == b.user and a.program == b.program
}

pub fn Attempts.new(retry_interval: Duration) -> Attempts { Attempts { retry_interval } }

// Adds tries that were refused. They have to be added in the order of their first tries.
pub fn Attempts.add(edit self, refused: Attempt) {
  spec is_retry = (old @list).any(
    earlier => is_same_asker(earlier, refused)
      and refused.first_try - earlier.last_try <= old @retry_interval
  )
  claim @list.size == old @list.size + if is_retry { 0 } else { 1 }
  claim @list.sum(it => it.tries) == (old @list).sum(it => it.tries) + refused.tries
  claim reports(@list, refused) and every earlier in old @list { reports(@list, earlier) }
  claim @added == old @added + [refused]

  prove retries_any(@added, refused, @retry_interval) == is_retry
  prove (@added + [refused])[..@added.size] == @added
  @added = proof_only(@added + [refused])
  who: (Text, Text) = (refused.user, refused.program)
  if @latest.get(who) is some(index)
      and refused.first_try - @list[index].last_try <= @retry_interval {
    @list[index].last_try = max(@list[index].last_try, refused.last_try)
    @list[index].tries += refused.tries
  } else {
    @latest[who] = @list.size
    @list.push(refused)
  }
}

// `refusals` have to be in the order of time.
pub fn fold(refusals: [Attempt], retry_interval: Duration) -> List<Attempt> {
  claim are_apart(result, retry_interval)
  claim result.sum(it => it.tries) == refusals.sum(it => it.tries)
  claim is_folded_from(result, refusals, retry_interval)

  var folded = Attempts(retry_interval)
  for done, refused in refusals {
    invariant folded.added == refusals[..done]

    folded.add(refused)
  }

  folded.list
}

// A part of the demand that can have a limit of its own.
pub spec type Part = department(Text) | programs(List<Name>)

pub spec fn Part.has(self, attempt: Attempt) -> Bool {
  match self {
    :department(name) => attempt.department == name
    :programs(names) => names.has(attempt.program)
  }
}

pub spec fn count_in(list: [Attempt], part: Part) -> Int {
  list.count(attempt => part.has(attempt))
}

// A department with none is left out.
pub fn count_by_department(list: [Attempt]) -> Map<Text, Int> {
  claim every name: Text {
    (result.get(name) else 0) == count_in(list, :department(name))
  }

  var counts = Map<Text, Int>()
  for attempt in list { counts.increment(attempt.department) }
  counts
}
