// Folds a person's repeated refusals into one frustrated attempt. Reports and replays both count
// refusals this way.

// One person's run of refusals for one program.
pub data Attempt {
  user: Text,
  department: Text,
  program: Text,
  first_try: Moment,
  last_try: Moment,
  tries: Int,
} where first_try <= last_try

pub type Attempts {
  pub readonly retry_interval: Duration,
  pub readonly list: List<Attempt> = [],
  latest: Map<(Text, Text), Size> = Map(),  // A place in `list`, by user and program.
} where retry_interval >= 0s

pub fn Attempts.new(retry_interval: Duration) -> Attempts { Attempts { retry_interval } }

// Adds tries that were refused. They have to be added in the order of their first tries.
pub fn Attempts.add(edit self, refused: Attempt) {
  who: (Text, Text) = (refused.user, refused.program)
  if @latest.get(who) is some(index)
      and refused.first_try - @list[index].last_try <= @retry_interval {
    @list[index].last_try = max(@list[index].last_try, refused.last_try)
    @list[index].tries += refused.tries
  } else {
    @latest[who] = @list.size
    @list.push(refused)
  }
}

// `refusals` have to be in the order of time.
pub fn fold(refusals: [Attempt], retry_interval: Duration) -> List<Attempt> {
  var folded = Attempts(retry_interval)
  for refused in refusals { folded.add(refused) }
  folded.list
}
