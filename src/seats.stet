// A license's seats as time passes. A seat is held by a person, so their overlapping stays share
// it.

// A person wants a seat from `start` up to, but not including, `end`.
pub data Stay { person: Int, start: Moment, end: Moment }

// Numbers people, since a search for the smallest count looks each one up very many times.
pub type People { numbers: Map<Text, Int> = Map() }
  claim every _, number in @numbers { number < @numbers.size }
  claim @numbers.values().all_distinct(number => number)

pub fn People.new() -> People { People {} }

pub spec fn People.number_of(self, user: Text) -> Int? { @numbers.get(user) }

pub fn People.number(edit self, user: Str) -> Int {
  claim @number_of(user) == result
  claim every other: Text {
    other == user
      or @number_of(other) == (old self).number_of(other) and @number_of(other) != result
  }

  claim (old self).number_of(user) is none or (old self).number_of(user) == result

  @numbers.get_or_insert(user, @numbers.size)
}

pub const unlimited: Size = 1 << 56

pub type Seats {
  pub readonly count: Size,
  pub readonly now: Moment,
  full_until: Moment,  // No seat is free before this.
  held_until: Map<Int, Moment> = Map(),  // By person.
  ending: Heap<Stay> = Heap(),  // The stays that have a seat, soonest end first.
  pub readonly seated: ProofOnly<List<Stay>> = proof_only([]),  // Every stay that was admitted.
}
  // At no time, past or to come, are more people seated than there are seats.
  claim every at: Moment { people_at(@seated, at).size <= @count }
  claim @held_until.size <= @count
  claim every stay in @seated {
    stay.end <= @now or @held_until.get(stay.person) is some(until) and stay.end <= until
  }
  // A seat is only held for a stay that was admitted, and that will free it.
  claim every person, until in @held_until {
    any stay in @ending.items() { stay.person == person and stay.end == until }
  }
  claim every stay in @ending.items() { @seated.has(stay) }
  claim every stay in @seated { stay.start <= @now }
  claim is_heap(@ending.items(), ends_sooner)
  claim every at: Moment {
    if @now <= at < @full_until { people_at(@seated, at).size >= @count }
  }

// The people with a stay that covers this moment, each listed once.
pub spec fn people_at(stays: [Stay], at: Moment) -> [Int] {
  claim result.all_distinct(person => person)
  claim every stay in stays {
    if stay.start <= at < stay.end { result.has(stay.person) }
  }

  claim every person in result {
    any stay in stays { stay.person == person and stay.start <= at < stay.end }
  }

  last = stays.last() else return []
  others = people_at(stays[..stays.size - 1], at)
  if last.start <= at < last.end and not others.has(last.person) {
    others + [last.person]
  } else {
    others
  }
}

// Whether a license that has seated those stays can seat one more.
pub spec fn has_room(seated: [Stay], count: Int, stay: Stay) -> Bool {
  present = people_at(seated, stay.start)
  present.has(stay.person) or present.size < count
}

pub fn Seats.new(count: Size, now: Moment) -> Seats {
  Seats { count, now, full_until: if count == 0 { now + forever } else { now } }
}

pub fn Seats.add_seat(edit self) {
  claim @count == old @count + 1 and @seated == old @seated

  @count += 1
  @full_until = @now
}

pub fn Seats.in_use(self) -> Size { @held_until.size }

pub fn Seats.is_held_by(self, person: Int, at: Moment) -> Bool {
  require at >= @now
  claim result == people_at(@seated, at).has(person)

  @held_until.get(person) is some(until) and at < until
}

fn ends_sooner(a: Stay, b: Stay) -> Bool { a.end < b.end }

// This is much quicker than moving the time on to see. If it's false, the seats may still be full.
pub fn Seats.is_surely_full(self, at: Moment) -> Bool {
  claim if result { people_at(@seated, at).size >= @count }

  @now <= at < @full_until
}

// Moves the time on, and frees the seats of those who have left.
pub fn Seats.advance(edit self, to: Moment) {
  require to >= @now
  claim @now == to and @seated == old @seated
  claim @in_use() == people_at(@seated, to).size
  claim every person: Int {
    @held_until.has(person) == people_at(@seated, to).has(person)
  }

  @now = to
  while @ending.peek() is some(stay) and stay.end <= to {
    person = stay.person
    @ending.pop(ends_sooner)
    if @held_until.get(person) is some(until) and until <= to { @held_until.swap_remove(person) }
  }

  proof heap_root_is_minimum(@ending.items(), ends_sooner)
  prove every person, until in @held_until { until > to and people_at(@seated, to).has(person) }
  proof pigeonhole(people_at(@seated, to), person => person, @held_until.keys())
  proof pigeonhole(@held_until.keys(), person => person, people_at(@seated, to))
  if @held_until.size == @count and @ending.peek() is some(next) {
    prove every _, until in @held_until { until >= next.end }
    prove every at: Moment {
      if to <= at < next.end { people_at(@seated, at).size >= @count }
    } by {
      if to <= at < next.end {
        pigeonhole(@held_until.keys(), person => person, people_at(@seated, at))
      }
    }

    @full_until = next.end
  }
}

// Returns false if the person has no seat, and none is free.
pub fn Seats.admit(edit self, stay: Stay) -> Bool {
  require stay.start >= @now
  claim result == has_room(old @seated, @count, stay)
  claim @seated == if result { old @seated + [stay] } else { old @seated }
  claim every at: Moment {
    people_at(@seated, at).size <= max(people_at(old @seated, at).size, @in_use())
  }

  @advance(stay.start)
  if @held_until.size >= @count and not @held_until.has(stay.person) { return false }
  @held_until[stay.person] = max(@held_until.get(stay.person) else stay.end, stay.end)
  @ending.push(stay, ends_sooner)
  @seated = proof_only(@seated + [stay])
  prove every at: Moment {
    people_at(@seated, at).size <= max(people_at(old @seated, at).size, @held_until.size)
  } by {
    if at >= stay.start {
      pigeonhole(people_at(@seated, at), person => person, @held_until.keys())
    }
  }

  true
}
