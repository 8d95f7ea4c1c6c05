// The licenses in which each person has a seat, so that a replay needn't ask every license.
import ./seats { Stay }

// `license` is a place in the list of licenses.
data Hold { license: Size, until: Moment }

// A person has at most one hold for each license. Those that ended by `now` may be forgotten.
pub type Holds { pub readonly now: Moment, by_person: List<List<Hold>> = [] }

pub fn Holds.new(now: Moment) -> Holds {
  claim every person: Int, license: Int, at: Moment { not result.has(person, license, at) }

  Holds { now }
}

pub spec fn Holds.has(self, person: Int, license: Int, at: Moment) -> Bool {
  own = @by_person.get(person) else return false
  any hold in own { hold.license == license and at < hold.until }
}

// Returns the earliest of these licenses in which the person has a seat when the stay starts.
pub fn Holds.first_among(self, licenses: [Size], stay: Stay) -> Size? {
  require stay.start >= @now
  claim if result is some(first) { licenses.has(first) and @has(stay.person, first, stay.start) }
  claim every license in licenses {
    if @has(stay.person, license, stay.start) { result is some(first) and first <= license }
  }

  own = try @by_person.get(stay.person)
  var first: Size? = none
  for hold in own {
    if stay.start < hold.until and licenses.has(hold.license) {
      first = min(first else hold.license, hold.license)
    }
  }

  first
}

pub fn Holds.add(edit self, license: Size, stay: Stay) {
  require stay.start >= @now
  claim @now == stay.start
  claim every person: Int, other: Int, at: Moment {
    if at >= @now {
      @has(person, other, at)
        == ((old self).has(person, other, at)
          or person == stay.person and other == license and at < stay.end)
    }
  }

  @now = stay.start
  @by_person.grow_to(stay.person + 1, [])
  edit own = @by_person[stay.person]
  own.retain(hold => hold.until > stay.start)
  if own.find_where(hold => hold.license == license) is some(index) {
    own[index].until = max(own[index].until, stay.end)
  } else {
    own.push(Hold { license, until: stay.end })
  }
}
