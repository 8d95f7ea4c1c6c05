import ./samples { User, Visit, minute, minute_of }

const first_hour = Period { from: minute(0), to: minute(60) }

fn most_people(overlapping: [Session]) -> Int { peaks(overlapping, first_hour, 1h)[0].people }

test "a seat is free at the moment of its return, and one person holds only one" {
  expect most_people([]) == 0
  expect most_people([samples.session("ann", 0, 10), samples.session("bo", 10, 20)]) == 1
  expect most_people([samples.session("ann", 0, 10), samples.session("ann", 5, 20)]) == 1
}

test "a session that ends as it starts still needs a seat" {
  expect most_people([samples.session("ann", 0, 10), samples.session("bo", 5, 5)]) == 2
}

test "peaks agree with a count of people at each minute" (visits: List<Visit>) {
  overlapping = visits
    .map(it => samples.session(it.user.name, it.start - 5, it.start - 4 + it.length))
    .filter(it => it.end > minute(0))
    .sorted_by(it => it.start)
  counts = List.filled_by(60, at => User.all.count(user => {
    overlapping.any(it => it.user == user.name and it.start <= minute(at) < it.end)
  }))

  found = peaks(overlapping, first_hour, 7m)
  expect found.size == 9
  for index, peak in found {
    step = counts[index * 7..].first_items(7)
    expect peak.from == minute(index * 7) and step.max() == peak.people
    expect step.find(peak.people) == minute_of(peak.at) - index * 7
  }
}
