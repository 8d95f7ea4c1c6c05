import ./samples { Minute, Program, User, demand_of, session }

const matlab = License { programs: ["matlab"], seats: 0 }
const bundle = License { programs: ["matlab", "stata"], seats: 1 }

fn refusals(wanted: Demand, licenses: [License], index: Size, count: Size) -> Int {
  replay.run(wanted, with_seats(licenses, index, count)).turned_away.size
}

test "a percentage never rounds up to another refusal" {
  expect Limit.percent(1).allowed(199) == 1 and Limit.percent(1).allowed(200) == 2
  expect Limit.percent(0.01).allowed(9_999) == 0 and Limit.percent(100).allowed(7) == 7
}

test "no demand needs no seats" { expect fewest_seats(demand_of([], []), [matlab], 0, 0) == 0 }

test "the smallest count is found even if the next one up is worse" {
  // With no Matlab seat, Ann holds the bundle's, and Bo is turned away. With one, Bo gets it and
  // keeps both Cy and Di out.
  ran = [
    session("ann", 0, 2),
    session("bo", 1, 60, "stata"),
    session("cy", 10, 11, "stata"),
    session("di", 20, 21, "stata"),
  ]
  wanted = demand_of(ran, [])
  expect refusals(wanted, [matlab, bundle], 0, 1) == 2
  expect fewest_seats(wanted, [matlab, bundle], 0, 1) == 0
  expect fewest_seats(wanted, [matlab, bundle], 0, 0) is none
  expect fewest_seats(wanted, [matlab, bundle], 1, 0) == 2
}

test "the search agrees with a full replay of every count" (
  drawn: List<(Minute, Minute, User, Program)>,
) {
  ran = drawn.map(
    ((start, length, user, program)) => session(user.name, start, start + length, program.name)
  )
  wanted = demand_of(ran.sorted_by(it => it.start), [])
  for index in 0..2 {
    by_count =
      List.filled_by(User.all.size + 2, count => refusals(wanted, [matlab, bundle], index, count))
    for limit in 0..6 {
      expect fewest_seats(wanted, [matlab, bundle], index, limit)
        == by_count.find_where(it => it <= limit)
    }
  }
}
