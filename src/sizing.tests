import ./limits { Percent }
import ./replay
import ./samples { User, Visit, demand_of, session }

const matlab = License { programs: ["matlab"], seats: 0 }
const bundle = License { programs: ["matlab", "stata"], seats: 1 }

fn at_most(count: Size, department_share: Percent? = none) -> Limits {
  Limits { goal: :max_refusals(count), department_share }
}

fn refusals(wanted: Demand, licenses: [License], index: Size, count: Size) -> Int {
  replay.run(wanted, with_seats(licenses, index, count)).turned_away.size
}

test "no demand needs no seats" {
  expect fewest_seats(demand_of([], []), [matlab], 0, at_most(0)) == 0
}

test "the smallest count is found even if the next one up is worse" {
  // With no Matlab seat, Ann holds the bundle's, and Bo is turned away. With one, Bo gets it and
  // keeps both Cy and Di out.
  ran = [
    session("ann", 0, 2),
    session("bo", 1, 60, "stata"),
    session("cy", 10, 11, "stata"),
    session("di", 20, 21, "stata"),
  ]
  wanted = demand_of(ran, [])
  expect refusals(wanted, [matlab, bundle], 0, 1) == 2
  expect fewest_seats(wanted, [matlab, bundle], 0, at_most(1)) == 0
  expect fewest_seats(wanted, [matlab, bundle], 0, at_most(0)) is none
  expect fewest_seats(wanted, [matlab, bundle], 1, at_most(0)) == 2
}

test "the search agrees with a full replay of every count" (visits: List<Visit>) {
  wanted = samples.demand_of_visits(visits)
  for index in 0..2 {
    by_count =
      List.filled_by(User.all.size + 2, count => refusals(wanted, [matlab, bundle], index, count))
    for limit in 0..6 {
      expect fewest_seats(wanted, [matlab, bundle], index, at_most(limit))
        == by_count.find_where(it => it <= limit)
    }
  }
}

test "a department with no attempts of its own is allowed no refusals" {
  // With no seats, Ann's second session is a retry of her first, which was for physics.
  ran = [session("ann", 0, 1), session("bo", 2, 9), session("ann", 3, 4, department: "biology")]
  wanted = demand_of(ran, [])
  expect fewest_seats(wanted, [matlab], 0, at_most(1)) == 1
  expect fewest_seats(wanted, [matlab], 0, at_most(1, department_share: 100)) == 2
}

test "with a department limit, the search agrees with a full replay of every count" (
  visits: List<Visit>,
  share: Percent,
) {
  wanted = samples.demand_of_visits(visits)
  for index in 0..2 {
    by_count = List.filled_by(User.all.size + 2, count => {
      replay.run(wanted, with_seats([matlab, bundle], index, count)).turned_away
    })

    for limit in [0, 2, 5, 1_000] {
      expect fewest_seats(wanted, [matlab, bundle], index, at_most(limit, share))
        == by_count.find_where(it => it.size <= limit and samples.is_fair(it, wanted, share))
    }
  }
}
