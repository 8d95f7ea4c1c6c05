import ./events { Name }
import ./limits { Percent }
import ./replay
import ./samples { Few, Program, Visit, demand_of, offered, owned, session }

test "a seat that the budget allows isn't bought if it turns more people away" {
  ran = [
    session("ann", 0, 30),
    session("bo", 10, 480, "stata"),
    session("cy", 60, 90, "stata"),
    session("di", 120, 150, "stata"),
  ]
  candidates = [offered(["matlab"], [(1, each(0, 100))]), owned(["matlab", "stata"], 1)]
  plan = best(demand_of(ran, []), candidates, Limits { goal: :budget(100) })
  expect plan is some(it) and it.counts() == [0, 1] and it.price == 0 and it.refusals == 1
}

test "a larger offer is taken if it's cheaper, and a smaller one if they cost the same" {
  wanted = demand_of([session("ann", 0, 30)], [])
  goal: Goal = each(:max_refusals(0), :budget(100))
  for (price_of_nine, seats) in [(49, 9), (50, 2)] {
    candidates = [offered(["matlab"], [(9, price_of_nine), (2, 50), (1, 60)])]
    expect best(wanted, candidates, Limits { goal })?.counts() == [seats]
  }
}

type Programs = List<Program> where 1 <= it.size <= 2

// If it isn't owned, `prices` has those of 3, 1 and 2 seats, where they're on offer. With so
// few prices, many mixes tie.
data Drawn { programs: Programs, owned: Few?, prices: (Few?, Few?, Few?) }

fn Drawn.names(self) -> List<Name> { @programs.map(it => it.name) }

fn Drawn.offers(self) -> List<(Int, Int)> {
  [(3, @prices.0), (1, @prices.1), (2, @prices.2)].filter_map(
    ((count, price)) => (count, Int(try price))
  )
}

fn Drawn.candidate(self) -> Candidate {
  if @owned is some(count) { owned(@names(), count) } else { offered(@names(), @offers()) }
}

fn Drawn.price_of(self, count: Int) -> Int? {
  if @owned is some(own) {
    return if count == own { 0 } else { none }
  }

  if count == 0 { 0 } else { @offers().first_where(it => it.0 == count)?.1 }
}

data Judged { counts: List<Size>, price: Int, refusals: Int, is_fair: Bool }

// Replays each mix in full, in the order of their counts.
fn judge_all(wanted: Demand, drawn: [Drawn; 3], share: Percent) -> List<Judged> {
  var judged = List<Judged>()
  for number in 0..64 {
    counts: List<Size> = [number / 16, number / 4 % 4, number % 4]
    prices = [0, 1, 2].filter_map(index => drawn[index].price_of(counts[index]))
    if prices.size < 3 { continue }
    licenses = [0, 1, 2].map(it => License { programs: drawn[it].names(), seats: counts[it] })
    turned_away = replay.run(wanted, licenses).turned_away
    is_fair = samples.is_fair(turned_away, wanted, share)
    judged.push(Judged { counts, price: prices.sum(), refusals: turned_away.size, is_fair })
  }

  judged
}

test "the search agrees with a full replay of every mix" (
  visits: List<Visit>,
  drawn: [Drawn; 3],
  share: Percent,
) {
  set_time_limit(2m)
  wanted = samples.demand_of_visits(visits)
  candidates = drawn.map(it => it.candidate())
  judged = judge_all(wanted, drawn, share)
  for department_share in [none, some(share)] {
    fair = judged.filter(it => it.is_fair or department_share is none)
    for most in 0..7 {
      // A sort keeps the order of those that tie.
      cheapest = fair.filter(it => it.refusals <= most).sorted_by(it => (it.price, it.refusals))
      fewest = fair.filter(it => it.price <= most).sorted_by(it => (it.refusals, it.price))
      for (goal, ranked) in [(Goal.max_refusals(most), cheapest), (Goal.budget(most), fewest)] {
        plan = best(wanted, candidates, Limits { goal, department_share })
        expect plan.map(it => (it.counts(), it.price, Int(it.refusals)))
          == ranked.first().map(it => (it.counts, it.price, it.refusals))
      }
    }
  }
}
