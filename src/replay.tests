import ./samples { SmallLicense, Visit, minute_of, refusal, session }
import ./sessions { Session }

fn refused(sessions: [Session], licenses: [License]) -> List<Text> {
  run(samples.demand_of(sessions, []), licenses).turned_away
    .map(it => "{it.user} {minute_of(it.first_try)}")
}

fn matlab(count: Size) -> License { License { programs: ["matlab"], seats: count } }

fn bundle(count: Size) -> License { License { programs: ["matlab", "stata"], seats: count } }

test "fewer seats turn away those who come while all are taken" {
  ran = [session("ann", 0, 10), session("bo", 5, 30), session("cy", 10, 20)]
  expect refused(ran, [matlab(2)]) == []
  expect refused(ran, [matlab(1)]) == ["bo 5"]
  expect refused(ran, [matlab(0)]) == ["ann 0", "bo 5", "cy 10"]
}

test "a bundle's seats are shared by its programs, and one person needs only one" {
  ran = [session("ann", 0, 10, "stata"), session("ann", 1, 20), session("bo", 15, 30)]
  expect refused(ran, [bundle(1)]) == ["bo 15"]
  expect refused(ran, [matlab(1), bundle(1)]) == []
}

test "licenses are tried in the order given" {
  ran = [session("ann", 0, 10), session("bo", 1, 10, "stata")]
  expect refused(ran, [matlab(1), bundle(1)]) == []
  expect refused(ran, [bundle(1), matlab(1)]) == ["bo 1"]
}

test "someone who is turned away again within the interval is refused once" {
  ran = [session("ann", 0, 60), session("bo", 8, 9), session("bo", 30, 31)]
  wanted = samples.demand_of(ran, [refusal(1, "bo"), refusal(4, "bo")])
  expect run(wanted, [matlab(1)]).turned_away.map(it => it.tries) == [3, 1]
}

// The model keeps every session that it seated, and counts people afresh for each new one.
test "a replay agrees with a plain model" (visits: List<Visit>, bought: List<SmallLicense>) {
  ran = samples.sessions_of(visits)
  licenses = bought.map(it => it.license())
  var seated = List<(Int, Session)>(), left_out = List<Session>(), expected = List<Text>()
  var peaks = List.filled(licenses.size, 0)
  for next in ran {
    present = List.filled_by(licenses.size, index => {
      Set.of(seated.filter(it => it.0 == index and it.1.end > next.start).map(it => it.1.user))
    })

    covering = List
      .filled_by(licenses.size, index => index)
      .filter(index => licenses[index].programs.has(next.program))
    choices = covering.filter(index => present[index].has(next.user))
      + covering.filter(index => present[index].size < licenses[index].seats)
    if choices.first() is some(index) {
      seated.push((index, next))
      peaks[index] = max(peaks[index], present[index].count(user => user != next.user) + 1)
    } else {
      is_retry = left_out.any(
        it => it.user == next.user and it.program == next.program and next.start - it.start <= 5m
      )
      if not is_retry { expected.push("{next.user} {minute_of(next.start)}") }
      left_out.push(next)
    }
  }

  expect refused(ran, licenses) == expected
  expect run(samples.demand_of(ran, []), licenses).pools.map(pool => Int(pool.peak)) == peaks
}

test "someone with seats of two licenses for a program uses the earlier license's" {
  // Ann takes the second license's seat first. Her Matlab session then keeps the first one's.
  ran = [
    session("ann", 0, 10, "stata"),
    session("ann", 1, 10, "sas"),
    session("ann", 2, 30),
    session("bo", 20, 21, "stata"),
    session("cy", 22, 23, "sas"),
  ]
  expect refused(ran, [License { programs: ["matlab", "sas"], seats: 1 }, bundle(1)]) == ["cy 22"]
}
