import ./samples { demand_of, minute_of }

fn stays(wanted: Demand) -> List<Text> {
  wanted.asks.map(it => "{it.attempt.user} {minute_of(it.stay.start)}-{minute_of(it.stay.end)}")
}

test "someone who gave up wanted one stay, as long as the program's median returned session" {
  ran = [
    samples.session("ann", 0, 10),
    samples.session("bo", 0, 20),
    samples.session("cy", 0, 90),
    samples.session("cy", 0, 500, "stata"),
    Session { ..samples.session("ed", 0, 60), is_estimated: true },
  ]
  wanted = demand_of(ran, [samples.refusal(1, "di"), samples.refusal(2, "di")])
  expect stays(wanted)[5..] == ["di 1-21"]
  expect stays(demand_of([], [samples.refusal(1)])) == ["ann 1-61"]
}

test "someone who was refused and then got in made one attempt, and doesn't stay any later" {
  ran = [samples.session("bo", 0, 90), samples.session("ann", 4, 9)]
  wanted = demand_of(ran, [samples.refusal(1)])
  expect stays(wanted) == ["bo 0-90", "ann 1-4", "ann 4-9"] and wanted.attempt_count() == 2
  expect stays(demand_of(ran, [samples.refusal(4)])) == ["bo 0-90", "ann 4-9", "ann 4-4"]
}

test "a session that's already running asks for its seat as the period begins" {
  expect stays(demand_of([samples.session("ann", -30, 5)], [])) == ["ann 0-5"]
}
