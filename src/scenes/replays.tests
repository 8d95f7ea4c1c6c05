// Who other licenses would turn away.
import server/scenarios
import /src/assumptions { UnreturnedRule }
import /src/main { with_server }
import ./helpers {
  admin, body, client, column, counts_at, day, license, matlab, matlab_and_bundle, no_refusals,
  post_as, whole_day, whole_year, with_log,
}
import ./sample_logs { Lines, busy_morning, example_log, middle, moment, post_lines, session_lines }

test "only buyers and IT replay" with scenarios {
  with_server(() => {
    expect client(each("department", "server"), "other")
        .post("/replay", body([matlab(seats: 1)], period: day))
        .status()
      == 403
    expect admin().post("/replay", body([matlab(seats: 1)], period: day)).status() == 200
  })
}

test "a replay with the real count repeats the day, and others change who is turned away"
    with scenarios {
  with_log(busy_morning, buyer => {
    real = buyer.post("/replay", body([matlab(seats: 2)], period: day))
    expect real.json_at("turned_away")
      == buyer.get("/refusals?{whole_day}&program=matlab").json_at("refusals")
    expect real.int_at("attempts") == 3 and real.int_at("refusals") == 1

    fewer = buyer.post("/replay", body([matlab(seats: 1)], period: day))
    expect fewer.json_at("refusals_by_department") == `{"biology":1,"physics":1}`
    expect fewer.text_at("turned_away.1.user") == "cy" and fewer.int_at("turned_away.1.tries") == 3

    more = buyer.post("/replay", body([matlab(seats: 9)], period: day))
    expect more.int_at("refusals") == 0 and more.int_at("licenses.0.peak_in_use") == 3
    expect buyer.post("/replay", body([matlab(seats: -1)], period: day)).status() == 400
    expect buyer.post("/replay", body([], period: day)).status() == 400
  })
}

test "sessions that start together go by their servers' names, and then by their lines"
    with scenarios {
  with_server(() => {
    nine = moment("2026-03-02T09:00:00Z")
    post_as("south", session_lines("ann", nine, 1h))
    post_as("north", session_lines("cy", nine, 1h) + session_lines("bo", nine, 1h))
    expect column(admin().get("/sessions?{whole_year}"), "sessions", "user") == ["cy", "bo", "ann"]
    for (seats, turned_away) in [(1, "bo ann"), (2, "ann")] {
      replayed = admin().post("/replay", body([matlab(seats)]))
      expect column(replayed, "turned_away", "user").join(" ") == turned_away
    }
  })
}

test "a replay counts each department's attempts, even if nobody is refused" with scenarios {
  with_log(example_log, buyer => {
    replayed = buyer.post("/replay", body([license(["matlab", "stata"], seats: 3)]))
    expect replayed.json_at("refusals_by_department") == `{}`
    expect counts_at(replayed, "attempts_by_department")
      == Map.of_pairs([("biology", 1), ("physics", 2)])
  })
}

test "a replay or a sizing may have 200 licenses of 30 programs each" with scenarios {
  with_log(busy_morning, _ => {
    programs = List.filled_by(29, number => "toolbox_{number}") + ["matlab"]
    others = List.filled(199, license(programs, seats: 0))
    replayed = admin().post("/replay", body(others + [license(programs, seats: 0)], period: day))
    expect replayed.status() == 200 and replayed.int_at("refusals") == 3
    sized = admin().post("/sizing", body(others + [license(programs)], no_refusals, day))
    expect sized.status() == 200 and sized.int_at("seats") == 3
  })
}

test "for any log, a department's attempts are its refusals with no seats" (
  lines: Lines,
  rule: UnreturnedRule,
) with scenarios {
  set_time_limit(2m)
  with_server(() => {
    post_lines(lines, rule)
    expect admin()
        .post("/replay", body(matlab_and_bundle([1, 1]), period: middle))
        .json_at("attempts_by_department")
      == admin()
        .post("/replay", body(matlab_and_bundle([0, 0]), period: middle))
        .json_at("refusals_by_department")
  })
}
