// The smallest count of one license that meets a buyer's limits.
import json
import server/scenarios { Reply }
import /src/assumptions { UnreturnedRule }
import /src/main { with_server }
import /src/samples { Few, User }
import ./helpers {
  admin, body, client, column, day, is_refused, license, matlab, matlab_and_bundle, no_refusals,
  per_department, quoted, with_log,
}
import ./sample_logs { Lines, busy_morning, example_log, middle, post_lines, rare_stata }

test "a buyer gets the smallest count that meets their limit" with scenarios {
  with_log(busy_morning, buyer => {
    for (limit, seats, refusals) in [
      (`"max_refusals":0`, 3, 0),
      (`"max_refusals":1`, 2, 1),
      (`"max_refusal_percent":33.33`, 3, 0),
      (`"max_refusal_percent":33.34`, 2, 1),
      (`"max_refusal_percent":100`, 0, 3),
    ] {
      sized = buyer.post("/sizing", body([matlab()], limit, day))
      expect sized.int_at("seats") == seats and sized.int_at("replay.refusals") == refusals
    }

    physics = client("department", "physics")
    expect physics.post("/sizing", body([matlab()], no_refusals, day)).status() == 403
  })
}

test "a sizing that's unclear or can't be met is refused" with scenarios {
  with_log(busy_morning, _ => {
    for (licenses, limits, status) in [
      ([matlab()][..], "", 400),
      ([matlab()][..], `"max_refusals":1,"max_refusal_percent":1`, 400),
      ([matlab()][..], `"max_refusal_percent":101`, 400),
      ([matlab(seats: 1)][..], `"max_refusals":1`, 400),
      ([matlab(), license(["stata"])][..], `"max_refusals":1`, 400),
      ([matlab(), license(["stata"], seats: 0)][..], no_refusals, 422),
    ] {
      expect admin().post("/sizing", body(licenses, limits, day)).status() == status
    }
  })
}

test "a sizing gives the smallest count that meets the department limit too" with scenarios {
  with_log(example_log, buyer => {
    licenses = [matlab(seats: 2), license(["stata"])]
    for (limits, seats) in [("", 0), (per_department("100"), 0), (per_department("50"), 1)] {
      sized = buyer.post("/sizing", body(licenses, `"max_refusals":1` + limits))
      expect sized.int_at("seats") == seats and sized.int_at("allowed_refusals") == 1
    }

    no_matlab = [matlab(seats: 0), license(["stata"])]
    unfair = body(no_matlab, `"max_refusals":3` + per_department("50"))
    expect is_refused(buyer.post("/sizing", unfair), "unreachable_limit")
  })
}

test "a sizing's department limit is a percentage, and doesn't replace the other" with scenarios {
  with_log(example_log, buyer => {
    for limits in [
      `"max_department_refusal_percent":50`,
      `"max_refusals":1` + per_department("-1"),
      `"max_refusals":1` + per_department("100.01"),
      `"max_refusals":1` + per_department("49.999"),
    ] {
      expect buyer.post("/sizing", body([matlab()], limits)).status() == 400
    }
  })
}

test "a sizing's percentage also holds for the programs of the license that's sized"
    with scenarios {
  with_log(rare_stata(), _ => {
    licenses = [matlab(seats: 5), license(["stata"])]
    sized = admin().post("/sizing", body(licenses, `"max_refusal_percent":1`))
    expect sized.int_at("seats") == 1 and sized.int_at("allowed_refusals") == 10
    expect sized.int_at("replay.refusals") == 0 and sized.int_at("replay.attempts") == 1_010

    for (limit, seats) in [
      (`"max_refusal_percent":99.99`, 1),
      (`"max_refusal_percent":100`, 0),
      (`"max_refusals":10`, 0),
    ] {
      expect admin().post("/sizing", body(licenses, limit)).int_at("seats") == seats
    }

    no_matlab = body([matlab(seats: 0), license(["stata"])], `"max_refusal_percent":1`)
    expect is_refused(admin().post("/sizing", no_matlab), "unreachable_limit")
  })
}

test "a program that's being bought counts toward the purchase even if an owned license lists it"
    with scenarios {
  with_log(rare_stata(), buyer => {
    licenses = [matlab(seats: 5), license(["matlab", "stata"])]
    sized = buyer.post("/sizing", body(licenses, `"max_refusal_percent":1`))
    expect sized.int_at("seats") == 0
    expect sized.int_at("replay.refusals") == 10 and sized.int_at("replay.attempts") == 1_010
    expect buyer.post("/sizing", body(licenses, `"max_refusal_percent":0.99`)).int_at("seats") == 1
  })
}

test "for any log, a sizing agrees with the replays that a buyer could ask for" (
  lines: Lines,
  rule: UnreturnedRule,
) with scenarios {
  set_time_limit(2m)
  with_server(() => {
    post_lines(lines, rule)
    buyer = client("buyer", "purchasing")
    for open in 0..2 {
      var seats: List<Int?> = [1, 1], replays = List<Reply>()
      for count in 0..=User.all.size {
        seats[open] = count
        replays.push(buyer.post("/replay", body(matlab_and_bundle(seats), period: middle)))
      }

      seats[open] = none
      unused = json.decode<List<Text>>(replays[0].json_at("unused_programs"))
      for limit in 0..3 {
        sized =
          buyer.post("/sizing", body(matlab_and_bundle(seats), "\"max_refusals\":{limit}", middle))
        if ["matlab", "stata"][..open + 1].all(program => unused.has(program)) {
          expect is_refused(sized, "no_use")
        } else if replays.find_where(it => it.int_at("refusals") <= limit) is some(fewest) {
          expect sized.int_at("seats") == fewest and sized.json_at("replay") == replays[fewest].body
        } else {
          expect is_refused(sized, "unreachable_limit")
        }
      }
    }
  })
}

fn refusals_for(replay: Reply, programs: [Text]) -> Int {
  column(replay, "turned_away", "program").count(program => programs.has(program))
}

test "for any log, a percentage buys the fewest seats that meet it both in all and for that program" (
  lines: Lines,
  owned: Few,
) with scenarios {
  set_time_limit(2m)
  with_server(() => {
    post_lines(lines, :fixed)
    no_seats = admin().post("/replay", body([license(["matlab", "stata"], 0)]))
    if refusals_for(no_seats, ["stata"]) == 0 { return }
    replays = List.filled_by(User.all.size + 1, count => {
      admin().post("/replay", body([matlab(owned), license(["stata"], count)]))
    })

    offers = quoted(["stata"], List.filled_by(User.all.size, index => (index + 1, index + 1)))
    for percent in [20, 50, 99] {
      limit = "\"max_refusal_percent\":{percent}"
      sized = admin().post("/sizing", body([matlab(owned), license(["stata"])], limit))
      plan = admin().post("/plan", body([matlab(owned), offers], limit))
      groups: List<List<Text>> = [["stata"], ["matlab", "stata"]]
      fewest = replays.find_where(replay => groups.all(programs => {
        refusals_for(replay, programs) * 100 <= refusals_for(no_seats, programs) * percent
      }))

      if fewest is some(count) {
        expect sized.int_at("seats") == count and plan.int_at("seats.1") == count
      } else {
        expect is_refused(sized, "unreachable_limit") and is_refused(plan, "unreachable_limit")
      }
    }
  })
}
