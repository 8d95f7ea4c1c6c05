// These tests run the real server on a simulated network, disk and clock.
import json
import server/access_test { Customer }
import server/request_search
import server/scenarios { Reply }
import ./history { UnreturnedRule }
import ./samples { User }
import ./scenes/helpers {
  AskedLicense, Report, admin, bearer, body, client, column, counts_at, day, is_refused, issue_key,
  license, matlab, matlab_offers, no_refusals, per_department, post_as, post_log, quoted, summary,
  whole_day, with_log,
}
import ./scenes/sample_logs {
  Lines, busy_morning, example_log, middle, post_lines, quotes, quotes_with, rare_stata,
}

pub const admin_token = "a-long-token-for-the-tests"

pub fn with_server(scene: fn()) {
  scenarios.run(main, settings: ["ADMIN_TOKENS=it:{admin_token}"], scene)
}

test "a replay with the real count repeats the day, and others change who is turned away"
    with scenarios {
  with_log(busy_morning, buyer => {
    real = buyer.post("/replay", body([matlab(seats: 2)], period: day))
    expect real.json_at("turned_away")
      == buyer.get("/refusals?{whole_day}&program=matlab").json_at("refusals")
    expect real.int_at("attempts") == 3 and real.int_at("refusals") == 1

    fewer = buyer.post("/replay", body([matlab(seats: 1)], period: day))
    expect fewer.json_at("refusals_by_department") == `{"biology":1,"physics":1}`
    expect fewer.text_at("turned_away.1.user") == "cy" and fewer.int_at("turned_away.1.tries") == 3

    more = buyer.post("/replay", body([matlab(seats: 9)], period: day))
    expect more.int_at("refusals") == 0 and more.int_at("licenses.0.peak_in_use") == 3
    expect buyer.post("/replay", body([matlab(seats: -1)], period: day)).status() == 400
    expect buyer.post("/replay", body([], period: day)).status() == 400
  })
}

test "only buyers and IT replay" with scenarios {
  with_server(() => {
    expect client(each("department", "server"), "other")
        .post("/replay", body([matlab(seats: 1)], period: day))
        .status()
      == 403
    expect admin().post("/replay", body([matlab(seats: 1)], period: day)).status() == 200
  })
}

test "a buyer gets the smallest count that meets their limit" with scenarios {
  with_log(busy_morning, buyer => {
    for (limit, seats, refusals) in [
      (`"max_refusals":0`, 3, 0),
      (`"max_refusals":1`, 2, 1),
      (`"max_refusal_percent":33.33`, 3, 0),
      (`"max_refusal_percent":33.34`, 2, 1),
      (`"max_refusal_percent":100`, 0, 3),
    ] {
      sized = buyer.post("/sizing", body([matlab()], limit, day))
      expect sized.int_at("seats") == seats and sized.int_at("replay.refusals") == refusals
    }

    physics = client("department", "physics")
    expect physics.post("/sizing", body([matlab()], no_refusals, day)).status() == 403
  })
}

test "a sizing that's unclear or can't be met is refused" with scenarios {
  with_log(busy_morning, _ => {
    for (licenses, limits, status) in [
      ([matlab()][..], "", 400),
      ([matlab()][..], `"max_refusals":1,"max_refusal_percent":1`, 400),
      ([matlab()][..], `"max_refusal_percent":101`, 400),
      ([matlab(seats: 1)][..], `"max_refusals":1`, 400),
      ([matlab(), license(["stata"])][..], `"max_refusals":1`, 400),
      ([matlab(), license(["stata"], seats: 0)][..], no_refusals, 422),
    ] {
      expect admin().post("/sizing", body(licenses, limits, day)).status() == status
    }
  })
}

test "a replay or a sizing may have 200 licenses of 30 programs each" with scenarios {
  with_log(busy_morning, _ => {
    programs = List.filled_by(29, number => "toolbox_{number}") + ["matlab"]
    others = List.filled(199, license(programs, seats: 0))
    replayed = admin().post("/replay", body(others + [license(programs, seats: 0)], period: day))
    expect replayed.status() == 200 and replayed.int_at("refusals") == 3
    sized = admin().post("/sizing", body(others + [license(programs)], no_refusals, day))
    expect sized.status() == 200 and sized.int_at("seats") == 3
  })
}

test "a replay counts each department's attempts, even if nobody is refused" with scenarios {
  with_log(example_log, buyer => {
    replayed = buyer.post("/replay", body([license(["matlab", "stata"], seats: 3)]))
    expect replayed.json_at("refusals_by_department") == `{}`
    expect counts_at(replayed, "attempts_by_department")
      == Map.of_pairs([("biology", 1), ("physics", 2)])
  })
}

test "a sizing gives the smallest count that meets the department limit too" with scenarios {
  with_log(example_log, buyer => {
    licenses = [matlab(seats: 2), license(["stata"])]
    for (limits, seats) in [("", 0), (per_department("100"), 0), (per_department("50"), 1)] {
      sized = buyer.post("/sizing", body(licenses, `"max_refusals":1` + limits))
      expect sized.int_at("seats") == seats and sized.int_at("allowed_refusals") == 1
    }

    no_matlab = [matlab(seats: 0), license(["stata"])]
    unfair = body(no_matlab, `"max_refusals":3` + per_department("50"))
    expect is_refused(buyer.post("/sizing", unfair), "unreachable_limit")
  })
}

test "a sizing's department limit is a percentage, and doesn't replace the other" with scenarios {
  with_log(example_log, buyer => {
    for limits in [
      `"max_department_refusal_percent":50`,
      `"max_refusals":1` + per_department("-1"),
      `"max_refusals":1` + per_department("100.01"),
      `"max_refusals":1` + per_department("49.999"),
    ] {
      expect buyer.post("/sizing", body([matlab()], limits)).status() == 400
    }
  })
}

test "a plan is the cheapest mix that meets the limit" with scenarios {
  with_log(example_log, buyer => {
    strict = buyer.post("/plan", body(quotes(), no_refusals))
    expect summary(strict) == "[2,1,0] for 240, refusing 0"
    expect strict.int_at("allowed_refusals") == 0
    expect counts_at(strict, "replay.attempts_by_department")
      == Map.of_pairs([("biology", 1), ("physics", 2)])
    bought = [matlab(seats: 2), license(["stata"], 1), license(["matlab", "stata"], 0)]
    expect strict.json_at("replay") == buyer.post("/replay", body(bought)).body

    half = admin().post("/plan", body(quotes(), `"max_refusal_percent":50`))
    expect summary(half) == "[1,1,0] for 160, refusing 1" and half.int_at("allowed_refusals") == 1
    expect half.text_at("replay.turned_away.0.user") == "cy"
  })
}

test "a plan costs more if the cheapest is unfair to a department" with scenarios {
  with_log(example_log, buyer => {
    for (limit, expected, by_department) in [
      ("", "[0,1,0] for 60, refusing 2", `{"physics":2}`),
      (per_department("50"), "[1,1,0] for 160, refusing 1", `{"physics":1}`),
      (per_department("49.99"), "[2,1,0] for 240, refusing 0", `{}`),
    ] {
      plan = buyer.post("/plan", body(quotes(), `"max_refusals":2` + limit))
      expect summary(plan) == expected
      expect plan.json_at("replay.refusals_by_department") == by_department
    }
  })
}

test "a budget buys the fewest refusals" with scenarios {
  with_log(example_log, buyer => {
    for (budget, expected) in [
      (160, "[1,1,0] for 160, refusing 1"),
      (159, "[0,1,0] for 60, refusing 2"),
      (0, "[0,0,0] for 0, refusing 3"),
      (1_000_000_000_000, "[2,1,0] for 240, refusing 0"),
    ] {
      plan = buyer.post("/plan", body(quotes(), "\"budget\":{budget}"))
      expect summary(plan) == expected and not plan.contains("allowed_refusals")
    }

    unfair = buyer.post("/plan", body(quotes(), `"budget":159` + per_department("50")))
    expect is_refused(unfair, "unreachable_limit")
  })
}

test "a tie goes to fewer refusals and then fewer seats, and owned seats are free" with scenarios {
  with_log(example_log, buyer => {
    cheaper_bundle = quotes_with(2, quoted(["matlab", "stata"], [(1, 110), (3, 240)]))
    for (licenses, limit, expected) in [
      (cheaper_bundle, 0, "[0,0,3] for 240, refusing 0"),
      (quotes_with(0, quoted(["matlab"], [(1, 60), (2, 60)])), 2, "[2,0,0] for 60, refusing 1"),
      (quotes_with(0, matlab(seats: 1)), 0, "[1,1,1] for 170, refusing 0"),
    ] {
      expect summary(buyer.post("/plan", body(licenses, "\"max_refusals\":{limit}"))) == expected
    }
  })
}

test "a plan may have 10,000 mixes, however few its budget allows" with scenarios {
  with_log(example_log, buyer => {
    var licenses = List.filled(4, matlab_offers(9))
    expect buyer.post("/plan", body(licenses, `"budget":0`)).status() == 200

    licenses[2] = matlab_offers(10)
    for too_many in [licenses, List.filled(200, matlab_offers(100))] {
      refused = buyer.post("/plan", body(too_many, `"budget":0`))
      expect refused.status() == 400 and refused.text_at("error") == "too_many_mixes"
    }
  })
}

test "a plan that breaks the forms is refused" with scenarios {
  with_log(example_log, buyer => {
    for limits in [
      `"budget":100,"max_refusals":0`,
      `"budget":100,"max_refusal_percent":1`,
      `"max_refusals":0,"max_refusal_percent":1`,
      `"max_department_refusal_percent":50`,
      `"budget":100` + per_department("101"),
      `"budget":-1`,
      `"budget":1.5`,
      `"budget":1000000000001`,
    ] {
      expect buyer.post("/plan", body(quotes(), limits)).status() == 400
    }

    for licenses in [
      quotes_with(0, AskedLicense { ..matlab_offers(1), seats: 1 }),
      quotes_with(0, matlab()),
      [matlab(seats: 1)],
      quotes_with(0, matlab_offers(0)),
      quotes_with(0, matlab_offers(101)),
      quotes_with(0, quoted(["matlab"], [(2, 100), (1, 100), (2, 180)])),
      quotes_with(0, quoted(["matlab"], [(0, 100)])),
      quotes_with(0, quoted(["matlab"], [(1_000_000_001, 100)])),
      quotes_with(0, quoted(["matlab"], [(1, -1)])),
      quotes_with(0, quoted(["matlab"], [(1, 1_000_000_000_001)])),
    ] {
      expect buyer.post("/plan", body(licenses, no_refusals)).status() == 400
    }

    fraction = body(quotes(), no_refusals).replace(`"price":60`, `"price":1.5`)
    expect buyer.post("/plan", fraction).status() == 400
  })
}

test "the largest offers add up" with scenarios {
  with_log(example_log, buyer => {
    largest = [(1_000_000_000, 1_000_000_000_000)]
    licenses = [quoted(["matlab"], largest), quoted(["stata"], largest)]
    expect summary(buyer.post("/plan", body(licenses, no_refusals)))
      == "[1000000000,1000000000] for 2000000000000, refusing 0"
  })
}

test "a plan doesn't buy a seat that would turn more people away" with scenarios {
  with_server(() => {
    post_as("north", [
      "09:00 checkout ann matlab physics",
      "09:10 checkout bo stata physics",
      "09:30 return ann matlab",
      "10:00 checkout cy stata physics",
      "10:30 return cy stata",
      "11:00 checkout di stata physics",
      "11:30 return di stata",
      "17:00 return bo stata",
    ])
    licenses = [quoted(["matlab"], [(1, 100)]), license(["matlab", "stata"], seats: 1)]
    expect summary(admin().post("/plan", body(licenses, `"budget":100`)))
      == "[0,1] for 0, refusing 1"
  })
}

test "a sizing's percentage also holds for the programs of the license that's sized"
    with scenarios {
  with_log(rare_stata(), _ => {
    licenses = [matlab(seats: 5), license(["stata"])]
    sized = admin().post("/sizing", body(licenses, `"max_refusal_percent":1`))
    expect sized.int_at("seats") == 1 and sized.int_at("allowed_refusals") == 10
    expect sized.int_at("replay.refusals") == 0 and sized.int_at("replay.attempts") == 1_010

    for (limit, seats) in [
      (`"max_refusal_percent":99.99`, 1),
      (`"max_refusal_percent":100`, 0),
      (`"max_refusals":10`, 0),
    ] {
      expect admin().post("/sizing", body(licenses, limit)).int_at("seats") == seats
    }

    no_matlab = body([matlab(seats: 0), license(["stata"])], `"max_refusal_percent":1`)
    expect is_refused(admin().post("/sizing", no_matlab), "unreachable_limit")
  })
}

test "a plan's percentage also holds for the programs that have offers, taken together"
    with scenarios {
  with_log(rare_stata(), _ => {
    (owned, offered) = (matlab(seats: 5), quoted(["matlab"], [(1, 100)]))
    for (first, aim, expected) in [
      (owned, `"max_refusal_percent":1`, "[5,1] for 60, refusing 0"),
      (owned, `"budget":0`, "[5,0] for 0, refusing 10"),
      (offered, `"max_refusal_percent":1`, "[1,0] for 100, refusing 10"),
    ] {
      request = body([first, quoted(["stata"], [(1, 60)])], aim)
      expect summary(admin().post("/plan", request)) == expected
    }
  })
}

fn matlab_and_bundle(seats: [Int?]) -> List<AskedLicense> {
  [license(["matlab"], seats[0]), license(["matlab", "stata"], seats[1])]
}

test "for any log, a department's attempts are its refusals with no seats" (
  lines: Lines,
  rule: UnreturnedRule,
) with scenarios {
  set_time_limit(2m)
  with_server(() => {
    post_lines(lines, rule)
    expect admin()
        .post("/replay", body(matlab_and_bundle([1, 1]), period: middle))
        .json_at("attempts_by_department")
      == admin()
        .post("/replay", body(matlab_and_bundle([0, 0]), period: middle))
        .json_at("refusals_by_department")
  })
}

test "for any log, a sizing agrees with the replays that a buyer could ask for" (
  lines: Lines,
  rule: UnreturnedRule,
) with scenarios {
  set_time_limit(2m)
  with_server(() => {
    post_lines(lines, rule)
    buyer = client("buyer", "purchasing")
    for open in 0..2 {
      var seats: List<Int?> = [1, 1], replays = List<Reply>()
      for count in 0..=User.all.size {
        seats[open] = count
        replays.push(buyer.post("/replay", body(matlab_and_bundle(seats), period: middle)))
      }

      seats[open] = none
      unused = json.decode<List<Text>>(replays[0].json_at("unused_programs"))
      for limit in 0..3 {
        sized =
          buyer.post("/sizing", body(matlab_and_bundle(seats), "\"max_refusals\":{limit}", middle))
        if ["matlab", "stata"][..open + 1].all(program => unused.has(program)) {
          expect is_refused(sized, "no_use")
        } else if replays.find_where(it => it.int_at("refusals") <= limit) is some(fewest) {
          expect sized.int_at("seats") == fewest and sized.json_at("replay") == replays[fewest].body
        } else {
          expect is_refused(sized, "unreachable_limit")
        }
      }
    }
  })
}

fn refusals_for(replay: Reply, programs: [Text]) -> Int {
  column(replay, "turned_away", "program").count(program => programs.has(program))
}

type OwnedSeats = Int where 0 <= it <= 3

test "for any log, a percentage buys the fewest seats that meet it both in all and for that program" (
  lines: Lines,
  owned: OwnedSeats,
) with scenarios {
  set_time_limit(2m)
  with_server(() => {
    post_lines(lines, :fixed)
    no_seats = admin().post("/replay", body([license(["matlab", "stata"], 0)]))
    if refusals_for(no_seats, ["stata"]) == 0 { return }
    replays = List.filled_by(User.all.size + 1, count => {
      admin().post("/replay", body([matlab(owned), license(["stata"], count)]))
    })

    offers = quoted(["stata"], List.filled_by(User.all.size, index => (index + 1, index + 1)))
    for percent in [20, 50, 99] {
      limit = "\"max_refusal_percent\":{percent}"
      sized = admin().post("/sizing", body([matlab(owned), license(["stata"])], limit))
      plan = admin().post("/plan", body([matlab(owned), offers], limit))
      groups: List<List<Text>> = [["stata"], ["matlab", "stata"]]
      fewest = replays.find_where(replay => groups.all(programs => {
        refusals_for(replay, programs) * 100 <= refusals_for(no_seats, programs) * percent
      }))

      if fewest is some(count) {
        expect sized.int_at("seats") == count and plan.int_at("seats.1") == count
      } else {
        expect is_refused(sized, "unreachable_limit") and is_refused(plan, "unreachable_limit")
      }
    }
  })
}

data Priced { seats: Text, price: Int, replay: Reply }

fn is_within_half(replay: Reply) -> Bool {
  attempts = counts_at(replay, "attempts_by_department")
  counts_at(replay, "refusals_by_department")
    .all((department, count) => 2 * count <= (attempts.get(department) else 0))
}

test "for any log, a plan agrees with the replays that a buyer could ask for" (
  lines: Lines,
  rule: UnreturnedRule,
) with scenarios {
  set_time_limit(2m)
  with_server(() => {
    post_lines(lines, rule)
    buyer = client("buyer", "purchasing")
    offers = [quoted(["matlab"], [(2, 3), (1, 2)]), quoted(["matlab", "stata"], [(1, 3), (2, 5)])]
    var fair = List<Priced>()
    for single, single_price in [0, 2, 3] {
      for bundle, bundle_price in [0, 3, 5] {
        bought = [matlab(single), license(["matlab", "stata"], bundle)]
        replay = buyer.post("/replay", body(bought))
        if not is_within_half(replay) { continue }
        fair.push(Priced {
          seats: "[{single},{bundle}]",
          price: single_price + bundle_price,
          replay,
        })
      }
    }

    has_matlab = lines.any(it => it.program is :matlab and it.kind is :checkout | :refusal)
    cheapest = fair
      .filter(it => it.replay.int_at("refusals") <= 2)
      .sorted_by(it => (it.price, it.replay.int_at("refusals")))
    fewest =
      fair.filter(it => it.price <= 5).sorted_by(it => (it.replay.int_at("refusals"), it.price))
    for (aim, ranked) in [(`"max_refusals":2`, cheapest), (`"budget":5`, fewest)] {
      plan = buyer.post("/plan", body(offers, aim + per_department("50")))
      if not has_matlab {
        expect is_refused(plan, "no_use")
      } else if ranked.first() is some(best) {
        expect plan.json_at("seats") == best.seats and plan.int_at("price") == best.price
        expect plan.json_at("replay") == best.replay.body
      } else {
        expect is_refused(plan, "unreachable_limit")
      }
    }
  })
}

// A department with a license server of its own, so that every route has something to show.
fn set_up_department(name: Str) -> Customer {
  server = client("server", "{name}-server")
  _ = post_log(server, [
    "09:00 checkout {name}-user {name}-program {name}",
    "09:05 refusal {name}-guest {name}-program {name}",
    "09:30 return {name}-user {name}-program",
    "10:00 restart",
  ])
  department = client("department", name)
  for report in Report.all {
    expect department.get("/{report.name}?{whole_day}").status() == 200
  }

  _ = admin().post("/replay", body([matlab(seats: 1)], period: day))
  own = license(["{name}-program"])
  _ = admin().post("/sizing", body([own], no_refusals, day))
  stata = license(["stata"], seats: 1)
  _ = admin().post("/sizing", body([own, stata], `"max_refusal_percent":1`, day))
  offers = quoted(["{name}-program", "stata"], [(1, 60), (2, 100)])
  for aim in [no_refusals, `"max_refusal_percent":1`, `"budget":100`] {
    _ = admin().post("/plan", body([offers, stata], aim + per_department("50"), day))
  }

  spare = issue_key("department", name)
  revoke = admin().new_request("DELETE", "/keys/{spare.text_at("id")}", "")
  buyer = client("buyer", "purchasing")
  Customer {
    people: [department, server],
    staff: [admin(), buyer],
    refused: [
      (server, "/* except /events /settings /healthz"),
      (department, "POST /events"),
      (buyer, "POST PUT DELETE /* except /replay /sizing /plan"),
      (buyer, "/keys/*"),
    ],
    staff_only: ["/keys/*", "PUT /settings", "POST /replay", "POST /sizing", "POST /plan"],
    leavers: [(bearer("{name}-spare", spare.text_at("key")), revoke)],
  }
}

// This and the next test find each route by themselves, including any that's added later.
test "each route keeps departments apart" with scenarios {
  set_time_limit(5m)
  access_test.run(with_server, set_up_department)
}

test "no sequence of requests breaks a rule" (seed: request_search.Seed) with scenarios {
  set_time_limit(5m)
  request_search.run(with_server, seed, set_up_department)
}
