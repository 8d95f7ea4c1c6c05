// The best mix of a buyer's offers.
import server/scenarios { Reply }
import /src/assumptions { UnreturnedRule }
import /src/main { with_server }
import ./helpers {
  AskedLicense, admin, body, client, counts_at, is_refused, license, matlab, matlab_offers,
  no_refusals, per_department, post_as, quoted, summary, with_log,
}
import ./sample_logs { Lines, example_log, post_lines, quotes, quotes_with, rare_stata }

test "a plan is the cheapest mix that meets the limit" with scenarios {
  with_log(example_log, buyer => {
    strict = buyer.post("/plan", body(quotes(), no_refusals))
    expect summary(strict) == "[2,1,0] for 240, refusing 0"
    expect strict.int_at("allowed_refusals") == 0
    expect counts_at(strict, "replay.attempts_by_department")
      == Map.of_pairs([("biology", 1), ("physics", 2)])
    bought = [matlab(seats: 2), license(["stata"], 1), license(["matlab", "stata"], 0)]
    expect strict.json_at("replay") == buyer.post("/replay", body(bought)).body

    half = admin().post("/plan", body(quotes(), `"max_refusal_percent":50`))
    expect summary(half) == "[1,1,0] for 160, refusing 1" and half.int_at("allowed_refusals") == 1
    expect half.text_at("replay.turned_away.0.user") == "cy"
  })
}

test "a budget buys the fewest refusals" with scenarios {
  with_log(example_log, buyer => {
    for (budget, expected) in [
      (160, "[1,1,0] for 160, refusing 1"),
      (159, "[0,1,0] for 60, refusing 2"),
      (0, "[0,0,0] for 0, refusing 3"),
      (1_000_000_000_000, "[2,1,0] for 240, refusing 0"),
    ] {
      plan = buyer.post("/plan", body(quotes(), "\"budget\":{budget}"))
      expect summary(plan) == expected and not plan.contains("allowed_refusals")
    }

    unfair = buyer.post("/plan", body(quotes(), `"budget":159` + per_department("50")))
    expect is_refused(unfair, "unreachable_limit")
  })
}

test "a plan costs more if the cheapest is unfair to a department" with scenarios {
  with_log(example_log, buyer => {
    for (limit, expected, by_department) in [
      ("", "[0,1,0] for 60, refusing 2", `{"physics":2}`),
      (per_department("50"), "[1,1,0] for 160, refusing 1", `{"physics":1}`),
      (per_department("49.99"), "[2,1,0] for 240, refusing 0", `{}`),
    ] {
      plan = buyer.post("/plan", body(quotes(), `"max_refusals":2` + limit))
      expect summary(plan) == expected
      expect plan.json_at("replay.refusals_by_department") == by_department
    }
  })
}

test "a plan's percentage also holds for the programs that have offers, taken together"
    with scenarios {
  with_log(rare_stata(), _ => {
    (owned, offered) = (matlab(seats: 5), quoted(["matlab"], [(1, 100)]))
    for (first, aim, expected) in [
      (owned, `"max_refusal_percent":1`, "[5,1] for 60, refusing 0"),
      (owned, `"budget":0`, "[5,0] for 0, refusing 10"),
      (offered, `"max_refusal_percent":1`, "[1,0] for 100, refusing 10"),
    ] {
      request = body([first, quoted(["stata"], [(1, 60)])], aim)
      expect summary(admin().post("/plan", request)) == expected
    }
  })
}

test "a tie goes to fewer refusals and then fewer seats, and owned seats are free" with scenarios {
  with_log(example_log, buyer => {
    cheaper_bundle = quotes_with(2, quoted(["matlab", "stata"], [(1, 110), (3, 240)]))
    for (licenses, limit, expected) in [
      (cheaper_bundle, 0, "[0,0,3] for 240, refusing 0"),
      (quotes_with(0, quoted(["matlab"], [(1, 60), (2, 60)])), 2, "[2,0,0] for 60, refusing 1"),
      (quotes_with(0, matlab(seats: 1)), 0, "[1,1,1] for 170, refusing 0"),
    ] {
      expect summary(buyer.post("/plan", body(licenses, "\"max_refusals\":{limit}"))) == expected
    }
  })
}

test "a plan doesn't buy a seat that would turn more people away" with scenarios {
  with_server(() => {
    post_as("north", [
      "09:00 checkout ann matlab physics",
      "09:10 checkout bo stata physics",
      "09:30 return ann matlab",
      "10:00 checkout cy stata physics",
      "10:30 return cy stata",
      "11:00 checkout di stata physics",
      "11:30 return di stata",
      "17:00 return bo stata",
    ])
    licenses = [quoted(["matlab"], [(1, 100)]), license(["matlab", "stata"], seats: 1)]
    expect summary(admin().post("/plan", body(licenses, `"budget":100`)))
      == "[0,1] for 0, refusing 1"
  })
}

test "a plan that breaks the forms is refused" with scenarios {
  with_log(example_log, buyer => {
    for limits in [
      `"budget":100,"max_refusals":0`,
      `"budget":100,"max_refusal_percent":1`,
      `"max_refusals":0,"max_refusal_percent":1`,
      `"max_department_refusal_percent":50`,
      `"budget":100` + per_department("101"),
      `"budget":-1`,
      `"budget":1.5`,
      `"budget":1000000000001`,
    ] {
      expect buyer.post("/plan", body(quotes(), limits)).status() == 400
    }

    for licenses in [
      quotes_with(0, AskedLicense { ..matlab_offers(1), seats: 1 }),
      quotes_with(0, matlab()),
      [matlab(seats: 1)],
      quotes_with(0, matlab_offers(0)),
      quotes_with(0, matlab_offers(101)),
      quotes_with(0, quoted(["matlab"], [(2, 100), (1, 100), (2, 180)])),
      quotes_with(0, quoted(["matlab"], [(0, 100)])),
      quotes_with(0, quoted(["matlab"], [(1_000_000_001, 100)])),
      quotes_with(0, quoted(["matlab"], [(1, -1)])),
      quotes_with(0, quoted(["matlab"], [(1, 1_000_000_000_001)])),
    ] {
      expect buyer.post("/plan", body(licenses, no_refusals)).status() == 400
    }

    fraction = body(quotes(), no_refusals).replace(`"price":60`, `"price":1.5`)
    expect buyer.post("/plan", fraction).status() == 400
  })
}

test "a plan may have 10,000 mixes, however few its budget allows" with scenarios {
  with_log(example_log, buyer => {
    var licenses = List.filled(4, matlab_offers(9))
    expect buyer.post("/plan", body(licenses, `"budget":0`)).status() == 200

    licenses[2] = matlab_offers(10)
    for too_many in [licenses, List.filled(200, matlab_offers(100))] {
      refused = buyer.post("/plan", body(too_many, `"budget":0`))
      expect refused.status() == 400 and refused.text_at("error") == "too_many_mixes"
    }
  })
}

test "a plan names its first license with no use, and a broken form comes before too many mixes"
    with scenarios {
  with_log(rare_stata(), buyer => {
    offers = ["matlab", "sas", "spss"].map(program => quoted([program], [(1, 100)]))
    unused = buyer.post("/plan", body(offers, `"budget":100`))
    expect is_refused(unused, "no_use") and unused.text_at("message").contains("license 2 ")

    for (limits, code) in [
      (`"budget":100`, "too_many_mixes"),
      (`"budget":100,"max_refusals":0`, "invalid"),
    ] {
      refused = buyer.post("/plan", body(List.filled(2, matlab_offers(100)), limits))
      expect refused.status() == 400 and refused.text_at("error") == code
    }
  })
}

test "the largest offers add up" with scenarios {
  with_log(example_log, buyer => {
    largest = [(1_000_000_000, 1_000_000_000_000)]
    licenses = [quoted(["matlab"], largest), quoted(["stata"], largest)]
    expect summary(buyer.post("/plan", body(licenses, no_refusals)))
      == "[1000000000,1000000000] for 2000000000000, refusing 0"
  })
}

data Priced { seats: Text, price: Int, replay: Reply }

fn is_within_half(replay: Reply) -> Bool {
  attempts = counts_at(replay, "attempts_by_department")
  counts_at(replay, "refusals_by_department")
    .all((department, count) => 2 * count <= (attempts.get(department) else 0))
}

test "for any log, a plan agrees with the replays that a buyer could ask for" (
  lines: Lines,
  rule: UnreturnedRule,
) with scenarios {
  set_time_limit(2m)
  with_server(() => {
    post_lines(lines, rule)
    buyer = client("buyer", "purchasing")
    offers = [quoted(["matlab"], [(2, 3), (1, 2)]), quoted(["matlab", "stata"], [(1, 3), (2, 5)])]
    var fair = List<Priced>()
    for single, single_price in [0, 2, 3] {
      for bundle, bundle_price in [0, 3, 5] {
        bought = [matlab(single), license(["matlab", "stata"], bundle)]
        replay = buyer.post("/replay", body(bought))
        if not is_within_half(replay) { continue }
        fair.push(Priced {
          seats: "[{single},{bundle}]",
          price: single_price + bundle_price,
          replay,
        })
      }
    }

    has_matlab = lines.any(it => it.program is :matlab and it.kind is :checkout | :refusal)
    cheapest = fair
      .filter(it => it.replay.int_at("refusals") <= 2)
      .sorted_by(it => (it.price, it.replay.int_at("refusals")))
    fewest =
      fair.filter(it => it.price <= 5).sorted_by(it => (it.replay.int_at("refusals"), it.price))
    for (aim, ranked) in [(`"max_refusals":2`, cheapest), (`"budget":5`, fewest)] {
      plan = buyer.post("/plan", body(offers, aim + per_department("50")))
      if not has_matlab {
        expect is_refused(plan, "no_use")
      } else if ranked.first() is some(best) {
        expect plan.json_at("seats") == best.seats and plan.int_at("price") == best.price
        expect plan.json_at("replay") == best.replay.body
      } else {
        expect is_refused(plan, "unreachable_limit")
      }
    }
  })
}
