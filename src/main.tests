// These tests run the real server on a simulated network, disk and clock.
import json
import server/access_test { Customer }
import server/request_search
import server/scenarios { Reply, TestClient, kill, send_sigterm, start }
import ./history { UnreturnedRule }
import ./samples { Minute, User }
import ./scenes/helpers {
  AskedLicense, Report, Span, admin, bearer, between, body, client, column, counts_at, day, ends,
  is_refused, issue_key, license, matlab, matlab_offers, no_refusals, per_department, post_as,
  post_log, quoted, set_rule, settings_of, summary, whole_day, whole_year, with_log, year,
}
import ./scenes/sample_logs {
  Lines, busy_morning, example_log, lost_returns, middle, moment, monitor_log, post_lines, quotes,
  quotes_with, rare_stata, session_lines,
}

pub const admin_token = "a-long-token-for-the-tests"

pub fn with_server(scene: fn()) {
  scenarios.run(main, settings: ["ADMIN_TOKENS=it:{admin_token}"], scene)
}

test "a replay with the real count repeats the day, and others change who is turned away"
    with scenarios {
  with_log(busy_morning, buyer => {
    real = buyer.post("/replay", body([matlab(seats: 2)], period: day))
    expect real.json_at("turned_away")
      == buyer.get("/refusals?{whole_day}&program=matlab").json_at("refusals")
    expect real.int_at("attempts") == 3 and real.int_at("refusals") == 1

    fewer = buyer.post("/replay", body([matlab(seats: 1)], period: day))
    expect fewer.json_at("refusals_by_department") == `{"biology":1,"physics":1}`
    expect fewer.text_at("turned_away.1.user") == "cy" and fewer.int_at("turned_away.1.tries") == 3

    more = buyer.post("/replay", body([matlab(seats: 9)], period: day))
    expect more.int_at("refusals") == 0 and more.int_at("licenses.0.peak_in_use") == 3
    expect buyer.post("/replay", body([matlab(seats: -1)], period: day)).status() == 400
    expect buyer.post("/replay", body([], period: day)).status() == 400
  })
}

test "only buyers and IT replay" with scenarios {
  with_server(() => {
    expect client(each("department", "server"), "other")
        .post("/replay", body([matlab(seats: 1)], period: day))
        .status()
      == 403
    expect admin().post("/replay", body([matlab(seats: 1)], period: day)).status() == 200
  })
}

test "a buyer gets the smallest count that meets their limit" with scenarios {
  with_log(busy_morning, buyer => {
    for (limit, seats, refusals) in [
      (`"max_refusals":0`, 3, 0),
      (`"max_refusals":1`, 2, 1),
      (`"max_refusal_percent":33.33`, 3, 0),
      (`"max_refusal_percent":33.34`, 2, 1),
      (`"max_refusal_percent":100`, 0, 3),
    ] {
      sized = buyer.post("/sizing", body([matlab()], limit, day))
      expect sized.int_at("seats") == seats and sized.int_at("replay.refusals") == refusals
    }

    physics = client("department", "physics")
    expect physics.post("/sizing", body([matlab()], no_refusals, day)).status() == 403
  })
}

test "a sizing that's unclear or can't be met is refused" with scenarios {
  with_log(busy_morning, _ => {
    for (licenses, limits, status) in [
      ([matlab()][..], "", 400),
      ([matlab()][..], `"max_refusals":1,"max_refusal_percent":1`, 400),
      ([matlab()][..], `"max_refusal_percent":101`, 400),
      ([matlab(seats: 1)][..], `"max_refusals":1`, 400),
      ([matlab(), license(["stata"])][..], `"max_refusals":1`, 400),
      ([matlab(), license(["stata"], seats: 0)][..], no_refusals, 422),
    ] {
      expect admin().post("/sizing", body(licenses, limits, day)).status() == status
    }
  })
}

test "a replay or a sizing may have 200 licenses of 30 programs each" with scenarios {
  with_log(busy_morning, _ => {
    programs = List.filled_by(29, number => "toolbox_{number}") + ["matlab"]
    others = List.filled(199, license(programs, seats: 0))
    replayed = admin().post("/replay", body(others + [license(programs, seats: 0)], period: day))
    expect replayed.status() == 200 and replayed.int_at("refusals") == 3
    sized = admin().post("/sizing", body(others + [license(programs)], no_refusals, day))
    expect sized.status() == 200 and sized.int_at("seats") == 3
  })
}

test "a sizing names a misspelled program, which adds no seats" with scenarios {
  with_log(example_log, buyer => {
    for (licenses, seats, unused) in [
      ([license(["matlab", "stata"])][..], 3, `[]`),
      ([license(["matlab", "Stata"])][..], 2, `["Stata"]`),
      ([matlab(seats: 2), license(["matlab", "maple"])][..], 0, `["maple"]`),
    ] {
      sized = buyer.post("/sizing", body(licenses, no_refusals))
      expect sized.int_at("seats") == seats and sized.json_at("replay.unused_programs") == unused
    }
  })
}

test "a replay names each unused program once, in the order of the request" with scenarios {
  with_log(example_log, buyer => {
    licenses = [license(["spss", "matlab"], seats: 1), license(["R", "spss"], seats: 1)]
    replayed = buyer.post("/replay", body(licenses))
    expect replayed.int_at("attempts") == 2 and replayed.int_at("refusals") == 1
    expect replayed.json_at("unused_programs") == `["spss","R"]`
  })
}

test "an estimated session is use for as long as it runs" with scenarios {
  with_log(example_log, buyer => {
    bundle = [license(["matlab", "stata"], seats: 1)]
    for (from, attempts, unused) in [
      ("10:30", 1, `["matlab"]`),
      ("11:00", 0, `["matlab","stata"]`),
    ] {
      request = body(bundle, period: between(from, "12:00"))
      replayed = buyer.post("/replay", request)
      expect replayed.status() == 200 and replayed.int_at("attempts") == attempts
      expect replayed.json_at("unused_programs") == unused
    }
  })
}

test "a program that was only refused is used" with scenarios {
  with_log(example_log, buyer => {
    post_as("north", ["12:00 refusal di sas biology"])
    sized = buyer.post("/sizing", body([license(["sas"])], no_refusals))
    expect sized.int_at("seats") == 1 and sized.json_at("replay.unused_programs") == `[]`
  })
}

test "a license with no use isn't sized, and only a buyer's good request is told so"
    with scenarios {
  with_log(example_log, buyer => {
    physics = client("department", "physics")
    last_year = Span { from: "2025-01-01T00:00:00Z", to: year.from }
    for (unused, period) in [(license(["MATLAB"]), year), (matlab(), last_year)] {
      request = body([unused], no_refusals, period)
      refused = buyer.post("/sizing", request)
      expect is_refused(refused, "no_use")
      expect refused.text_at("message")
        == "None of that license's programs was used in the period. Names are compared exactly."
      expect physics.post("/sizing", request).status() == 403
      expect buyer.post("/sizing", body([unused], period: period)).status() == 400
    }

    two_open = body([license(["MATLAB"]), license(["maple"])], no_refusals)
    expect buyer.post("/sizing", two_open).status() == 400
  })
}

test "a sizing says that a license has no use before it says that no count is enough"
    with scenarios {
  with_log(example_log, buyer => {
    for (program, code) in [("maple", "no_use"), ("stata", "unreachable_limit")] {
      request = body([matlab(seats: 0), license([program])], no_refusals)
      expect is_refused(buyer.post("/sizing", request), code)
    }
  })
}

test "a replay counts each department's attempts, even if nobody is refused" with scenarios {
  with_log(example_log, buyer => {
    replayed = buyer.post("/replay", body([license(["matlab", "stata"], seats: 3)]))
    expect replayed.json_at("refusals_by_department") == `{}`
    expect counts_at(replayed, "attempts_by_department")
      == Map.of_pairs([("biology", 1), ("physics", 2)])
  })
}

test "a sizing gives the smallest count that meets the department limit too" with scenarios {
  with_log(example_log, buyer => {
    licenses = [matlab(seats: 2), license(["stata"])]
    for (limits, seats) in [("", 0), (per_department("100"), 0), (per_department("50"), 1)] {
      sized = buyer.post("/sizing", body(licenses, `"max_refusals":1` + limits))
      expect sized.int_at("seats") == seats and sized.int_at("allowed_refusals") == 1
    }

    no_matlab = [matlab(seats: 0), license(["stata"])]
    unfair = body(no_matlab, `"max_refusals":3` + per_department("50"))
    expect is_refused(buyer.post("/sizing", unfair), "unreachable_limit")
  })
}

test "a sizing's department limit is a percentage, and doesn't replace the other" with scenarios {
  with_log(example_log, buyer => {
    for limits in [
      `"max_department_refusal_percent":50`,
      `"max_refusals":1` + per_department("-1"),
      `"max_refusals":1` + per_department("100.01"),
      `"max_refusals":1` + per_department("49.999"),
    ] {
      expect buyer.post("/sizing", body([matlab()], limits)).status() == 400
    }
  })
}

test "a plan is the cheapest mix that meets the limit" with scenarios {
  with_log(example_log, buyer => {
    strict = buyer.post("/plan", body(quotes(), no_refusals))
    expect summary(strict) == "[2,1,0] for 240, refusing 0"
    expect strict.int_at("allowed_refusals") == 0
    expect counts_at(strict, "replay.attempts_by_department")
      == Map.of_pairs([("biology", 1), ("physics", 2)])
    bought = [matlab(seats: 2), license(["stata"], 1), license(["matlab", "stata"], 0)]
    expect strict.json_at("replay") == buyer.post("/replay", body(bought)).body

    half = admin().post("/plan", body(quotes(), `"max_refusal_percent":50`))
    expect summary(half) == "[1,1,0] for 160, refusing 1" and half.int_at("allowed_refusals") == 1
    expect half.text_at("replay.turned_away.0.user") == "cy"
  })
}

test "a plan costs more if the cheapest is unfair to a department" with scenarios {
  with_log(example_log, buyer => {
    for (limit, expected, by_department) in [
      ("", "[0,1,0] for 60, refusing 2", `{"physics":2}`),
      (per_department("50"), "[1,1,0] for 160, refusing 1", `{"physics":1}`),
      (per_department("49.99"), "[2,1,0] for 240, refusing 0", `{}`),
    ] {
      plan = buyer.post("/plan", body(quotes(), `"max_refusals":2` + limit))
      expect summary(plan) == expected
      expect plan.json_at("replay.refusals_by_department") == by_department
    }
  })
}

test "a budget buys the fewest refusals" with scenarios {
  with_log(example_log, buyer => {
    for (budget, expected) in [
      (160, "[1,1,0] for 160, refusing 1"),
      (159, "[0,1,0] for 60, refusing 2"),
      (0, "[0,0,0] for 0, refusing 3"),
      (1_000_000_000_000, "[2,1,0] for 240, refusing 0"),
    ] {
      plan = buyer.post("/plan", body(quotes(), "\"budget\":{budget}"))
      expect summary(plan) == expected and not plan.contains("allowed_refusals")
    }

    unfair = buyer.post("/plan", body(quotes(), `"budget":159` + per_department("50")))
    expect is_refused(unfair, "unreachable_limit")
  })
}

test "a tie goes to fewer refusals and then fewer seats, and owned seats are free" with scenarios {
  with_log(example_log, buyer => {
    cheaper_bundle = quotes_with(2, quoted(["matlab", "stata"], [(1, 110), (3, 240)]))
    for (licenses, limit, expected) in [
      (cheaper_bundle, 0, "[0,0,3] for 240, refusing 0"),
      (quotes_with(0, quoted(["matlab"], [(1, 60), (2, 60)])), 2, "[2,0,0] for 60, refusing 1"),
      (quotes_with(0, matlab(seats: 1)), 0, "[1,1,1] for 170, refusing 0"),
    ] {
      expect summary(buyer.post("/plan", body(licenses, "\"max_refusals\":{limit}"))) == expected
    }
  })
}

test "a plan says which license with offers has no use, but an owned one needs none"
    with scenarios {
  with_log(example_log, buyer => {
    unused = quotes_with(1, quoted(["Stata"], [(1, 60)]))
    for limits in [no_refusals, `"budget":0` + per_department("0")] {
      refused = buyer.post("/plan", body(unused, limits))
      expect is_refused(refused, "no_use")
      expect refused.text_at("message")
        == "No program of license 2 (`licenses[1]`) was used in the period. Names are compared exactly."
    }

    owned = quotes_with(1, license(["Stata"], seats: 1))
    plan = buyer.post("/plan", body(owned, no_refusals))
    expect summary(plan) == "[0,1,3] for 250, refusing 0"
    expect plan.json_at("replay.unused_programs") == `["Stata"]`

    for outsider in [client("department", "physics"), client("server", "north")] {
      for licenses in [unused, owned] {
        expect outsider.post("/plan", body(licenses, no_refusals)).status() == 403
      }
    }
  })
}

test "a plan may have 10,000 mixes, however few its budget allows" with scenarios {
  with_log(example_log, buyer => {
    var licenses = List.filled(4, matlab_offers(9))
    expect buyer.post("/plan", body(licenses, `"budget":0`)).status() == 200

    licenses[2] = matlab_offers(10)
    for too_many in [licenses, List.filled(200, matlab_offers(100))] {
      refused = buyer.post("/plan", body(too_many, `"budget":0`))
      expect refused.status() == 400 and refused.text_at("error") == "too_many_mixes"
    }
  })
}

test "a plan that breaks the forms is refused" with scenarios {
  with_log(example_log, buyer => {
    for limits in [
      `"budget":100,"max_refusals":0`,
      `"budget":100,"max_refusal_percent":1`,
      `"max_refusals":0,"max_refusal_percent":1`,
      `"max_department_refusal_percent":50`,
      `"budget":100` + per_department("101"),
      `"budget":-1`,
      `"budget":1.5`,
      `"budget":1000000000001`,
    ] {
      expect buyer.post("/plan", body(quotes(), limits)).status() == 400
    }

    for licenses in [
      quotes_with(0, AskedLicense { ..matlab_offers(1), seats: 1 }),
      quotes_with(0, matlab()),
      [matlab(seats: 1)],
      quotes_with(0, matlab_offers(0)),
      quotes_with(0, matlab_offers(101)),
      quotes_with(0, quoted(["matlab"], [(2, 100), (1, 100), (2, 180)])),
      quotes_with(0, quoted(["matlab"], [(0, 100)])),
      quotes_with(0, quoted(["matlab"], [(1_000_000_001, 100)])),
      quotes_with(0, quoted(["matlab"], [(1, -1)])),
      quotes_with(0, quoted(["matlab"], [(1, 1_000_000_000_001)])),
    ] {
      expect buyer.post("/plan", body(licenses, no_refusals)).status() == 400
    }

    fraction = body(quotes(), no_refusals).replace(`"price":60`, `"price":1.5`)
    expect buyer.post("/plan", fraction).status() == 400
  })
}

test "the largest offers add up" with scenarios {
  with_log(example_log, buyer => {
    largest = [(1_000_000_000, 1_000_000_000_000)]
    licenses = [quoted(["matlab"], largest), quoted(["stata"], largest)]
    expect summary(buyer.post("/plan", body(licenses, no_refusals)))
      == "[1000000000,1000000000] for 2000000000000, refusing 0"
  })
}

test "a plan doesn't buy a seat that would turn more people away" with scenarios {
  with_server(() => {
    post_as("north", [
      "09:00 checkout ann matlab physics",
      "09:10 checkout bo stata physics",
      "09:30 return ann matlab",
      "10:00 checkout cy stata physics",
      "10:30 return cy stata",
      "11:00 checkout di stata physics",
      "11:30 return di stata",
      "17:00 return bo stata",
    ])
    licenses = [quoted(["matlab"], [(1, 100)]), license(["matlab", "stata"], seats: 1)]
    expect summary(admin().post("/plan", body(licenses, `"budget":100`)))
      == "[0,1] for 0, refusing 1"
  })
}

fn matlab_peak(caller: TestClient) -> Int {
  peak = caller.get("/usage?{whole_year}").int_at("programs.0.peak_people")
  expect caller.get("/timeline?{whole_day}&program=matlab").int_at("peaks.0.people") == peak
  peak
}

const fixed_ends = "ann 08:10, bo 09:30, ed 17:00?, di 18:00?, cy 14:00"

test "at first, every session with no return is given the same length" with scenarios {
  with_log(lost_returns, _ => {
    expect admin().get("/settings").body == settings_of("fixed")
    expect ends(admin()) == fixed_ends and matlab_peak(admin()) == 2
  })
}

test "a session with no return lasts its program's median, or the set time if there's none"
    with scenarios {
  with_log(lost_returns, _ => {
    caller = if each(true, false) { admin() } else { client("department", "physics") }
    set_rule("median")
    expect ends(caller) == "ann 08:10, bo 09:30, ed 17:00?, di 10:30?, cy 14:00"
    expect matlab_peak(caller) == 1

    set_rule("median", unreturned: 600)
    expect ends(caller) == "ann 08:10, bo 09:30, ed 09:10?, di 10:30?, cy 14:00"
  })
}

test "the median holds for replays, sizings and plans" with scenarios {
  with_log(lost_returns, buyer => {
    offers = [quoted(["matlab"], [(1, 100), (2, 180)])]
    for (rule, turned_away, seats, price) in [("fixed", "cy", 2, 180), ("median", "", 1, 100)] {
      set_rule(rule)
      replayed = buyer.post("/replay", body([matlab(seats: 1)]))
      expect column(replayed, "turned_away", "user").join(" ") == turned_away
      expect buyer.post("/sizing", body([matlab()], no_refusals)).int_at("seats") == seats
      expect buyer.post("/plan", body(offers, no_refusals)).int_at("price") == price
    }
  })
}

test "the median is of all servers' sessions, and of two in the middle it's the longer"
    with scenarios {
  with_log(lost_returns, _ => {
    fay: List<Text> = ["15:00 checkout fay matlab physics", "16:00 return fay matlab"]
    post_as("south", fay)
    set_rule("median")
    for caller in [admin(), client("department", "physics")] {
      expect ends(caller) == "ann 08:10, bo 09:30, ed 17:00?, di 11:00?, cy 14:00, fay 16:00"
    }
  })
}

test "the median is of the whole of each session in the period" with scenarios {
  with_log(lost_returns, _ => {
    set_rule("median")
    expect ends(admin(), between("10:15", "13:00")) == "ed 17:00?, di 12:00?, cy 14:00"
    expect ends(admin(), between("10:15", "11:00")) == "ed 17:00?, di 18:00?"
    expect ends(admin(), between("13:00", "20:00")) == "ed 17:00?, cy 14:00"
  })
}

test "a long median takes a session into a period that the set time wouldn't, but not past a restart"
    with scenarios {
  with_log(lost_returns, _ => {
    set_rule("median", unreturned: 600)
    expect ends(admin(), between("11:00", "13:00")) == "di 12:00?, cy 14:00"

    post_as("north", ["11:30 restart"])
    expect ends(admin(), between("11:00", "13:00")) == "di 11:30?, cy 14:00"
  })
}

test "the rule is kept if it's left out, outlasts a stop, and can be set back" with scenarios {
  with_log(lost_returns, _ => {
    set_rule("median")
    expect admin().put("/settings", settings_of(none)).body == settings_of("median")
    if each(true, false) { send_sigterm() } else { kill() }
    start([])
    expect admin().get("/settings").body == settings_of("median")

    set_rule("fixed")
    expect admin().get("/settings").body == settings_of("fixed")
    expect ends(admin()) == fixed_ends and matlab_peak(admin()) == 2
  })
}

fn matlab_count() -> Int {
  admin().post("/sizing", body([matlab()], no_refusals)).int_at("seats")
}

test "a monitor's sessions are use, but don't shorten a refused person's stay" with scenarios {
  (length, seats) = each((0s, 21), (1s, 21), (9s, 21), (9_999ms, 21), (10s, 2))
  with_server(() => {
    ann = session_lines("ann", moment("2026-03-02T09:00:00Z"), 3h)
    refused = List.filled_by(20, at => "09:{10 + at} refusal user{at} matlab physics")
    post_as("north", ann + refused + monitor_log(length))
    expect matlab_count() == seats

    used = admin().get("/usage?{whole_year}")
    expect used.int_at("programs.0.sessions") == 11 and used.int_at("programs.0.people") == 2
  })
}

test "a monitor's sessions don't shorten those with no return" with scenarios {
  with_server(() => {
    set_rule("median")
    post_as(
      "north",
      monitor_log(0s) + List.filled_by(4, at => "09:0{at} checkout user{at} matlab physics"),
    )
    caller = if each(true, false) { admin() } else { client("department", "physics") }
    expect ends(caller).contains("user0 17:00?") and matlab_count() == 4

    post_as("north", session_lines("ed", moment("2026-03-02T02:00:00Z"), 30m))
    expect ends(caller).contains("user0 09:30?")
  })
}

test "a sizing's percentage also holds for the programs of the license that's sized"
    with scenarios {
  with_log(rare_stata(), _ => {
    licenses = [matlab(seats: 5), license(["stata"])]
    sized = admin().post("/sizing", body(licenses, `"max_refusal_percent":1`))
    expect sized.int_at("seats") == 1 and sized.int_at("allowed_refusals") == 10
    expect sized.int_at("replay.refusals") == 0 and sized.int_at("replay.attempts") == 1_010

    for (limit, seats) in [
      (`"max_refusal_percent":99.99`, 1),
      (`"max_refusal_percent":100`, 0),
      (`"max_refusals":10`, 0),
    ] {
      expect admin().post("/sizing", body(licenses, limit)).int_at("seats") == seats
    }

    no_matlab = body([matlab(seats: 0), license(["stata"])], `"max_refusal_percent":1`)
    expect is_refused(admin().post("/sizing", no_matlab), "unreachable_limit")
  })
}

test "a plan's percentage also holds for the programs that have offers, taken together"
    with scenarios {
  with_log(rare_stata(), _ => {
    (owned, offered) = (matlab(seats: 5), quoted(["matlab"], [(1, 100)]))
    for (first, aim, expected) in [
      (owned, `"max_refusal_percent":1`, "[5,1] for 60, refusing 0"),
      (owned, `"budget":0`, "[5,0] for 0, refusing 10"),
      (offered, `"max_refusal_percent":1`, "[1,0] for 100, refusing 10"),
    ] {
      request = body([first, quoted(["stata"], [(1, 60)])], aim)
      expect summary(admin().post("/plan", request)) == expected
    }
  })
}

fn matlab_and_bundle(seats: [Int?]) -> List<AskedLicense> {
  [license(["matlab"], seats[0]), license(["matlab", "stata"], seats[1])]
}

test "for any log, a department's attempts are its refusals with no seats" (
  lines: Lines,
  rule: UnreturnedRule,
) with scenarios {
  set_time_limit(2m)
  with_server(() => {
    post_lines(lines, rule)
    expect admin()
        .post("/replay", body(matlab_and_bundle([1, 1]), period: middle))
        .json_at("attempts_by_department")
      == admin()
        .post("/replay", body(matlab_and_bundle([0, 0]), period: middle))
        .json_at("refusals_by_department")
  })
}

test "for any log, a sizing agrees with the replays that a buyer could ask for" (
  lines: Lines,
  rule: UnreturnedRule,
) with scenarios {
  set_time_limit(2m)
  with_server(() => {
    post_lines(lines, rule)
    buyer = client("buyer", "purchasing")
    for open in 0..2 {
      var seats: List<Int?> = [1, 1], replays = List<Reply>()
      for count in 0..=User.all.size {
        seats[open] = count
        replays.push(buyer.post("/replay", body(matlab_and_bundle(seats), period: middle)))
      }

      seats[open] = none
      unused = json.decode<List<Text>>(replays[0].json_at("unused_programs"))
      for limit in 0..3 {
        sized =
          buyer.post("/sizing", body(matlab_and_bundle(seats), "\"max_refusals\":{limit}", middle))
        if ["matlab", "stata"][..open + 1].all(program => unused.has(program)) {
          expect is_refused(sized, "no_use")
        } else if replays.find_where(it => it.int_at("refusals") <= limit) is some(fewest) {
          expect sized.int_at("seats") == fewest and sized.json_at("replay") == replays[fewest].body
        } else {
          expect is_refused(sized, "unreachable_limit")
        }
      }
    }
  })
}

fn refusals_for(replay: Reply, programs: [Text]) -> Int {
  column(replay, "turned_away", "program").count(program => programs.has(program))
}

type OwnedSeats = Int where 0 <= it <= 3

test "for any log, a percentage buys the fewest seats that meet it both in all and for that program" (
  lines: Lines,
  owned: OwnedSeats,
) with scenarios {
  set_time_limit(2m)
  with_server(() => {
    post_lines(lines, :fixed)
    no_seats = admin().post("/replay", body([license(["matlab", "stata"], 0)]))
    if refusals_for(no_seats, ["stata"]) == 0 { return }
    replays = List.filled_by(User.all.size + 1, count => {
      admin().post("/replay", body([matlab(owned), license(["stata"], count)]))
    })

    offers = quoted(["stata"], List.filled_by(User.all.size, index => (index + 1, index + 1)))
    for percent in [20, 50, 99] {
      limit = "\"max_refusal_percent\":{percent}"
      sized = admin().post("/sizing", body([matlab(owned), license(["stata"])], limit))
      plan = admin().post("/plan", body([matlab(owned), offers], limit))
      groups: List<List<Text>> = [["stata"], ["matlab", "stata"]]
      fewest = replays.find_where(replay => groups.all(programs => {
        refusals_for(replay, programs) * 100 <= refusals_for(no_seats, programs) * percent
      }))

      if fewest is some(count) {
        expect sized.int_at("seats") == count and plan.int_at("seats.1") == count
      } else {
        expect is_refused(sized, "unreachable_limit") and is_refused(plan, "unreachable_limit")
      }
    }
  })
}

type ShortMs = Int where 0 <= it < 10_000

// The monitor runs at night, so it takes nobody's seat.
test "for any log, a monitor changes nobody else's sessions, and not who is turned away" (
  lines: Lines,
  rule: UnreturnedRule,
  length: ShortMs,
) with scenarios {
  set_time_limit(2m)
  with_server(() => {
    post_lines(lines, rule)
    request = body([license(["matlab", "stata"], seats: 1)])
    (listed, replayed) = (ends(admin()), admin().post("/replay", request))
    post_as("north", monitor_log(1ms * length))
    expect ends(admin()).ends_with(listed)
    expect admin().post("/replay", request).json_at("turned_away")
      == replayed.json_at("turned_away")
  })
}

data Priced { seats: Text, price: Int, replay: Reply }

fn is_within_half(replay: Reply) -> Bool {
  attempts = counts_at(replay, "attempts_by_department")
  counts_at(replay, "refusals_by_department")
    .all((department, count) => 2 * count <= (attempts.get(department) else 0))
}

test "for any log, a plan agrees with the replays that a buyer could ask for" (
  lines: Lines,
  rule: UnreturnedRule,
) with scenarios {
  set_time_limit(2m)
  with_server(() => {
    post_lines(lines, rule)
    buyer = client("buyer", "purchasing")
    offers = [quoted(["matlab"], [(2, 3), (1, 2)]), quoted(["matlab", "stata"], [(1, 3), (2, 5)])]
    var fair = List<Priced>()
    for single, single_price in [0, 2, 3] {
      for bundle, bundle_price in [0, 3, 5] {
        bought = [matlab(single), license(["matlab", "stata"], bundle)]
        replay = buyer.post("/replay", body(bought))
        if not is_within_half(replay) { continue }
        fair.push(Priced {
          seats: "[{single},{bundle}]",
          price: single_price + bundle_price,
          replay,
        })
      }
    }

    has_matlab = lines.any(it => it.program is :matlab and it.kind is :checkout | :refusal)
    cheapest = fair
      .filter(it => it.replay.int_at("refusals") <= 2)
      .sorted_by(it => (it.price, it.replay.int_at("refusals")))
    fewest =
      fair.filter(it => it.price <= 5).sorted_by(it => (it.replay.int_at("refusals"), it.price))
    for (aim, ranked) in [(`"max_refusals":2`, cheapest), (`"budget":5`, fewest)] {
      plan = buyer.post("/plan", body(offers, aim + per_department("50")))
      if not has_matlab {
        expect is_refused(plan, "no_use")
      } else if ranked.first() is some(best) {
        expect plan.json_at("seats") == best.seats and plan.int_at("price") == best.price
        expect plan.json_at("replay") == best.replay.body
      } else {
        expect is_refused(plan, "unreachable_limit")
      }
    }
  })
}

// The generated logs only have the first two.
table Spelling | text: Str {
  matlab       | "matlab"
  stata        | "stata"
  capitalized  | "Matlab"
  padded       | "stata "
  spss         | "spss"
}

type Bundle = List<Spelling> where 1 <= it.size <= 4
type Bundles = List<Bundle> where 1 <= it.size <= 3
type PeriodLength = Int where 1 <= it <= 19

data Question { from: Minute, length: PeriodLength, bundles: Bundles }

fn Question.period(self) -> Span {
  between("09:{@from.zero_pad(2)}", "09:{(@from + @length).zero_pad(2)}")
}

fn Question.licenses(self) -> List<AskedLicense> {
  @bundles.map(bundle => license(bundle.map(it => copy it.text), seats: 1))
}

// The programs that have a row in the usage of the question's period.
fn Question.used_programs(self) -> List<Text> {
  column(admin().get("/usage?{@period().query()}"), "programs", "program")
}

test "for any log, a replay names just the listed programs that have no row of usage" (
  lines: Lines,
  asked: Question,
  rule: UnreturnedRule,
) with scenarios {
  set_time_limit(2m)
  with_server(() => {
    post_lines(lines, rule)
    used = asked.used_programs()
    var unused = List<Text>()
    for listed in asked.licenses() {
      for program in listed.programs {
        if not used.has(program) { unused.push_unique(program) }
      }
    }

    replayed = admin().post("/replay", body(asked.licenses(), period: asked.period()))
    expect replayed.json_at("unused_programs") == json.encode(unused)
  })
}

test "for any log, a sizing gets no_use just when none of its license's programs has a row of usage" (
  lines: Lines,
  asked: Question,
  rule: UnreturnedRule,
) with scenarios {
  set_time_limit(2m)
  with_server(() => {
    post_lines(lines, rule)
    used = asked.used_programs()
    for open in 0..asked.bundles.size {
      var licenses = asked.licenses()
      licenses[open].seats = none
      sized = admin().post("/sizing", body(licenses, no_refusals, asked.period()))
      if licenses[open].programs.any(program => used.has(program)) {
        expect sized.status() == 200 or is_refused(sized, "unreachable_limit")
      } else {
        expect is_refused(sized, "no_use")
      }
    }
  })
}

// A department with a license server of its own, so that every route has something to show.
fn set_up_department(name: Str) -> Customer {
  server = client("server", "{name}-server")
  _ = post_log(server, [
    "09:00 checkout {name}-user {name}-program {name}",
    "09:05 refusal {name}-guest {name}-program {name}",
    "09:30 return {name}-user {name}-program",
    "10:00 restart",
  ])
  department = client("department", name)
  for report in Report.all {
    expect department.get("/{report.name}?{whole_day}").status() == 200
  }

  _ = admin().post("/replay", body([matlab(seats: 1)], period: day))
  own = license(["{name}-program"])
  _ = admin().post("/sizing", body([own], no_refusals, day))
  stata = license(["stata"], seats: 1)
  _ = admin().post("/sizing", body([own, stata], `"max_refusal_percent":1`, day))
  offers = quoted(["{name}-program", "stata"], [(1, 60), (2, 100)])
  for aim in [no_refusals, `"max_refusal_percent":1`, `"budget":100`] {
    _ = admin().post("/plan", body([offers, stata], aim + per_department("50"), day))
  }

  spare = issue_key("department", name)
  revoke = admin().new_request("DELETE", "/keys/{spare.text_at("id")}", "")
  buyer = client("buyer", "purchasing")
  Customer {
    people: [department, server],
    staff: [admin(), buyer],
    refused: [
      (server, "/* except /events /settings /healthz"),
      (department, "POST /events"),
      (buyer, "POST PUT DELETE /* except /replay /sizing /plan"),
      (buyer, "/keys/*"),
    ],
    staff_only: ["/keys/*", "PUT /settings", "POST /replay", "POST /sizing", "POST /plan"],
    leavers: [(bearer("{name}-spare", spare.text_at("key")), revoke)],
  }
}

// This and the next test find each route by themselves, including any that's added later.
test "each route keeps departments apart" with scenarios {
  set_time_limit(5m)
  access_test.run(with_server, set_up_department)
}

test "no sequence of requests breaks a rule" (seed: request_search.Seed) with scenarios {
  set_time_limit(5m)
  request_search.run(with_server, seed, set_up_department)
}
