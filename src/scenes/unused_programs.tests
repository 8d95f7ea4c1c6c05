// Programs that a request lists, but that nobody used in its period.
import json
import server/scenarios
import /src/assumptions { UnreturnedRule }
import /src/main { with_server }
import /src/samples { Minute }
import ./helpers {
  AskedLicense, Span, admin, between, body, client, column, is_refused, license, matlab,
  no_refusals, per_department, post_as, quoted, summary, with_log, year,
}
import ./sample_logs { Lines, example_log, post_lines, quotes_with }

test "a replay names each unused program once, in the order of the request" with scenarios {
  with_log(example_log, buyer => {
    licenses = [license(["spss", "matlab"], seats: 1), license(["R", "spss"], seats: 1)]
    replayed = buyer.post("/replay", body(licenses))
    expect replayed.int_at("attempts") == 2 and replayed.int_at("refusals") == 1
    expect replayed.json_at("unused_programs") == `["spss","R"]`
  })
}

test "a sizing names a misspelled program, which adds no seats" with scenarios {
  with_log(example_log, buyer => {
    for (licenses, seats, unused) in [
      ([license(["matlab", "stata"])][..], 3, `[]`),
      ([license(["matlab", "Stata"])][..], 2, `["Stata"]`),
      ([matlab(seats: 2), license(["matlab", "maple"])][..], 0, `["maple"]`),
    ] {
      sized = buyer.post("/sizing", body(licenses, no_refusals))
      expect sized.int_at("seats") == seats and sized.json_at("replay.unused_programs") == unused
    }
  })
}

test "an estimated session is use for as long as it runs" with scenarios {
  with_log(example_log, buyer => {
    bundle = [license(["matlab", "stata"], seats: 1)]
    for (from, attempts, unused) in [
      ("10:30", 1, `["matlab"]`),
      ("11:00", 0, `["matlab","stata"]`),
    ] {
      request = body(bundle, period: between(from, "12:00"))
      replayed = buyer.post("/replay", request)
      expect replayed.status() == 200 and replayed.int_at("attempts") == attempts
      expect replayed.json_at("unused_programs") == unused
    }
  })
}

test "a program that was only refused is used" with scenarios {
  with_log(example_log, buyer => {
    post_as("north", ["12:00 refusal di sas biology"])
    sized = buyer.post("/sizing", body([license(["sas"])], no_refusals))
    expect sized.int_at("seats") == 1 and sized.json_at("replay.unused_programs") == `[]`
  })
}

test "a license with no use isn't sized, and only a buyer's good request is told so"
    with scenarios {
  with_log(example_log, buyer => {
    physics = client("department", "physics")
    last_year = Span { from: "2025-01-01T00:00:00Z", to: year.from }
    for (unused, period) in [(license(["MATLAB"]), year), (matlab(), last_year)] {
      request = body([unused], no_refusals, period)
      refused = buyer.post("/sizing", request)
      expect is_refused(refused, "no_use")
      expect refused.text_at("message")
        == "None of that license's programs was used in the period. Names are compared exactly."
      expect physics.post("/sizing", request).status() == 403
      expect buyer.post("/sizing", body([unused], period: period)).status() == 400
    }

    two_open = body([license(["MATLAB"]), license(["maple"])], no_refusals)
    expect buyer.post("/sizing", two_open).status() == 400
  })
}

test "a sizing says that a license has no use before it says that no count is enough"
    with scenarios {
  with_log(example_log, buyer => {
    for (program, code) in [("maple", "no_use"), ("stata", "unreachable_limit")] {
      request = body([matlab(seats: 0), license([program])], no_refusals)
      expect is_refused(buyer.post("/sizing", request), code)
    }
  })
}

test "a plan says which license with offers has no use, but an owned one needs none"
    with scenarios {
  with_log(example_log, buyer => {
    unused = quotes_with(1, quoted(["Stata"], [(1, 60)]))
    for limits in [no_refusals, `"budget":0` + per_department("0")] {
      refused = buyer.post("/plan", body(unused, limits))
      expect is_refused(refused, "no_use")
      expect refused.text_at("message")
        == "No program of license 2 (`licenses[1]`) was used in the period. Names are compared exactly."
    }

    owned = quotes_with(1, license(["Stata"], seats: 1))
    plan = buyer.post("/plan", body(owned, no_refusals))
    expect summary(plan) == "[0,1,3] for 250, refusing 0"
    expect plan.json_at("replay.unused_programs") == `["Stata"]`

    for outsider in [client("department", "physics"), client("server", "north")] {
      for licenses in [unused, owned] {
        expect outsider.post("/plan", body(licenses, no_refusals)).status() == 403
      }
    }
  })
}

// The generated logs only have the first two.
table Spelling | text: Str {
  matlab       | "matlab"
  stata        | "stata"
  capitalized  | "Matlab"
  padded       | "stata "
  spss         | "spss"
}

type Bundle = List<Spelling> where 1 <= it.size <= 4
type Bundles = List<Bundle> where 1 <= it.size <= 3

type PeriodLength = Int where 1 <= it <= 19

data Question { from: Minute, length: PeriodLength, bundles: Bundles }

fn Question.period(self) -> Span {
  between("09:{@from.zero_pad(2)}", "09:{(@from + @length).zero_pad(2)}")
}

fn Question.licenses(self) -> List<AskedLicense> {
  @bundles.map(bundle => license(bundle.map(it => copy it.text), seats: 1))
}

// The programs that have a row in the usage of the question's period.
fn Question.used_programs(self) -> List<Text> {
  column(admin().get("/usage?{@period().query()}"), "programs", "program")
}

test "for any log, a replay names just the listed programs that have no row of usage" (
  lines: Lines,
  asked: Question,
  rule: UnreturnedRule,
) with scenarios {
  set_time_limit(2m)
  with_server(() => {
    post_lines(lines, rule)
    used = asked.used_programs()
    var unused = List<Text>()
    for listed in asked.licenses() {
      for program in listed.programs {
        if not used.has(program) { unused.push_unique(program) }
      }
    }

    replayed = admin().post("/replay", body(asked.licenses(), period: asked.period()))
    expect replayed.json_at("unused_programs") == json.encode(unused)
  })
}

test "for any log, a sizing gets no_use just when none of its license's programs has a row of usage" (
  lines: Lines,
  asked: Question,
  rule: UnreturnedRule,
) with scenarios {
  set_time_limit(2m)
  with_server(() => {
    post_lines(lines, rule)
    used = asked.used_programs()
    for open in 0..asked.bundles.size {
      var licenses = asked.licenses()
      licenses[open].seats = none
      sized = admin().post("/sizing", body(licenses, no_refusals, asked.period()))
      if licenses[open].programs.any(program => used.has(program)) {
        expect sized.status() == 200 or is_refused(sized, "unreachable_limit")
      } else {
        expect is_refused(sized, "no_use")
      }
    }
  })
}
