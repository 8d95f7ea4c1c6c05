// The four reports, and the parameters that they take.
import json
import server/scenarios { Reply }
import /src/assumptions { UnreturnedRule }
import /src/main { with_server }
import /src/samples { Program, User }
import ./helpers {
  Listed, Report, Span, admin, between, body, client, day, ends, matlab, no_refusals, post_as,
  post_log, set_rule, whole_day, with_log, year,
}
import ./sample_logs { Lines, busy_morning, middle, moment, post_lines, session_lines }

test "a session is estimated until its return arrives, and ends at its own server's restart"
    with scenarios {
  with_server(() => {
    (north, south) = (client("server", "north"), client("server", "north2"))
    _ = post_log(north, ["09:00 checkout ann matlab physics"])
    _ = post_log(south, ["09:30 restart", "09:40 return ann matlab"])
    expect admin().get("/sessions?{whole_day}").text_at("sessions.0.end")
      == "2026-03-02T17:00:00.000Z"

    _ = post_log(north, ["11:00 restart"])
    cut_short = admin().get("/sessions?{whole_day}")
    expect cut_short.text_at("sessions.0.end") == "2026-03-02T11:00:00.000Z"
    expect cut_short.json_at("sessions.0.is_estimated") == "true"

    _ = post_log(north, ["10:00 return ann matlab"])
    returned = admin().get("/sessions?{whole_day}")
    expect returned.text_at("sessions.0.end") == "2026-03-02T10:00:00.000Z"
    expect returned.json_at("sessions.0.is_estimated") == "false"
  })
}

test "a return with another handle or spelling is accepted, and ends no session" with scenarios {
  with_server(() => {
    post_as("north", [
      "09:00 checkout ann matlab physics 7",
      "09:00 checkout bo matlab physics",
      "10:00 return ann matlab",
      "10:00 return Bo matlab",
    ])
    expect ends(admin()) == "ann 17:00?, bo 17:00?"
  })
}

test "a period has the whole of each session that overlaps it" with scenarios {
  with_server(() => {
    post_as("north", [
      "07:00 restart",
      "08:00 checkout ann matlab physics",
      "08:00 checkout bo matlab biology",
      "09:00 return bo matlab",
      "10:00 checkout cy matlab physics",
      "12:00 return ann matlab",
      "13:00 restart",
    ])
    post_as("north2", ["09:30 checkout di stata biology", "14:00 restart"])

    path = "/sessions?{between("09:00", "10:00").query()}"
    listed = admin().get(path)
    expect listed.int_at("total") == 2
    expect listed.text_at("sessions.0.start") == "2026-03-02T08:00:00.000Z"
    expect listed.text_at("sessions.0.end") == "2026-03-02T12:00:00.000Z"
    expect listed.text_at("sessions.1.end") == "2026-03-02T14:00:00.000Z"

    expect admin().get("{path}&program=stata").json_at("sessions")
      == "[{listed.json_at("sessions.1")}]"
    expect admin().get("{path}&limit=1").int_at("sessions.size") == 1
    expect admin().get("{path}&offset=1").text_at("sessions.0.user") == "di"
    expect admin().get("{path}&offset=9").int_at("sessions.size") == 0
    expect admin().get("/sessions?{between("09:00", "09:00").query()}").status() == 400
  })
}

test "a period has the whole of a session that began and ended years away" with scenarios {
  with_server(() => {
    post_as("north", [
      "09:00 checkout ann matlab physics",
      "2030-03-02T09:00:00Z return ann matlab",
    ])
    listed = admin().get("/sessions?from=2028-06-01T00:00:00Z&to=2028-06-01T01:00:00Z")
    expect listed.int_at("total") == 1 and listed.json_at("sessions.0.is_estimated") == "false"
    expect listed.text_at("sessions.0.start") == "2026-03-02T09:00:00.000Z"
    expect listed.text_at("sessions.0.end") == "2030-03-02T09:00:00.000Z"
  })
}

test "retries are folded across servers, and a department sees only its own" with scenarios {
  with_server(() => {
    post_as("north", [
      "09:00 refusal ann matlab physics",
      "09:01 refusal bo matlab biology",
      "09:20 refusal ann matlab physics",
    ])
    post_as("south", ["09:10 refusal ann matlab physics"])

    listed = admin().get("/refusals?{whole_day}")
    expect listed.int_at("total") == 2 and listed.int_at("refusals.0.tries") == 3
    expect admin().get("/refusals?{between("08:00", "09:01").query()}").int_at("total") == 1

    own = client("department", "biology").get("/refusals?{whole_day}")
    expect own.int_at("total") == 1 and own.text_at("refusals.0.user") == "bo"
  })
}

test "only the refusals in the period that the caller may see are folded" with scenarios {
  with_log(["09:58 refusal ann matlab physics", "10:02 refusal ann matlab biology"], _ => {
    for (caller, period, department, first_try, tries) in [
      (admin(), year, "physics", "09:58", 2),
      (client("department", "biology"), year, "biology", "10:02", 1),
      (admin(), between("09:00", "10:00"), "physics", "09:58", 1),
      (admin(), between("10:00", "11:00"), "biology", "10:02", 1),
    ] {
      listed = caller.get("/refusals?{period.query()}")
      expect listed.int_at("total") == 1 and listed.int_at("refusals.0.tries") == tries
      expect listed.text_at("refusals.0.department") == department
      expect listed.text_at("refusals.0.first_try") == "2026-03-02T{first_try}:00.000Z"
    }
  })
}

test "usage and its timeline count people at once, and a department's count its own"
    with scenarios {
  with_log(busy_morning, _ => {
    used = admin().get("/usage?{whole_day}")
    expect used.int_at("programs.size") == 3
    expect used.text_at("programs.0.program") == "maple" and used.int_at("programs.0.refusals") == 1
    expect used.json_at("programs.1")
      == json.object()
        .put("program", "matlab")
        .put("sessions", 3)
        .put("estimated_sessions", 1)
        .put("people", 3)
        .put("peak_people", 2)
        .put("peak_at", "2026-03-02T09:10:00.000Z")
        .put("refusals", 1)
        .finish()

    hourly = "/timeline?{between("08:00", "12:00").query()}&program=matlab&step=hour"
    timeline = admin().get(hourly)
    expect List.filled_by(4, hour => timeline.int_at("peaks.{hour}.people")) == [0, 2, 1, 0]
    expect admin().get("/timeline?from=0001-01-01T00:00:00Z&to=9999-01-01T00:00:00Z").status()
      == 400

    biology = client("department", "biology")
    expect biology.get("/usage?{whole_day}").int_at("programs.1.peak_people") == 1
    expect biology.get(hourly).int_at("peaks.1.people") == 1
  })
}

test "a timeline's steps are counted from the start of its period" with scenarios {
  with_server(() => {
    post_as("north", [
      "09:00 checkout ann matlab physics",
      "10:00 checkout bo matlab physics",
      "10:15 return ann matlab",
      "10:45 return bo matlab",
    ])
    timeline = admin().get("/timeline?{between("09:30", "11:00").query()}&step=hour")
    expect timeline.int_at("peaks.size") == 2
    for step, (from, people, at) in [("09:30", 2, "10:00"), ("10:30", 1, "10:30")] {
      expect timeline.text_at("peaks.{step}.from") == "2026-03-02T{from}:00.000Z"
      expect timeline.int_at("peaks.{step}.people") == people
      expect timeline.text_at("peaks.{step}.at") == "2026-03-02T{at}:00.000Z"
    }
  })
}

// Someone who arrives needs a seat beside each earlier person who hasn't left.
fn most_at_once(listed: [Listed]) -> Int {
  List
      .filled_by(listed.size, index => {
        present = listed[..index].filter(earlier => earlier.end > listed[index].start)
        Set.of(present.map(it => it.user) + [listed[index].user]).size
      })
      .max()
    else 0
}

test "for any log, each caller's usage agrees with their lists" (lines: Lines, rule: UnreturnedRule)
    with scenarios {
  set_time_limit(2m)
  with_server(() => {
    post_lines(lines, rule)
    period = middle.query()
    for caller in [admin(), client("department", "physics")] {
      usage = caller.get("/usage?{period}")
      var row = 0
      for program in Program.all {
        query = "{period}&program={program.name}"
        listed = json.decode<List<Listed>>(caller.get("/sessions?{query}").json_at("sessions"))
        refusals = caller.get("/refusals?{query}").int_at("total")
        expect caller.get("/timeline?{query}").int_at("peaks.0.people") == most_at_once(listed)
        if listed.is_empty() and refusals == 0 { continue }

        expect usage.text_at("programs.{row}.program") == program.name
        for (field, expected) in [
          ("sessions", Int(listed.size)),
          ("estimated_sessions", listed.count(it => it.is_estimated)),
          ("people", User.all.count(user => listed.any(it => it.user == user.name))),
          ("peak_people", most_at_once(listed)),
          ("refusals", refusals),
        ] {
          expect usage.int_at("programs.{row}.{field}") == expected
        }

        row += 1
      }

      expect usage.int_at("programs.size") == row
    }
  })
}

const all_time = Span { from: "0000-01-01T00:00:00Z", to: "9999-12-31T23:59:59Z" }

test "events at the ends of the calendar don't break the reports" with scenarios {
  with_server(() => {
    at = each("0000-01-01T00:00:00Z", "9999-12-31T23:59:58Z")
    post_as("north", ["{at} {each("checkout", "refusal")} ann matlab physics"])
    expect ["sessions", "refusals"].sum(
      list => admin().get("/{list}?{all_time.query()}").int_at("total")
    ) == 1
    expect admin().get("/usage?{all_time.query()}").int_at("programs.size") == 1
  })
}

test "a median as long as the calendar doesn't break the reports" with scenarios {
  with_server(() => {
    post_as("north", [
      "0000-01-01T00:00:00Z checkout ann matlab physics",
      "9999-12-31T23:59:58Z return ann matlab",
      "9999-12-31T23:59:58Z checkout bo matlab physics",
    ])
    set_rule("median")

    expect admin().get("/sessions?{all_time.query()}").text_at("sessions.1.end")
      == "+019999-12-31T23:59:56.000Z"
    expect admin().get("/usage?{all_time.query()}").int_at("programs.0.peak_people") == 1
    expect admin().post("/sizing", body([matlab()], no_refusals, all_time)).int_at("seats") == 1
  })
}

fn is_unknown(reply: Reply, name: Str) -> Bool {
  reply.status() == 400
    and reply.text_at("error") == "unknown_name"
    and reply.text_at("field") == name
}

test "a report refuses a filter that it doesn't take" with scenarios {
  with_server(() => {
    nine = moment("2026-03-02T09:00:00Z")
    post_as("north", session_lines("ann", nine, 1h) + session_lines("bo", nine, 1h, "stata"))
    expect admin().get("/timeline?{whole_day}&step=day&program=matlab").int_at("peaks.0.people")
      == 1
    for report in Report.all {
      expect is_unknown(admin().get("/{report.name}?{whole_day}&programs=matlab"), "programs")
    }

    expect is_unknown(admin().get("/usage?{whole_day}&step=day"), "step")
    expect is_unknown(admin().get("/timeline?{whole_day}&limit=1"), "limit")
    page = admin().get("/sessions?{whole_day}&program=matlab&program=stata&offset=1&limit=1")
    expect page.status() == 200 and page.text_at("sessions.0.user") == "bo"
  })
}

test "a report names its first unknown parameter before any other fault, and other routes don't"
    with scenarios {
  with_server(() => {
    expect is_unknown(admin().get("/usage?from=nonsense&zone=utc&area=x"), "zone")
    expect admin().get("/settings?zone=utc").status() == 200
  })
}

table Parameter | value: Str {
  program       | "matlab"
  offset        | "1"
  limit         | "1"
  step          | "hour"
}

type Suffix = Text where it.size <= 20

test "each report takes just its own parameters, and names any other" (
  report: Report,
  suffix: Suffix,
) with scenarios {
  set_time_limit(2m)
  with_server(() => {
    for parameter in Parameter.all {
      for name in [parameter.name + suffix, copy parameter.name, parameter.name.upper_ascii()] {
        given = "{name.percent_encode()}={parameter.value}"
        for query in ["{whole_day}&{given}", "{given}&{whole_day}&"] {
          reply = admin().get("/{report.name}?{query}")
          if report.takes.words().has(name) {
            expect reply.status() == 200
          } else {
            expect is_unknown(reply, name)
          }
        }
      }
    }

    // As in a sizing, a misspelled name is reported ahead of the one that's then missing.
    expect is_unknown(admin().get("/{report.name}?{whole_day.replace("from", "form")}"), "form")
    expect is_unknown(admin().get("/{report.name}?{whole_day}&matlab"), "matlab")
    expect admin().get("/{report.name}?{whole_day}&%70rogram=matlab").status() == 200
  })
}
