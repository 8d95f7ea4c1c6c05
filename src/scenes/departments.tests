// A department sees its own use and nobody else's.
import server/scenarios { anonymous }
import server/two_worlds
import /src/assumptions { UnreturnedRule }
import /src/main { with_server }
import /src/samples { Department }
import ./helpers {
  Report, body, client, day, ends, matlab, matlab_offers, no_refusals, post_as, post_log, set_rule,
  whole_day, with_log,
}
import ./sample_logs { Line, Lines, lost_returns, middle, post_lines }

test "a department sees its own sessions, a buyer all, and a server none" with scenarios {
  with_server(() => {
    north = client("server", "north")
    _ = post_log(north, ["09:00 checkout ann matlab physics", "09:00 checkout bo matlab biology"])
    path = "/sessions?{whole_day}"
    own = client("department", "biology").get(path)
    expect own.int_at("total") == 1 and own.text_at("sessions.0.user") == "bo"
    expect client("buyer", "purchasing").get(path).int_at("total") == 2
    expect north.get(path).status() == 403
    expect anonymous().get(path).status() == 401
  })
}

test "one person's return ends one session, even if they're in two departments" with scenarios {
  with_server(() => {
    post_as("north", [
      "09:00 checkout ann matlab physics",
      "09:30 checkout ann matlab biology",
      "10:00 return ann matlab",
    ])
    for (department, end) in [("physics", "17:00"), ("biology", "10:00")] {
      own = client("department", department).get("/sessions?{whole_day}")
      expect own.int_at("total") == 1
      expect own.text_at("sessions.0.end") == "2026-03-02T{end}:00.000Z"
    }
  })
}

test "a department can't tell what another's people did, even on a server that's new to it"
    with scenarios {
  set_time_limit(5m)
  two_worlds.run(with_server, worlds => {
    (north, east) = (client("server", "north"), client("server", "east"))
    (physics, biology) = (client("department", "physics"), client("department", "biology"))
    _ = post_log(north, ["09:00 checkout ann matlab physics", "09:00 refusal bo matlab physics"])
    _ = worlds.secretly(owner: biology, outsiders: [physics], () => {
      post_log(east, ["09:00 refusal bo matlab biology", "09:00 checkout bo matlab biology"])
    })

    sizing = body([matlab()], no_refusals, day)
    expect physics.post("/sizing", sizing).status() == 403
    expect physics.post("/plan", body([matlab_offers(2)], `"budget":100`)).status() == 403
    for report in Report.all {
      for department in [physics, biology] {
        expect department.get("/{report.name}?{whole_day}").status() == 200
      }
    }
  })
}

test "a department's median gives away nothing about another's sessions" with scenarios {
  with_log(lost_returns, _ => {
    set_rule("median")
    physics = client("department", "physics")
    before = ends(physics)
    post_as("south", [
      "15:00 checkout fay matlab biology",
      "15:00 checkout gus stata biology",
      "15:07 return gus stata",
      "16:00 return fay matlab",
    ])
    expect ends(physics) == before
    expect ends(client("buyer", "purchasing"))
      == "ann 08:10, bo 09:30, ed 09:07?, di 11:00?, cy 14:00, fay 16:00, gus 15:07"
  })
}

fn reports_for_physics(lines: [Line], rule: UnreturnedRule) -> List<Text> {
  var replies = List<Text>()
  with_server(() => {
    post_lines(lines, rule)
    physics = client("department", "physics")
    for report in Report.all {
      reply = physics.get("/{report.name}?{middle.query()}")
      expect reply.status() == 200
      replies.push(reply.body)
    }
  })

  replies
}

// The proof in privacy.stet compares logs in which a department's lines have the same numbers.
// Here they change, as they would in a real log, and a server may drop out.
test "for any log, a department's reports are the same without the others' lines" (
  drawn: Lines,
  rule: UnreturnedRule,
) with scenarios {
  set_time_limit(2m)

  // Each person checks out for one department, but may be refused for either.
  lines = drawn.map(line => {
    home: Department = if line.user is :ann | :bo { :physics } else { :biology }
    Line { ..line, department: if line.kind is :refusal { line.department } else { home } }
  })

  own = lines.filter(line => line.kind is :restart or line.department is :physics)
  expect reports_for_physics(lines, rule) == reports_for_physics(own, rule)
}
