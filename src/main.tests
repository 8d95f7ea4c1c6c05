// A scene runs the real server on a simulated network, disk and clock. The two here try every
// route, and the rest are in scenes/, by subject.
import server/access_test { Customer }
import server/request_search
import server/scenarios
import ./scenes/helpers {
  Report, admin, bearer, body, client, day, issue_key, license, matlab, no_refusals, per_department,
  post_log, quoted, whole_day,
}

pub const admin_token = "a-long-token-for-the-tests"

pub fn with_server(scene: fn()) {
  scenarios.run(main, settings: ["ADMIN_TOKENS=it:{admin_token}"], scene)
}

// A department with a license server of its own, so that every route has something to show.
fn set_up_department(name: Str) -> Customer {
  server = client("server", "{name}-server")
  _ = post_log(server, [
    "09:00 checkout {name}-user {name}-program {name}",
    "09:05 refusal {name}-guest {name}-program {name}",
    "09:30 return {name}-user {name}-program",
    "10:00 restart",
  ])
  department = client("department", name)
  for report in Report.all {
    expect department.get("/{report.name}?{whole_day}").status() == 200
  }

  _ = admin().post("/replay", body([matlab(seats: 1)], period: day))
  own = license(["{name}-program"])
  _ = admin().post("/sizing", body([own], no_refusals, day))
  stata = license(["stata"], seats: 1)
  _ = admin().post("/sizing", body([own, stata], `"max_refusal_percent":1`, day))
  offers = quoted(["{name}-program", "stata"], [(1, 60), (2, 100)])
  for aim in [no_refusals, `"max_refusal_percent":1`, `"budget":100`] {
    _ = admin().post("/plan", body([offers, stata], aim + per_department("50"), day))
  }

  spare = issue_key("department", name)
  revoke = admin().new_request("DELETE", "/keys/{spare.text_at("id")}", "")
  buyer = client("buyer", "purchasing")
  Customer {
    people: [department, server],
    staff: [admin(), buyer],
    refused: [
      (server, "/* except /events /settings /healthz"),
      (department, "POST /events"),
      (buyer, "POST PUT DELETE /* except /replay /sizing /plan"),
      (buyer, "/keys/*"),
    ],
    staff_only: ["/keys/*", "PUT /settings", "POST /replay", "POST /sizing", "POST /plan"],
    leavers: [(bearer("{name}-spare", spare.text_at("key")), revoke)],
  }
}

// This and the next test find each route by themselves, including any that's added later.
test "each route keeps departments apart" with scenarios {
  set_time_limit(5m)
  access_test.run(with_server, set_up_department)
}

test "no sequence of requests breaks a rule" (seed: request_search.Seed) with scenarios {
  set_time_limit(5m)
  request_search.run(with_server, seed, set_up_department)
}
