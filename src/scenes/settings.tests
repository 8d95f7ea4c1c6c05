// Reading and changing the settings. What the median rule does is in medians.tests.
import tasks
import server/scenarios { kill, start }
import /src/main { with_server }
import ./helpers { admin, client, post_as, settings_of, whole_day, with_log }
import ./sample_logs { lost_returns }

test "IT's settings are saved, and apply to logs that were already posted" with scenarios {
  with_server(() => {
    post_as("north", [
      "09:00 checkout bo matlab biology",
      "09:00 refusal ann matlab physics",
      "09:02 refusal ann matlab physics",
    ])
    wanted = `{"retry_interval_seconds":119,"unreturned_session_seconds":3600}`
    expect client("buyer", "purchasing").put("/settings", wanted).status() == 403
    expect admin().put("/settings", wanted.replace("119", "-1")).status() == 400
    expect admin().get("/refusals?{whole_day}").int_at("total") == 1

    expect admin().put("/settings", wanted).status() == 200
    kill()
    start([])
    expect admin().get("/settings").body == settings_of("fixed", retry: 119, unreturned: 3600)
    expect admin().get("/refusals?{whole_day}").int_at("total") == 2
    expect admin().get("/sessions?{whole_day}").text_at("sessions.0.end")
      == "2026-03-02T10:00:00.000Z"
  })
}

test "a change that leaves the rule out doesn't undo one that sets it at the same time"
    with scenarios {
  with_server(() => {
    changes = [settings_of(none), settings_of("median"), settings_of(none)]
    replies =
      simulate(only: [], () => tasks.map_index(3, i => admin().put("/settings", changes[i])))
    expect replies.all(reply => reply.status() == 200)
    expect admin().get("/settings").body == settings_of("median")
  })
}

test "a bad or forbidden change of the rule changes nothing" with scenarios {
  with_log(lost_returns, _ => {
    for bad in [
      `"mean"`,
      `"Median"`,
      `""`,
      `null`,
      `1`,
      `true`,
      `["median"]`,
      `{"median":[]}`,
      `{"median":null}`,
    ] {
      wanted = settings_of("median", retry: 60).replace(`"median"`, bad)
      expect admin().put("/settings", wanted).status() == 400
    }

    expect admin().put("/settings", `{"unreturned_session_rule":"median"}`).status() == 400
    expect client("buyer", "purchasing").put("/settings", settings_of("median")).status() == 403
    expect admin().get("/settings").body == settings_of("fixed")
  })
}
