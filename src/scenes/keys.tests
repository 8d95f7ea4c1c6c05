// Issuing and revoking keys.
import server/scenarios { anonymous, kill, start }
import /src/main { with_server }
import ./helpers { admin, bearer, body, client, day, issue_key, matlab, post_log, whole_day }
import ./sample_logs { quotes, short_log }

test "only IT manages keys" with scenarios {
  with_server(() => {
    id = issue_key("buyer", "purchasing").text_at("id")
    other = client(each("server", "department", "buyer"), "other")
    expect other.post("/keys", `{"role":"buyer","name":"me"}`).status() == 403
    expect other.get("/keys").status() == 403
    expect other.delete("/keys/{id}").status() == 403
    expect anonymous().get("/keys").status() == 401
    expect issue_key("admin", "me").status() == 400
    expect admin().get("/keys").int_at("keys.size") == 2
  })
}

test "a key survives a crash, is shown only once, and works until it's revoked" with scenarios {
  with_server(() => {
    issued = issue_key("department", "physics")
    physics = bearer("physics", issued.text_at("key"))
    kill()
    start([])
    expect physics.get("/keys").status() == 403
    listed = admin().get("/keys")
    expect listed.json_at("keys.0.holder") == `{"role":"department","name":"physics"}`
    expect not listed.contains(issued.text_at("key"))

    expect admin().delete("/keys/{issued.text_at("id")}").status() == 204
    expect physics.get("/keys").status() == 401
    expect admin().delete("/keys/{issued.text_at("id")}").status() == 404
  })
}

test "a revoked key can't post, read or replay" with scenarios {
  with_server(() => {
    issued = issue_key(each("server", "department", "buyer"), "physics")
    revoked = bearer("revoked", issued.text_at("key"))
    expect revoked.get("/settings").status() == 200
    _ = admin().delete("/keys/{issued.text_at("id")}")

    expect post_log(revoked, short_log).status() == 401
    expect revoked.post("/replay", body([matlab(seats: 1)], period: day)).status() == 401
    expect revoked.post("/plan", body(quotes(), `"budget":0`)).status() == 401
    for path in ["settings", "sessions", "refusals", "usage", "timeline"] {
      expect revoked.get("/{path}?{whole_day}").status() == 401
    }
  })
}
