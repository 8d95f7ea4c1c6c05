// These tests run the real server on a simulated network, disk and clock.
import json
import server/scenarios { Reply, TestClient, anonymous, as_user, kill, start }

const admin_token = "a-long-token-for-the-tests"

fn with_server(scene: fn()) {
  scenarios.run(main, settings: ["ADMIN_TOKENS=it:{admin_token}"], scene)
}

fn bearer(name: Str, token: Str) -> TestClient {
  as_user(name).with_header("authorization", "Bearer {token}")
}

fn admin() -> TestClient { bearer("it", admin_token) }

fn issue_key(role: Str, name: Str) -> Reply {
  admin().post("/keys", json.object().put("role", role).put("name", name).finish())
}

fn client(role: Str, name: Str) -> TestClient { bearer(name, issue_key(role, name).text_at("key")) }

test "only IT manages keys" with scenarios {
  with_server(() => {
    id = issue_key("buyer", "purchasing").text_at("id")
    other = client(each("server", "department", "buyer"), "other")
    expect other.post("/keys", `{"role":"buyer","name":"me"}`).status() == 403
    expect other.get("/keys").status() == 403
    expect other.delete("/keys/{id}").status() == 403
    expect anonymous().get("/keys").status() == 401
    expect issue_key("admin", "me").status() == 400
    expect admin().get("/keys").int_at("keys.size") == 2
  })
}

test "a key survives a crash, is shown only once, and works until it's revoked" with scenarios {
  with_server(() => {
    issued = issue_key("department", "physics")
    physics = bearer("physics", issued.text_at("key"))
    kill()
    start([])
    expect physics.get("/keys").status() == 403
    listed = admin().get("/keys")
    expect listed.json_at("keys.0.holder") == `{"role":"department","name":"physics"}`
    expect not listed.contains(issued.text_at("key"))

    expect admin().delete("/keys/{issued.text_at("id")}").status() == 204
    expect physics.get("/keys").status() == 401
    expect admin().delete("/keys/{issued.text_at("id")}").status() == 404
  })
}
