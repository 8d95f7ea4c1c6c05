// What the scenes share: callers, and ways to post a log, write a request and read a reply.
import json
import server/scenarios { Reply, TestClient, as_user }
import /src/main { admin_token, with_server }

// Callers

pub fn bearer(name: Str, token: Str) -> TestClient {
  as_user(name).with_header("authorization", "Bearer {token}")
}

pub fn admin() -> TestClient { bearer("it", admin_token) }

pub fn issue_key(role: Str, name: Str) -> Reply {
  admin().post("/keys", json.object().put("role", role).put("name", name).finish())
}

pub fn client(role: Str, name: Str) -> TestClient {
  bearer(name, issue_key(role, name).text_at("key"))
}

// Logs and settings

// Posts a log of 2 March 2026, whose lines are like "09:00 checkout ann matlab physics". A time
// may also be given in full, and a checkout may end with a handle.
pub fn post_log(server: TestClient, lines: [Text]) -> Reply {
  var events = List<Text>()
  for number, line in lines {
    words = line.words().list()
    at = if words[0].ends_with("Z") { copy words[0] } else { "2026-03-02T{words[0]}:00Z" }
    var event = json.object().put("at", at).put("line", number)
    for index, word in words[1..] {
      event = event.put(["type", "user", "program", "department", "handle"][index], word)
    }

    events.push(event.finish())
  }

  server.post("/events", "\{\"events\":[{events.join(",")}]}")
}

// Posts as the license server of that name, and expects the log to be accepted.
pub fn post_as(name: Str, lines: [Text]) {
  expect post_log(client("server", name), lines).status() == 200
}

// Starts a server to which north has posted the log, and gives the scene a buyer.
pub fn with_log(lines: [Text], scene: fn(TestClient)) {
  with_server(() => {
    post_as("north", lines)
    scene(client("buyer", "purchasing"))
  })
}

pub fn settings_of(rule: Str?, retry: Int = 600, unreturned: Int = 28_800) -> Text {
  others =
    json.object().put("retry_interval_seconds", retry).put("unreturned_session_seconds", unreturned)
  if rule is some(name) {
    others.put("unreturned_session_rule", name).finish()
  } else {
    others.finish()
  }
}

pub fn set_rule(rule: Str, unreturned: Int = 28_800) {
  wanted = settings_of(rule, unreturned: unreturned)
  expect admin().put("/settings", wanted).body == wanted
}

// Requests

// A request's period, as it's written.
pub data Span { from: Text, to: Text }

pub fn Span.query(self) -> Text { "from={@from}&to={@to}" }

pub const day = Span { from: "2026-03-02T00:00:00Z", to: "2026-03-03T00:00:00Z" }
pub const year = Span { from: "2026-01-01T00:00:00Z", to: "2027-01-01T00:00:00Z" }

pub const whole_day = day.query()
pub const whole_year = year.query()

// Part of that day, between times like "09:00".
pub fn between(from: Str, to: Str) -> Span {
  Span { from: "2026-03-02T{from}:00Z", to: "2026-03-02T{to}:00Z" }
}

// Each report's parameters besides `from` and `to`, by README.md.
pub table Report | takes: Str {
  sessions       | "program offset limit"
  refusals       | "program offset limit"
  usage          | "program"
  timeline       | "program step"
}

pub data AskedOffer { seats: Int, price: Int }

pub data AskedLicense is json.Json {
  programs: List<Text>,
  seats: Int?,
  offers: List<AskedOffer>? = none,
}

pub fn license(programs: List<Text>, seats: Int? = none) -> AskedLicense {
  AskedLicense { programs, seats }
}

pub fn matlab(seats: Int? = none) -> AskedLicense { license(["matlab"], seats) }

// Each offer is a count and its price.
pub fn quoted(programs: List<Text>, offers: [(Int, Int)]) -> AskedLicense {
  AskedLicense {
    programs,
    seats: none,
    offers: offers.map(((seats, price)) => AskedOffer { seats, price }),
  }
}

pub fn matlab_offers(count: Size) -> AskedLicense {
  quoted(["matlab"], List.filled_by(count, index => (index + 1, 100)))
}

pub fn matlab_and_bundle(seats: [Int?]) -> List<AskedLicense> {
  [license(["matlab"], seats[0]), license(["matlab", "stata"], seats[1])]
}

// The body of a replay, a sizing or a plan. `limits` are JSON members, as text so that a test can
// get them wrong.
pub fn body(licenses: [AskedLicense], limits: Str = "", period: Span = year) -> Text {
  members = "\"from\":\"{period.from}\",\"to\":\"{period.to}\",\"licenses\":{json.encode(licenses)}"
  if limits.is_empty() { "\{{members}}" } else { "\{{members},{limits}}" }
}

pub const no_refusals = `"max_refusals":0`

pub fn per_department(percent: Str) -> Text { `,"max_department_refusal_percent":` + percent }

// Replies

pub fn is_refused(reply: Reply, code: Str) -> Bool {
  reply.status() == 422 and reply.text_at("error") == code
}

// One field of each item of a list.
pub fn column(reply: Reply, list: Str, field: Str) -> List<Text> {
  List.filled_by(reply.int_at("{list}.size"), at => reply.text_at("{list}.{at}.{field}"))
}

pub fn counts_at(reply: Reply, path: Str) -> Map<Text, Int> {
  json.decode<Map<Text, Int>>(reply.json_at(path))
}

// A plan's seats, price and refusals.
pub fn summary(plan: Reply) -> Text {
  "{plan.json_at("seats")} for {plan.int_at("price")}, refusing {plan.int_at("replay.refusals")}"
}

pub data Listed is json.Json {
  user: Text,
  program: Text,
  start: Moment,
  end: Moment,
  is_estimated: Bool,
}

// Each session's user and the time of day at which it ends, with a ? if that's estimated.
pub fn ends(caller: TestClient, period: Span = year) -> Text {
  json.decode<List<Listed>>(caller.get("/sessions?{period.query()}").json_at("sessions"))
    .map(it => "{it.user} {"{it.end}"[11..16]}{if it.is_estimated { "?" } else { "" }}")
    .join(", ")
}
