// How long a session with no return lasts under each rule, and which sessions make a median.
import server/scenarios { TestClient, kill, send_sigterm, start }
import /src/assumptions { UnreturnedRule }
import /src/main { with_server }
import ./helpers {
  admin, between, body, client, column, ends, license, matlab, no_refusals, post_as, quoted,
  set_rule, settings_of, whole_day, whole_year, with_log,
}
import ./sample_logs { Lines, lost_returns, moment, monitor_log, post_lines, session_lines }

fn matlab_peak(caller: TestClient) -> Int {
  peak = caller.get("/usage?{whole_year}").int_at("programs.0.peak_people")
  expect caller.get("/timeline?{whole_day}&program=matlab").int_at("peaks.0.people") == peak
  peak
}

fn matlab_count() -> Int {
  admin().post("/sizing", body([matlab()], no_refusals)).int_at("seats")
}

const fixed_ends = "ann 08:10, bo 09:30, ed 17:00?, di 18:00?, cy 14:00"

test "at first, every session with no return is given the same length" with scenarios {
  with_log(lost_returns, _ => {
    expect admin().get("/settings").body == settings_of("fixed")
    expect ends(admin()) == fixed_ends and matlab_peak(admin()) == 2
  })
}

test "a session with no return lasts its program's median, or the set time if there's none"
    with scenarios {
  with_log(lost_returns, _ => {
    caller = if each(true, false) { admin() } else { client("department", "physics") }
    set_rule("median")
    expect ends(caller) == "ann 08:10, bo 09:30, ed 17:00?, di 10:30?, cy 14:00"
    expect matlab_peak(caller) == 1

    set_rule("median", unreturned: 600)
    expect ends(caller) == "ann 08:10, bo 09:30, ed 09:10?, di 10:30?, cy 14:00"
  })
}

test "the rule is kept if it's left out, outlasts a stop, and can be set back" with scenarios {
  with_log(lost_returns, _ => {
    set_rule("median")
    expect admin().put("/settings", settings_of(none)).body == settings_of("median")
    if each(true, false) { send_sigterm() } else { kill() }
    start([])
    expect admin().get("/settings").body == settings_of("median")

    set_rule("fixed")
    expect admin().get("/settings").body == settings_of("fixed")
    expect ends(admin()) == fixed_ends and matlab_peak(admin()) == 2
  })
}

test "the median holds for replays, sizings and plans" with scenarios {
  with_log(lost_returns, buyer => {
    offers = [quoted(["matlab"], [(1, 100), (2, 180)])]
    for (rule, turned_away, seats, price) in [("fixed", "cy", 2, 180), ("median", "", 1, 100)] {
      set_rule(rule)
      replayed = buyer.post("/replay", body([matlab(seats: 1)]))
      expect column(replayed, "turned_away", "user").join(" ") == turned_away
      expect buyer.post("/sizing", body([matlab()], no_refusals)).int_at("seats") == seats
      expect buyer.post("/plan", body(offers, no_refusals)).int_at("price") == price
    }
  })
}

test "the median is of all servers' sessions, and of two in the middle it's the longer"
    with scenarios {
  with_log(lost_returns, _ => {
    fay: List<Text> = ["15:00 checkout fay matlab physics", "16:00 return fay matlab"]
    post_as("south", fay)
    set_rule("median")
    for caller in [admin(), client("department", "physics")] {
      expect ends(caller) == "ann 08:10, bo 09:30, ed 17:00?, di 11:00?, cy 14:00, fay 16:00"
    }
  })
}

test "the median is of the whole of each session in the period" with scenarios {
  with_log(lost_returns, _ => {
    set_rule("median")
    expect ends(admin(), between("10:15", "13:00")) == "ed 17:00?, di 12:00?, cy 14:00"
    expect ends(admin(), between("10:15", "11:00")) == "ed 17:00?, di 18:00?"
    expect ends(admin(), between("13:00", "20:00")) == "ed 17:00?, cy 14:00"
  })
}

test "a long median takes a session into a period that the set time wouldn't, but not past a restart"
    with scenarios {
  with_log(lost_returns, _ => {
    set_rule("median", unreturned: 600)
    expect ends(admin(), between("11:00", "13:00")) == "di 12:00?, cy 14:00"

    post_as("north", ["11:30 restart"])
    expect ends(admin(), between("11:00", "13:00")) == "di 11:30?, cy 14:00"
  })
}

test "a monitor's sessions are use, but don't shorten a refused person's stay" with scenarios {
  (length, seats) = each((0s, 21), (1s, 21), (9s, 21), (9_999ms, 21), (10s, 2))
  with_server(() => {
    ann = session_lines("ann", moment("2026-03-02T09:00:00Z"), 3h)
    refused = List.filled_by(20, at => "09:{10 + at} refusal user{at} matlab physics")
    post_as("north", ann + refused + monitor_log(length))
    expect matlab_count() == seats

    used = admin().get("/usage?{whole_year}")
    expect used.int_at("programs.0.sessions") == 11 and used.int_at("programs.0.people") == 2
  })
}

test "a monitor's sessions don't shorten those with no return" with scenarios {
  with_server(() => {
    set_rule("median")
    post_as(
      "north",
      monitor_log(0s) + List.filled_by(4, at => "09:0{at} checkout user{at} matlab physics"),
    )
    caller = if each(true, false) { admin() } else { client("department", "physics") }
    expect ends(caller).contains("user0 17:00?") and matlab_count() == 4

    post_as("north", session_lines("ed", moment("2026-03-02T02:00:00Z"), 30m))
    expect ends(caller).contains("user0 09:30?")
  })
}

type ShortMs = Int where 0 <= it < 10_000

// The monitor runs at night, so it takes nobody's seat.
test "for any log, a monitor changes nobody else's sessions, and not who is turned away" (
  lines: Lines,
  rule: UnreturnedRule,
  length: ShortMs,
) with scenarios {
  set_time_limit(2m)
  with_server(() => {
    post_lines(lines, rule)
    request = body([license(["matlab", "stata"], seats: 1)])
    (listed, replayed) = (ends(admin()), admin().post("/replay", request))
    post_as("north", monitor_log(1ms * length))
    expect ends(admin()).ends_with(listed)
    expect admin().post("/replay", request).json_at("turned_away")
      == replayed.json_at("turned_away")
  })
}
