import ./samples { Minute, Program, User, minute, minute_of }

fn checkout(at: Int, user: Name = "ann", program: Name = "matlab", handle: Name? = none) -> Entry {
  request = SeatRequest { user, department: "physics", program, handle }
  Entry { at: minute(at), line: 0, event: :checkout(request) }
}

fn checkin(at: Int, user: Name = "ann", program: Name = "matlab", handle: Name? = none) -> Entry {
  Entry { at: minute(at), line: 0, event: :checkin(SeatReturn { user, program, handle }) }
}

fn restart(at: Int) -> Entry { Entry { at: minute(at), line: 0, event: :restart } }

// Shows each session's minutes, with a ? if it's estimated. An unreturned one lasts 20 minutes,
// unless its program is listed.
fn spans(log: [Entry], listed: [(Text, Duration)] = []) -> Text {
  lengths = Lengths { by_program: Map.of_pairs(listed), otherwise: 20m }
  var rebuilder = Rebuilder()
  log.reversed()
    .filter_map(entry => rebuilder.add_earlier("north", entry, lengths))
    .reversed()
    .map(it => "{minute_of(it.start)}-{minute_of(it.end)}{if it.is_estimated { "?" } else { "" }}")
    .join(" ")
}

test "a return ends its own session" {
  expect spans([]) == ""
  expect spans([checkout(0), checkin(90)]) == "0-90"
  expect spans([checkout(0), checkin(5, user: "bo"), checkin(6, program: "stata")]) == "0-20?"
  expect spans([checkin(0), checkout(0), checkin(0), checkin(1)]) == "0-0"
}

test "a session with no return is estimated, and ends by the next restart" {
  expect spans([checkout(0), restart(7), restart(9)]) == "0-7?"
  expect spans([checkout(0), restart(30)]) == "0-20?"
  expect spans([checkout(0), restart(7), checkin(8)]) == "0-7?"
  expect spans([checkout(5), restart(5), checkout(5)]) == "5-5? 5-25?"
}

test "a program's own length is for its sessions with no return, and yields to a restart too" {
  log = [
    checkout(0),
    checkout(1, program: "stata"),
    checkout(2, "bo"),
    checkin(9, "bo"),
    restart(30),
  ]
  expect spans(log, [("matlab", 5m)]) == "0-5? 1-21? 2-9"
  expect spans(log, [("matlab", 0m), ("stata", 1h)]) == "0-0? 1-30? 2-9"
}

test "a return closes the latest checkout, unless a handle says which" {
  expect spans([checkout(0), checkout(100), checkin(110)]) == "0-20? 100-110"
  expect spans([checkout(0, handle: "a"), checkout(1, handle: "b"), checkin(9, handle: "a")])
    == "0-9 1-21?"
}

test "a return ends one session, and every session that has one is exact" {
  expect spans([checkout(0), checkout(0), checkin(5)]) == "0-20? 0-5"
  expect spans([checkout(0), checkout(1), checkin(5), checkin(5)]) == "0-5 1-5"
  expect spans([checkout(0), checkout(1), checkin(2), checkout(3), checkin(4), checkin(5)])
    == "0-5 1-2 3-4"
}

type Step = out(User, Program) | back(User, Program) | restart

test "sessions agree with a search forward from each checkout" (drawn: List<(Minute, Step)>) {
  steps = drawn.sorted_by(it => it.0)
  var expected = List<Text>()
  for index, (start, step) in steps {
    :out(user, program) = step else continue
    var span = "{start}-{start + 20}?", open = 1
    for (at, later) in steps[index + 1..] {
      if later == :restart {
        span = "{start}-{min(at, start + 20)}?"
        break
      }

      if later == step { open += 1 }
      if later == :back(user, program) { open -= 1 }
      if open == 0 {
        span = "{start}-{at}"
        break
      }
    }

    expected.push(span)
  }

  log = steps.map(((at, step)) => match step {
    :out(user, program) => checkout(at, user.name, program.name)
    :back(user, program) => checkin(at, user.name, program.name)
    :restart => restart(at)
  })

  expect spans(log) == expected.join(" ")
}
