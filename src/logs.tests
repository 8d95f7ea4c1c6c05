import sim
import tasks
import ./events { SeatReturn }
import ./samples { Minute, minute }

// Some are the start of others, and some have bytes that a key's encoding might use itself.
const similar_names: List<Text> = [
  "n",
  "north",
  "north2",
  "north/",
  "north\u{0}",
  "north\u{0}a",
  "North",
  "nörth",
]

type SimilarName = Int where 0 <= it < similar_names.size

// The proofs about a history take this list as given.
test "each server that has posted is listed once" (posted: List<(SimilarName, Minute, Int)>) {
  var saved = Logs()
  for (name, at, line) in posted {
    _ = saved.add(similar_names[name], Entry { at: minute(at - 20), line, event: :restart })
  }

  expect saved.servers() == Set.of(posted.map(it => similar_names[it.0])).keys().sorted()
}

test "no more of a log is read than from one restart to another" {
  // Returns that have no checkout are kept during a read, so many of them after one of the restarts
  // show whether that stretch was read.
  sim.allow_panics(3)
  restarts = [-9, -5, -5, 0, 5, 10, 10, 15]
  period = Period { from: minute(0), to: minute(10) }
  for crowded in 0..restarts.size {
    var saved = Logs()
    for number, at in restarts {
      _ = saved.add("north", Entry { at: minute(at), line: 10_000 * number, event: :restart })
    }

    for number in 1..2_000 {
      event = Event.checkin(SeatReturn { user: "{number}", program: "matlab" })
      line = 10_000 * crowded + number
      _ = saved.add("north", Entry { at: minute(restarts[crowded]), line, event })
    }

    was_read = tasks.isolated(limits: tasks.Limits { memory: 128 << 10 }, () => {
      wanted = Selection { period, programs: [], department: none }
      _ = saved.read_around("north", wanted, Lengths { by_program: Map(), otherwise: 8h })
      false
    }) catch stop {
      expect stop.reason is :memory
      true
    }

    expect was_read == (crowded is 2..=4)
  }
}
