// How long a program's sessions usually last.
part proofs/medians

import ./sessions { Session }

// A shorter session is taken for a monitor's check, which says nothing of how long people stay.
const shortest_counted = 10s

// By program, of the returned sessions that count. Of two in the middle, this takes the longer.
pub fn median_lengths(all: [Session]) -> Map<Text, Duration> {
  claim every program: Text {
    own = counted_lengths(all, program)
    if result.get(program) is some(length) { is_median(own, length) } else { own.is_empty() }
  }

  var lengths = Map<Text, List<Duration>>()
  for done, session in all {
    invariant every program: Text {
      (lengths.get(program) else []) == counted_lengths(all[..done], program)
    }

    length = session.end - session.start
    if session.is_estimated or length < shortest_counted { continue }
    lengths.get_or_insert(session.program, []).push(length)
  }

  Map.of_pairs(lengths.map((program, own) => (program, median(own))))
}

// Sessions of under 10 seconds change no median, however many are added or taken away.
pub proof fn short_sessions_change_no_median(a: [Session], b: [Session], program: Text) {
  require a.filter(it => it.end - it.start >= 10s) == b.filter(it => it.end - it.start >= 10s)
  claim if median_lengths(a) returns of_a and median_lengths(b) returns of_b {
    of_a.get(program) == of_b.get(program)
  }

  // Both lists have the same lengths that count, and those have only one median.
  only_long_sessions_count(a, program)
  only_long_sessions_count(b, program)
  if median_lengths(a) returns of_a and median_lengths(b) returns of_b {
    one_median(counted_lengths(a, program), of_a.get(program) else 0s, of_b.get(program) else 0s)
  }
}

fn median(lengths: [Duration]) -> Duration {
  claim is_median(lengths, result)

  lengths.sorted()[lengths.size / 2]
}

pub spec fn counted_lengths(all: [Session], program: Text) -> [Duration] {
  all
    .filter(it => it.program == program and not it.is_estimated and it.end - it.start >= 10s)
    .map(it => it.end - it.start)
}

pub spec fn is_median(lengths: [Duration], middle: Duration) -> Bool {
  lengths.count(it => it < middle) <= lengths.size / 2 < lengths.count(it => it <= middle)
}
