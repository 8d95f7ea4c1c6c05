// How long a program's sessions usually last.
import ./sessions { Session }

// By program, of the sessions that were returned. Of two in the middle, this takes the longer.
pub fn median_lengths(all: [Session]) -> Map<Text, Duration> {
  claim every program: Text {
    own = returned_lengths(all, program)
    if result.get(program) is some(length) { is_median(own, length) } else { own.is_empty() }
  }

  var lengths = Map<Text, List<Duration>>()
  for done, session in all {
    invariant every program: Text {
      (lengths.get(program) else []) == returned_lengths(all[..done], program)
    }

    if session.is_estimated { continue }
    lengths.get_or_insert(session.program, []).push(session.end - session.start)
  }

  Map.of_pairs(lengths.map((program, own) => (program, median(own))))
}

// Sessions of under 10 seconds change no median, however many are added or taken away.
pub proof fn short_sessions_change_no_median(a: [Session], b: [Session], program: Text) {
  require a.filter(it => it.end - it.start >= 10s) == b.filter(it => it.end - it.start >= 10s)
  claim median_lengths(a).get(program) == median_lengths(b).get(program)
}

fn median(lengths: [Duration]) -> Duration {
  claim is_median(lengths, result)

  lengths.sorted()[lengths.size / 2]
}

pub spec fn returned_lengths(all: [Session], program: Text) -> [Duration] {
  all.filter(it => it.program == program and not it.is_estimated).map(it => it.end - it.start)
}

pub spec fn is_median(lengths: [Duration], middle: Duration) -> Bool {
  lengths.count(it => it < middle) <= lengths.size / 2 < lengths.count(it => it <= middle)
}
