part of medians

pub proof fn one_median(lengths: [Duration], a: Duration, b: Duration) {
  claim if is_median(lengths, a) and is_median(lengths, b) { a == b }
}

proof fn only_long_sessions_count(all: [Session], program: Text) {
  claim counted_lengths(all, program)
    == counted_lengths(all.filter(it => it.end - it.start >= 10s), program)
}
