import ./samples { Minute, minute }

// Some are the start of others, and some have bytes that a key's encoding might use itself.
const similar_names: List<Text> = [
  "n",
  "north",
  "north2",
  "north/",
  "north\u{0}",
  "north\u{0}a",
  "North",
  "nörth",
]

type SimilarName = Int where 0 <= it < similar_names.size

// The proofs about a history take this list as given.
test "each server that has posted is listed once" (posted: List<(SimilarName, Minute, Int)>) {
  var saved = Logs()
  for (name, at, line) in posted {
    _ = saved.add(similar_names[name], Entry { at: minute(at - 20), line, event: :restart })
  }

  expect saved.servers() == Set.of(posted.map(it => similar_names[it.0])).keys().sorted()
}
