part of logs

fn prefix_of(key: EntryKey) -> store.Prefix<EntryKey> { key }

proof fn keys_follow_entries(bound: EntryKey, key: EntryKey) {
  require key.0 == bound.0
  claim prefix_of(bound).follows(key) == (key.1 < bound.1 or key.1 == bound.1 and key.2 < bound.2)
  claim prefix_of(bound).covers(key) == (key.1 == bound.1 and key.2 == bound.2)
}

// `found` has the rows that the walk has passed, if they concern the programs, and none that's
// left.
spec fn has_passed_rows(
  found: [Entry],
  all: SpecMap<EntryKey, Event>,
  left: SpecMap<EntryKey, Event>,
  server: Text,
  wanted: Selection,
) -> Bool {
  every entry: Entry {
    key: EntryKey = (server, entry.at, entry.line)
    if all.get(key) == entry.event {
      if left.get(key) is none {
        found.has(entry) or not wanted.concerns(entry.event)
      } else {
        every later in found { entry.is_before(later) }
      }
    }
  }
}
