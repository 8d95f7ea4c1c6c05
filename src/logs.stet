// The license servers' logs, as they were posted. Everything else is worked out from them when
// it's asked for, so entries may arrive late and in any order.
part proofs/logs

import server/store
import ./events { Entry, Event, Period }
import ./excerpts { Excerpt }
import ./selection { Selection }
import ./sessions { Lengths }

// A server, a time and a line. With the time in it, line numbers may start again in a new log file.
type EntryKey = (Text, Moment, Int)

data EntryIndexes { restarts: store.Index<(Text, Moment)> }

EntryIndexes is store.Indexes<EntryKey, Event> {
  fn add_keys(edit self, key: EntryKey, event: Event) {
    (server, at, _) = key
    if event is :restart { @restarts.add((server, at)) }
  }
}

pub type Logs {
  entries: store.Table<EntryKey, Event, store.InMemory, EntryIndexes> = store.Table(),
}

pub Logs is store.Tables

pub fn Logs.new() -> Logs { Logs {} }

pub spec fn Logs.has(self, server: Text, entry: Entry) -> Bool {
  @entries.row((server, entry.at, entry.line)) == entry.event
}

// All that a server has posted.
pub spec fn Logs.whole_log(self, server: Text) -> [Entry] {
  claim events.are_in_order(result)
  claim every entry: Entry { result.has(entry) == @has(server, entry) }

  @entries.entries()
    .filter(row => row.0.0 == server)
    .map(row => Entry { at: row.0.1, line: row.0.2, event: row.1 })
}

pub type Outcome = added | duplicate | conflict

// Saves an entry, unless the server has already posted one with that time and line.
pub fn Logs.add(edit self, server: Str, entry: Entry) -> Outcome {
  claim (result is :duplicate) == (old self).has(server, entry)
  claim (result is :conflict) == not @has(server, entry)
  claim (result is :added) == not (old @entries).has((server, entry.at, entry.line))

  key: EntryKey = (server, entry.at, entry.line)
  if @entries.get(key) is some(saved) {
    return if saved == entry.event { :duplicate } else { :conflict }
  }

  @entries.insert(key, entry.event)
  :added
}

// The servers that have posted anything.
pub fn Logs.servers(self) -> List<Text> {
  var found = List<Text>(), next = @entries.all().limit(1).keys()
  while next is [(server, _, _)] {
    found.push(server)
    next = @entries.all().after(server).limit(1).keys()
  }

  found
}

// Reads a server's log backward, from its first restart after the period to its last one before it.
// No session outlasts a restart, so that has both ends of every session that overlaps the period.
// It may be many years long, so it's never copied.
pub fn Logs.read_around(self, server: Str, wanted: Selection, lengths: Lengths) -> Excerpt {
  claim is_part_around(result.read(), @whole_log(server), wanted)
  claim result.is_for(server, wanted, lengths)

  period = wanted.period
  var rows = @entries.all().under(server)
  spec var end: Entry? = none
  if @next_restart(server, period.to) is some(restart) {
    rows = rows.through(restart)
    spec end = Entry { at: restart.1, line: restart.2, event: :restart }
    prove every key: EntryKey {
      if key.0 == restart.0 {
        (prefix_of(restart).follows(key) or prefix_of(restart).covers(key))
          == (key.1 < restart.1 or key.1 == restart.1 and key.2 <= restart.2)
      }
    } by {
      keys_follow_entries(restart, key)
    }
  }

  rows = rows.reversed()
  spec walked = rows.rows_left()
  prove if end is some(last) { @has(server, last) and last.at >= period.to }
  prove every key: EntryKey {
    if walked.get(key) is some(event) { key.0 == server and @entries.row(key) == event }
  }

  prove every entry: Entry {
    if @has(server, entry) {
      (walked.get((server, entry.at, entry.line)) is none)
        == (end is some(last) and last.is_before(entry))
    }
  }

  var excerpt = Excerpt(server, wanted, lengths)
  for row in take rows {
    invariant excerpt.is_for(server, wanted, lengths) and events.are_in_order(excerpt.read())
    invariant if end is some(last) {
      if excerpt.read().is_empty() {
        _rest.rows_left().get((server, last.at, last.line)) is not none
      } else {
        excerpt.read().last() == last
      }
    }

    invariant has_passed_rows(excerpt.read(), walked, _rest.rows_left(), server, wanted)

    (_, at, line) = row.key()
    event = row.value()
    is_first = event is :restart and at < period.from
    if excerpt.wants(event) { excerpt.add_earlier(Entry { at, line, event }) }
    if is_first { break }
  }

  excerpt
}

fn Logs.next_restart(self, server: Str, from: Moment) -> EntryKey? {
  claim if result is some(key) {
    key.0 == server and key.1 >= from and @entries.row(key) == :restart
  }

  restarts = @entries.all_by(it => it.restarts).under(server).from((server, from))
  [next] = restarts.limit(1).keys() else return none
  next
}

// The part has the log's entries about the selected programs, in order, and is only cut off at
// restarts outside the period.
pub spec fn is_part_around(part: [Entry], log: [Entry], wanted: Selection) -> Bool {
  events.are_in_order(part)
    and (every entry in part { log.has(entry) and wanted.concerns(entry.event) })
    and every entry in log {
      if wanted.concerns(entry.event) {
        part.has(entry)
          or is_before_start(part, entry, wanted.period)
          or is_past_end(part, entry, wanted.period)
      }
    }
}

// The part begins at a restart before the period, and the entry is earlier still.
pub spec fn is_before_start(part: [Entry], entry: Entry, period: Period) -> Bool {
  part.first() is some(first)
    and first.event is :restart
    and first.at < period.from
    and entry.is_before(first)
}

// The part ends at a restart after the period, and the entry is later still.
pub spec fn is_past_end(part: [Entry], entry: Entry, period: Period) -> Bool {
  part.last() is some(last)
    and last.event is :restart
    and last.at >= period.to
    and last.is_before(entry)
}

pub fn Logs.keeps_all_of(self, before: Logs) -> Bool {
  @entries.all_old_rows(before.entries, _ => false)
}

pub fn Logs.changed_only_for(self, before: Logs, server: Text?) -> Bool {
  @entries.all_changes(before.entries, ((owner, _, _), _, _) => server == owner)
}
