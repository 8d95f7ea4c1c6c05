// The license servers' logs, as they were posted. Everything else is worked out from them when
// it's asked for, so entries may arrive late and in any order.
import server/store
import ./events { Entry, Event, Name, Period }

// A server, a time and a line. With the time in it, line numbers may start again in a new log file.
type EntryKey = (Text, Moment, Int)

data EntryIndexes { restarts: store.Index<(Text, Moment)> }

EntryIndexes is store.Indexes<EntryKey, Event> {
  fn add_keys(edit self, key: EntryKey, event: Event) {
    (server, at, _) = key
    if event is :restart { @restarts.add((server, at)) }
  }
}

pub type Logs {
  entries: store.Table<EntryKey, Event, store.InMemory, EntryIndexes> = store.Table(),
}

pub Logs is store.Tables

pub fn Logs.new() -> Logs { Logs {} }

pub type Outcome = added | duplicate | conflict

// Saves an entry, unless the server has already posted one with that time and line.
pub fn Logs.add(edit self, server: Str, entry: Entry) -> Outcome {
  key: EntryKey = (server, entry.at, entry.line)
  if @entries.get(key) is some(saved) {
    return if saved == entry.event { :duplicate } else { :conflict }
  }

  @entries.insert(key, entry.event)
  :added
}

// The servers that have posted anything.
pub fn Logs.servers(self) -> List<Text> {
  var found = List<Text>(), next = @entries.all().limit(1).keys()
  while next is [(server, _, _)] {
    found.push(server)
    next = @entries.all().after(server).limit(1).keys()
  }

  found
}

// Returns a server's log from its last restart before the period to its first one after it. No
// session outlasts a restart, so that has both ends of every session that overlaps the period.
// With no `programs`, it has them all.
pub fn Logs.entries_around(self, server: Str, period: Period, programs: [Name]) -> List<Entry> {
  earlier_restarts = @entries.all_by(it => it.restarts).under(server).before((server, period.from))
  var rows = @entries.all().under(server), found = List<Entry>()
  if earlier_restarts.reversed().limit(1).keys() is [restart] { rows = rows.from(restart) }
  for row in take rows {
    (_, at, line) = row.key()
    event = row.value()
    if concerns(event, programs) { found.push(Entry { at, line, event }) }
    if event is :restart and at >= period.to { break }
  }

  found
}

fn concerns(event: Event, programs: [Name]) -> Bool {
  programs.is_empty() or match event {
    :checkout(request) | :refusal(request) => programs.has(request.program)
    :checkin(seat) => programs.has(seat.program)
    :restart => true
  }
}

pub fn Logs.keeps_all_of(self, before: Logs) -> Bool {
  @entries.all_old_rows(before.entries, _ => false)
}

pub fn Logs.changed_only_for(self, before: Logs, server: Text?) -> Bool {
  @entries.all_changes(before.entries, ((owner, _, _), _, _) => server == owner)
}
