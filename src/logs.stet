// The license servers' logs, as they were posted. Everything else is worked out from them when
// it's asked for, so entries may arrive late and in any order.
import server/store
import ./events { Entry, Event }

// A server, a time and a line. With the time in it, line numbers may start again in a new log file.
type EntryKey = (Text, Moment, Int)

pub type Logs { entries: store.Table<EntryKey, Event> = store.Table() }
pub Logs is store.Tables

pub fn Logs.new() -> Logs { Logs {} }

pub type Outcome = added | duplicate | conflict

// Saves an entry, unless the server has already posted one with that time and line.
pub fn Logs.add(edit self, server: Str, entry: Entry) -> Outcome {
  key: EntryKey = (server, entry.at, entry.line)
  if @entries.get(key) is some(saved) {
    return if saved == entry.event { :duplicate } else { :conflict }
  }

  @entries.insert(key, entry.event)
  :added
}

pub fn Logs.keeps_all_of(self, before: Logs) -> Bool {
  @entries.all_old_rows(before.entries, _ => false)
}

pub fn Logs.changed_only_for(self, before: Logs, server: Text?) -> Bool {
  @entries.all_changes(before.entries, ((owner, _, _), _, _) => server == owner)
}
