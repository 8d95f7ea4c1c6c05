// The stored data, and the rules that every change to it has to pass.
import error
import json { Json }
import server/saved_state { Tx }
import server/store
import ./assumptions { Assumptions }
import ./events { Name }
import ./logs { Logs }

// The role of IT staff, whose tokens come from a setting. A stored key never has it.
pub const admin_role = 1

// Whom a key was issued to.
pub type Holder = server(Named) | department(Named) | buyer(Named)
pub data Named { name: Name }
pub Holder is Json { tag = :member("role") }

pub data ApiKey { holder: Holder, hash: Text }

pub data KeyIndexes { hash: store.Index<Text> }

pub KeyIndexes is store.Indexes<Text, ApiKey> {
  fn add_keys(edit self, _id: Text, key: ApiKey) { @hash.add_unique(key.hash) }
}

pub type State {
  pub keys: store.Table<Text, ApiKey, store.InMemory, KeyIndexes> = store.Table(),
  pub logs: Logs = Logs(),
  pub assumptions: Assumptions = Assumptions {},
}

pub State is store.Tables

pub const database = saved_state.Database<State>.new()

// Returns the name of the license server that has this key, or none if no server has it.
pub fn State.server_with_key(self, key_id: Str) -> Text? {
  claim every name: Name {
    (result == name) == (@keys.get(key_id)?.holder == :server(Named { name }))
  }

  claim result is none or @keys.get(key_id)?.holder is some(:server(_))

  if @keys.get(key_id)?.holder is some(:server(server)) { server.name } else { none }
}

pub State is saved_state.Stored {
  // A key can be revoked while a request that used it is still running.
  fn check_caller(self, user: saved_state.AppUser, _now: Moment) {
    if user.key_hash is not none and not @keys.has(user.id) {
      fail error.new(401, code: "key_revoked")
    }
  }

  fn rules(before: State, after: State, edit tx: Tx) {
    // A new table won't compile until it's listed here.
    State { keys, logs, assumptions } = after

    is_admin = tx.role >= admin_role
    keys_allowed = keys.all_changes(before.keys, (_, _, _) => is_admin)
    kept_keys = tx.keeps_rule("only IT changes keys", keys_allowed)
    proved require kept_keys

    settings_allowed = is_admin or assumptions == before.assumptions
    kept_settings = tx.keeps_rule("only IT changes the settings", settings_allowed)
    proved require kept_settings

    only_added = logs.keeps_all_of(before.logs)
    kept_entries = tx.keeps_rule("a log's entries are never changed or removed", only_added)
    proved require kept_entries

    own_log = logs.changed_only_for(before.logs, before.server_with_key(tx.user_id))
    kept_own_log = tx.keeps_rule("only a license server adds to its log", own_log)
    proved require kept_own_log
  }
}
