// These tests break each rule in `State.rules` on purpose. The routes never do, so nothing else
// would notice if a rule were weakened or removed.
import ./events { Entry }

const restart = Entry { at: Moment.epoch(), line: 1, event: :restart }

// Returns whether the rules let the license server "north" make this edit.
fn server_may(make_edit: fn(edit State)) -> Bool {
  var before = State {}
  before.keys.insert("key", ApiKey { holder: :server(Named { name: "north" }), hash: "1" })
  _ = before.logs.add("north", restart)
  var after = copy before, tx = saved_state.fake_tx("key", Moment.epoch())
  make_edit(edit after)
  saved_state.run_rules(before, after, edit tx)
  tx.broken_rule is none
}

test "only IT changes keys" {
  buyer = ApiKey { holder: :buyer(Named { name: "me" }), hash: "2" }
  expect server_may(_ => {})
  expect not server_may(state => state.keys.insert("new", buyer))
  expect not server_may(state => state.keys.remove("key"))
}

test "a log's entries are never changed or removed" {
  expect not server_may(state => state.logs = Logs())
}

test "only a license server adds to its log" {
  expect server_may(state => { _ = state.logs.add("north", Entry { ..restart, line: 2 }) })
  expect not server_may(state => { _ = state.logs.add("south", restart) })
}

test "only IT changes the settings" {
  expect not server_may(state => state.assumptions.retry_interval = 1m)
  expect not server_may(state => state.assumptions.unreturned_rule = :median)
}
