// These tests break each rule in `State.rules` on purpose. The mutations never do, so nothing else
// would notice if a rule were weakened or removed.
import ./editions { march }

// Returns whether the rules let `user_id` make this edit. "ed" is an editor.
fn is_allowed(user_id: Str, before: State, make_edit: fn(edit State)) -> Bool {
  role: Role = if user_id == "ed" { :editor } else { :reader }
  var after = copy before, tx = saved_state.fake_tx(user_id, Moment.epoch(), role.rank())
  make_edit(edit after)
  saved_state.run_rules(before, after, edit tx)
  tx.broken_rule is none
}

fn friday() -> Edition {
  Edition { date: march(5), size: PageSize { columns: 2, depth: 10 } }
}

test "only an editor can set someone else's name" {
  expect is_allowed("ann", State {}, db => db.names.put("ann", "Ann"))
  expect not is_allowed("bo", State {}, db => db.names.put("ann", "Ann"))
  expect is_allowed("ed", State {}, db => db.names.put("ann", "Ann"))
}

test "only an editor opens or changes an edition" {
  expect is_allowed("ed", State {}, db => db.editions.put("friday", friday()))
  expect not is_allowed("ann", State {}, db => db.editions.put("friday", friday()))
}
