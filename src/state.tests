// These tests break each rule in `State.rules` on purpose. The mutations never do, so nothing else
// would notice if a rule were weakened or removed.

const standard = Kind { id: "standard", name: "Standard", description: "", fee: 15, hue: 1 }

fn sample_state() -> State {
  var sample = State {}
  sample.kinds.insert("standard", standard)
  sample
}

// Returns whether the rules let `user_id` make this edit. Everyone but "clerk" is a couple.
fn is_allowed(user_id: Str, make_edit: fn(edit State)) -> Bool {
  before = sample_state()
  role = if user_id == "clerk" { Role.clerk } else { Role.couple }
  var after = copy before, tx = saved_state.fake_tx(user_id, Moment.epoch(), role.rank())
  make_edit(edit after)
  saved_state.run_rules(before, after, edit tx)
  tx.broken_rule is none
}

test "only a clerk can set someone else's name" {
  expect is_allowed(each("ann", "clerk"), db => db.names.put("ann", "Ann"))
  expect not is_allowed("bo", db => db.names.put("ann", "Ann"))
}

test "only a clerk changes the list" {
  user_id = each("clerk", "ann", "")
  cheaper = Kind { ..standard, fee: 1 }
  expect is_allowed(user_id, db => db.kinds.put("standard", cheaper)) == (user_id == "clerk")
}
