// These tests break each rule in `State.rules` on purpose. The mutations never do, so nothing else
// would notice if a rule were weakened or removed.

const standard = Kind { id: "standard", name: "Standard", description: "", fee: 15, hue: 1 }
const passport = Use { name: "Passport", kind_id: "standard", handling: :kept }

fn sample_state() -> State {
  var sample = State {}
  sample.kinds.insert("standard", standard)
  sample.uses.insert("passport", passport)
  sample
}

// Returns whether the rules let `user_id` make this edit. Everyone but "clerk" is a couple.
fn is_allowed(user_id: Str, make_edit: fn(edit State)) -> Bool {
  before = sample_state()
  role = if user_id == "clerk" { Role.clerk } else { Role.couple }
  var after = copy before, tx = saved_state.fake_tx(user_id, Moment.epoch(), role.rank())
  make_edit(edit after)
  saved_state.run_rules(before, after, edit tx)
  tx.broken_rule is none
}

test "only a clerk can set someone else's name" {
  expect is_allowed(each("ann", "clerk"), db => db.names.put("ann", "Ann"))
  expect not is_allowed("bo", db => db.names.put("ann", "Ann"))
}

test "only a clerk changes the list" {
  user_id = each("clerk", "ann", "")
  cheaper = Kind { ..standard, fee: 1 }
  expect is_allowed(user_id, db => db.kinds.put("standard", cheaper)) == (user_id == "clerk")
  expect is_allowed(user_id, db => db.uses.remove("passport")) == (user_id == "clerk")
}

test "every use needs a kind that's on the list" {
  expect not is_allowed("clerk", db => db.kinds.remove("standard"))
  expect not is_allowed("clerk", db => db.uses.put("visa", Use { ..passport, kind_id: "gone" }))
}

test "only its couple changes an order form" {
  (user_id, owner) = (each("ann", "bo", "clerk"), each("ann", "bo"))
  expect is_allowed(user_id, db => db.forms.put("ann", Private(owner, List<Choice>())))
    == (user_id == "ann" and owner == "ann")
}
