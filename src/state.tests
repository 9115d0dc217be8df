// These tests break each rule in `State.rules` on purpose. The mutations never do, so nothing else
// would notice if a rule were weakened or removed.
import ../share/planner { errand, standard }
import ../share/copies { PlannedCopy }
import ./order { Contents, Grounds, Status }
import ./scenes { marriage_of }

const passport = Use { name: "Passport", kind_id: "standard", handling: :kept }

fn order_row(owner: Str, status: Status = :waiting, kind: Kind = standard) -> Private<Order> {
  planned = PlannedCopy { kind, errands: [errand("Passport", 5, :kept, kind)] }
  contents = Contents {
    marriage: marriage_of("Ann", 0),
    copies: [planned],
    email: "ann@example.com",
    chosen: [],
    submitted_at: Moment.epoch(),
  }

  reason = if status == :turned_down { some(Grounds("Junk.")) } else { none }
  Private(owner, Order { contents, status, status_since: Moment.epoch(), reason })
}

// Ann has an order with each status, under that status's name.
fn sample_state() -> State {
  var sample = State {}
  sample.kinds.insert("standard", standard)
  sample.uses.insert("passport", passport)
  for status in Status.all { sample.orders.insert(status.name, order_row("ann", status)) }
  sample
}

// Returns whether the rules let `user_id` make this edit. Everyone but "clerk" is a couple.
fn is_allowed(user_id: Str, make_edit: fn(edit State)) -> Bool {
  is_allowed_at("2027-03-01T09:00:00Z", user_id, make_edit)
}

fn is_allowed_at(when: Str, user_id: Str, make_edit: fn(edit State)) -> Bool {
  now = time.parse(when) else panic("that's a time")
  before = sample_state()
  role = if user_id == "clerk" { Role.clerk } else { Role.couple }
  var after = copy before, tx = saved_state.fake_tx(user_id, now, role.rank())
  make_edit(edit after)
  saved_state.run_rules(before, after, edit tx)
  tx.broken_rule is none
}

test "only a clerk can set someone else's name" {
  expect is_allowed(each("ann", "clerk"), db => db.names.put("ann", "Ann"))
  expect not is_allowed("bo", db => db.names.put("ann", "Ann"))
}

test "only a clerk changes the list" {
  user_id = each("clerk", "ann", "")
  cheaper = Kind { ..standard, fee: 1 }
  expect is_allowed(user_id, db => db.kinds.put("standard", cheaper)) == (user_id == "clerk")
  expect is_allowed(user_id, db => db.uses.remove("passport")) == (user_id == "clerk")
}

test "no two kinds share a name, and nor do two uses" {
  (name, is_taken) = each(("Passport", true), ("PASSPORT ", true), ("Visa", false))
  expect is_allowed("clerk", db => db.uses.put("new", Use { ..passport, name })) != is_taken
  expect not is_allowed("clerk", db => db.kinds.put("new", Kind { ..standard, id: "new" }))
  expect is_allowed("clerk", db => db.kinds.put("new", Kind { ..standard, id: "new", name }))
}

test "every use needs a kind that's on the list" {
  expect not is_allowed("clerk", db => db.kinds.remove("standard"))
  expect not is_allowed("clerk", db => db.uses.put("visa", Use {
    ..passport,
    name: "Visa",
    kind_id: "gone",
  }))
}

test "only its couple changes an order form" {
  (user_id, owner) = (each("ann", "bo", "clerk"), each("ann", "bo"))
  expect is_allowed(user_id, db => db.forms.put("ann", Private(owner, List<Choice>())))
    == (user_id == "ann" and owner == "ann")
}

test "only its couple changes a list of copies" {
  (user_id, owner) = (each("ann", "bo", "clerk"), each("ann", "bo"))
  expect is_allowed(user_id, db => db.drawers.put("ann", Private(owner, Drawer {})))
    == (user_id == "ann" and owner == "ann")
}

test "a new order is its sender's, and is waiting" {
  expect is_allowed("bo", db => db.orders.put("new", order_row("bo")))
  expect not is_allowed(each("ann", "clerk"), db => db.orders.put("new", order_row("bo")))
  expect not is_allowed(
    "bo",
    db => db.orders.put("new", order_row("bo", each(:ready, :turned_down))),
  )
}

test "only a clerk can place orders without limit" {
  (user_id, count) = (each("bo", "clerk"), each(50, 51))
  expect is_allowed(user_id, db => {
    for i in 0..count { db.orders.put("new {i}", order_row(user_id)) }
  }) == (user_id == "clerk" or count == 50)
}

test "nothing alters or removes a submitted order" {
  user_id = each("ann", "bo", "clerk")

  // An edit is also tried along with a move that's allowed, when only this rule can refuse it.
  status = each(Status.waiting, :ready, :withdrawn, :turned_down)
  repriced = order_row("ann", status, Kind { ..standard, fee: 99 })
  expect not is_allowed(user_id, db => db.orders.put("waiting", repriced))
  expect not is_allowed(user_id, db => db.orders.put("waiting", order_row("bo", status)))
  expect not is_allowed(user_id, db => db.orders.put("withdrawn", repriced))
  expect not is_allowed(user_id, db => db.orders.remove("waiting"))
}

fn may_move(user_id: Str, from: Status, to: Status) -> Bool {
  moved = Order { ..opened(order_row("ann", to)), moves: 1 }
  is_allowed(user_id, db => db.orders.put(from.name, Private("ann", moved)))
}

// Tries every pair of statuses, including one that stays the same.
fn allowed_moves(user_id: Str) -> List<Text> {
  Status.all.flat_map(from => {
    Status.all.filter(to => may_move(user_id, from, to)).map(to => "{from.name} to {to.name}")
  })
}

test "a clerk moves an order one step at a time, and only its couple withdraws or restores it" {
  expect allowed_moves("clerk") == [
    "waiting to ready",
    "waiting to turned_down",
    "ready to waiting",
    "ready to collected",
    "collected to ready",
  ]
  expect allowed_moves("ann") == ["waiting to withdrawn", "withdrawn to waiting"]
  expect allowed_moves(each("bo", "")).is_empty()
}

test "an order that's turned down keeps its reason and its date, and is never removed" {
  (user_id, was) = (each("ann", "clerk"), opened(order_row("ann", :turned_down)))
  edited =
    each(Order { ..was, reason: "Other." }, Order { ..was, status_since: was.status_since + 1h })
  expect not is_allowed(user_id, db => db.orders.put("turned_down", Private("ann", edited)))
  expect not is_allowed(user_id, db => db.orders.remove("turned_down"))
}

// Ann's wedding is on February 28, and no time zone is a whole day ahead of UTC.
test "no waiting order becomes ready before its wedding day" {
  (when, may_be_the_day) = each(("2027-02-26T23:59:00Z", false), ("2027-02-27T10:00:00Z", true))
  (from, to) = each(
    (Status.waiting, Status.ready),
    (:ready, :waiting),
    (:ready, :collected),
    (:collected, :ready),
  )
  expect is_allowed_at(when, "clerk", db => db.orders.put(from.name, order_row("ann", to)))
    == (may_be_the_day or from != :waiting)
}
