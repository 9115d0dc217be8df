// What a couple has to know about a standing order, besides what it records. It's worked out each
// time, so the order never changes, and it's only for them, since it tells what's in their drawer.
import time { Date }
import server/backend { Now, ServerZone, User }
import ../share/copies { CopyId, Errand }
import ./access
import ./drawer { Drawer }
import ./office_day
import ./order { Order }
import ./orders
import ./state { State }

// An order's id is that of the one that was to make the copy.
pub type Cause = withdrawn(order_id: Text) | turned_down(order_id: Text) | removed | late(Date)

// Why the copy at this position in the plan may not be there for these errands.
pub data Doubt { position: Int, cause: Cause, errands: List<Errand> }

// `do_last` has the ids of errands that keep or hold a copy on a day when another order has it.
pub data Cautions { doubts: List<Doubt> = [], do_last: List<Text> = [] }

data OwnOrder { id: Text, saved: Order }

export query for_order(user: User, db: State, now: Now, zone: ServerZone, id: Text) -> Cautions {
  saved = access.own_order(db, user, id)
  if not saved.stands() { return Cautions {} }

  (theirs, said) = (own_orders(db, user), access.own_drawer(db, user))
  Cautions {
    doubts: doubts(saved, theirs, said, office_day.today(zone, now)),
    do_last: do_last(id, saved, theirs),
  }
}

// All the orders are read here and not in a loop, which privacy.stet's proof couldn't follow.
fn own_orders(db: State, user: User) -> List<OwnOrder> {
  orders.own_ids(db, user).map(id => OwnOrder { id, saved: access.order(db, user, id) })
}

fn doubts(saved: Order, theirs: [OwnOrder], said: Drawer, today: Date) -> List<Doubt> {
  var found = List<Doubt>()
  for position, planned in saved.contents.copies {
    existing = planned.existing else continue
    for cause in causes(existing.id, theirs, said) {
      errands = planned.errands.filter(it => today <= it.date and cause.affects(it))
      if not errands.is_empty() { found.push(Doubt { position, cause, errands }) }
    }
  }

  found
}

fn causes(id: CopyId, theirs: [OwnOrder], said: Drawer) -> List<Cause> {
  var found = List<Cause>()
  if id is :made(order_id, _) {
    maker = theirs.first_where(it => it.id == order_id) else panic("their own order made it")
    if maker.saved.status == :withdrawn { found.push(:withdrawn(order_id)) }
    if maker.saved.status == :turned_down { found.push(:turned_down(order_id)) }
  }

  if said.has_removed(id) { found.push(:removed) }
  if said.late_until.get(id) is some(date) { found.push(:late(date)) }
  found
}

fn Cause.affects(self, errand: Errand) -> Bool { self is not :late(until) or errand.date < until }

// An order records those that stood when it was planned, but a restore can add to them.
fn do_last(id: Str, saved: Order, theirs: [OwnOrder]) -> List<Text> {
  var found = List<Text>()
  for position, planned in saved.contents.copies {
    copy_id = planned.id_in(id, position)
    for errand in planned.errands {
      if errand.is_straight_back() { continue }
      if theirs.any(it => it.id != id and it.books(copy_id, errand.date)) { found.push(errand.id) }
    }
  }

  found
}

fn OwnOrder.books(self, copy_id: CopyId, date: Date) -> Bool {
  @saved.stands() and any position, planned in @saved.contents.copies {
    planned.id_in(@id, position) == copy_id and planned.errands.any(it => it.date == date)
  }
}
