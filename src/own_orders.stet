// A couple's own orders, which their list of copies, their warnings and their restores all go by.
import server/backend { User }
import ./access
import ./order { Order }
import ./state { State }

pub data OwnOrder { id: Text, saved: Order }

// Gives the newest first. They're read here and not in a caller's loop, which privacy.stet's proof
// couldn't follow.
pub fn all(db: State, user: User) -> List<OwnOrder> {
  claim succeeds and are_orders_of(result, db, user.id)
  claim succeeds and result.strictly_sorted((a, b) => a.id > b.id)

  ids(db, user).map(id => one(db, user, id))
}

// Goes through the same orders without holding them all, which is quicker if none is needed again.
pub inline fn for_each<E>(db: State, user: User, visit: fn(OwnOrder) fails E) {
  for id in ids(db, user) { visit(one(db, user, id)) }
}

fn one(db: State, user: User, id: Str) -> OwnOrder {
  claim if db.orders.row(id)?.owner == user.id { succeeds }
  claim if succeeds { result.id == id and state.order_at(db, id) == result.saved }

  OwnOrder { id, saved: access.order(db, user, id) }
}

pub fn ids(db: State, user: User) -> List<Text> {
  claim every id: Text { result.has(id) == (db.orders.row(id)?.owner == user.id) }
  claim result.strictly_sorted((a, b) => a > b)

  db.orders.all_with_key(it => it.owner, user.id).reversed().keys()
}

// These are all of the couple's orders as they're saved, and no others.
spec fn are_orders_of(theirs: [OwnOrder], db: State, user_id: Str) -> Bool {
  every it in theirs {
    db.orders.row(it.id)?.owner == user_id and state.order_at(db, it.id) == it.saved
  }
    and every id: Text {
      if db.orders.row(id)?.owner == user_id { theirs.any(it => it.id == id) }
    }
}
