// Who may see and do what. An export that's only for clerks says so by taking a `Staff`.
import calls
import server/backend { User }
import server/private_rows
import ../share/certificates { Kind, Use }
import ./choices { Choice }
import ./drawer { Drawer }
import ./order { Order, max_per_couple }
import ./roles { Role }
import ./state { State }

// Everyone who is signed in may read the clerk's list.
pub fn kinds(db: State, _user: User) -> List<Kind> { db.kinds.all().values() }
pub fn uses(db: State, _user: User) -> List<(Text, Use)> { db.uses.all().to_list() }

// A couple's order form is theirs alone. Not even a clerk sees it.
pub fn own_choices(db: State, user: User) -> List<Choice> {
  claim before private_rows.read_as(reader) { reader == user.id }
  claim result == state.form_of(db, user.id)

  stored = db.forms.get(user.id) else return []
  stored.read(private_rows.read_as(user.id)) else panic("a rule keeps each form under its owner")
}

// So is what they've said about their copies.
pub fn own_drawer(db: State, user: User) -> Drawer {
  claim before private_rows.read_as(reader) { reader == user.id }
  claim identical(result, state.drawer_of(db, user.id) else Drawer {})

  stored = db.drawers.get(user.id) else return Drawer {}
  stored.read(private_rows.read_as(user.id)) else panic("a rule keeps each drawer under its owner")
}

// An order is for its couple and the clerks. Anyone else is told the same as if there were none.
pub fn order(db: State, user: User, id: Str) -> Order {
  claim succeeds
    == (db.orders.row(id) is some(row) and (row.owner == user.id or user.role >= Role.clerk.rank()))
  claim if succeeds { state.order_at(db, id) == result }

  stored = db.orders.get(id) else fail no_such_order()
  reader = if user.role >= Role.clerk.rank() { stored.owner } else { user.id }
  stored.read(private_rows.read_as(reader)) else fail no_such_order()
}

// For what a clerk can't do on a couple's behalf. They can read the order, so they're told why not.
pub fn own_order(db: State, user: User, id: Str) -> Order {
  claim succeeds == (db.orders.row(id)?.owner == user.id)
  claim if succeeds { state.order_at(db, id) == result }

  found = order(db, user, id)
  if db.orders.get(id)?.owner != user.id { fail calls.forbidden("Only the couple can do that.") }
  found
}

// Like `own_order`, but a clerk too is told the same as if there were none, because the owner asked
// for a restore to refuse everyone else alike (NOTES.md). It hides nothing from a clerk.
pub fn order_to_restore(db: State, user: User, id: Str) -> Order {
  claim succeeds == (db.orders.row(id)?.owner == user.id)
  claim if succeeds { state.order_at(db, id) == result }

  if db.orders.get(id)?.owner != user.id { fail no_such_order() }
  order(db, user, id)
}

// Clerks have no limit, since one may order for every couple who comes to the counter.
pub fn may_order(db: State, user: User) -> Bool {
  user.role >= Role.clerk.rank() or db.orders.count_by(it => it.owner, user.id) < max_per_couple
}

fn no_such_order() -> calls.CallError { calls.not_found("You have no order at this address.") }
