// Proves that no query's reply depends on an order, a form or a copy that its caller may not see.
// Nothing calls this code. Add a case below for each new query.
import calls { CallError }
import error
import extra/data_table { Query, ServerPage }
import server/backend { Now, ServerZone, Staff, User }
import server/private_rows { Private }
import ../share/certificates { Kind }
import ./account
import ./cautions { Cautions }
import ./choices { Choice }
import ./desk { Workload }
import ./drawer { Drawer }
import ./errands { OrderForm }
import ./kinds
import ./order { Order, Status }
import ./orders { Details, Summary }
import ./own_orders
import ./roles { Role }
import ./state { State }
import ./uses { ListedUse }

// Each query that takes the State. The first is for those that a couple may call.
pub type Question = name | kinds | uses | form | own_orders | order(id: Text) | cautions(id: Text)
pub type DeskQuestion = workload | tray(Status, Query) | order(id: Text)

type Reply =
  | name(Text)
  | kinds(List<Kind>)
  | uses(List<ListedUse>)
  | form(OrderForm)
  | own_orders(List<Summary>)
  | order(Details)
  | cautions(Cautions)
  | workload(Workload)
  | tray(ServerPage<Summary>)
  | refused(CallError)
  | failed(error.Error)

fn reply_to(question: Question, user: User, db: State, now: Now, zone: ServerZone) -> Reply {
  or_refusal(() => match question {
    :name => :name(account.my_name(user, db))
    :kinds => :kinds(kinds.list(user, db))
    :uses => :uses(uses.list(user, db))
    :form => :form(errands.mine(user, db, now, zone))
    :own_orders => :own_orders(orders.mine(user, db))
    :order(id) => :order(orders.one(user, db, now, zone, id))
    :cautions(id) => :cautions(cautions.for_order(user, db, now, zone, id))
  })
}

fn desk_reply_to(
  question: DeskQuestion,
  clerk: Staff,
  db: State,
  now: Now,
  zone: ServerZone,
) -> Reply {
  or_refusal(() => match question {
    :workload => :workload(desk.workload(clerk, db, now, zone))
    :tray(status, query) => :tray(desk.list(clerk, db, status, query))
    :order(id) => :order(desk.one(clerk, db, now, zone, id))
  })
}

// A refusal could give a secret away too, so it's compared like any other reply.
fn or_refusal(call: fn() -> Reply fails CallError | error.Error) -> Reply {
  call() catch failure {
    match failure {
      CallError(refusal) => :refused(refusal)
      error.Error(fault) => :failed(fault)
    }
  }
}

// Adding, changing or removing another couple's order makes no difference to a couple's replies.
pub fn hides_others_orders(
  edit db: State,
  user: User,
  now: Now,
  zone: ServerZone,
  question: Question,
  id: Text,
  other: Private<Order>?,
) -> ProofOnly<Bool> fails nothing {
  claim result

  is_theirs = db.orders.get(id)?.owner == user.id or other?.owner == user.id
  if is_theirs or user.role >= Role.clerk.rank() { return proof_only(true) }
  if question is :form { return proof_only(true) }  // The next function has this one.

  before = reply_to(question, user, db, now, zone)
  (ids_before, listed_before) =
    (own_orders.ids(db, user), reply_to(:own_orders, user, db, now, zone))
  if other is some(row) { db.orders.put(id, row) } else { db.orders.remove(id) }
  (ids_after, listed_after) = (own_orders.ids(db, user), reply_to(:own_orders, user, db, now, zone))

  // The index of owners has changed, but it still gives this couple the same orders.
  proof same_members_sorted(ids_before, ids_after, (a, b) => a > b)
  prove identical(ids_before, ids_after) and every own in ids_after { own != id }
  prove identical(listed_before, listed_after)
  after = reply_to(question, user, db, now, zone)
  proof_only(identical(before, after))
}

// The form's list of copies comes from orders, but not from anyone else's, even for a clerk.
pub fn hides_others_orders_from_the_form(
  edit db: State,
  user: User,
  now: Now,
  zone: ServerZone,
  id: Text,
  other: Private<Order>?,
) -> ProofOnly<Bool> fails nothing {
  claim result

  if db.orders.get(id)?.owner == user.id or other?.owner == user.id { return proof_only(true) }

  (ids_before, before) = (own_orders.ids(db, user), reply_to(:form, user, db, now, zone))
  if other is some(row) { db.orders.put(id, row) } else { db.orders.remove(id) }
  (ids_after, after) = (own_orders.ids(db, user), reply_to(:form, user, db, now, zone))

  proof same_members_sorted(ids_before, ids_after, (a, b) => a > b)
  prove identical(ids_before, ids_after) and every own in ids_after { own != id }
  proof_only(identical(before, after))
}

// Nor does anyone else's form, whatever the caller's role.
pub fn hides_others_forms(
  edit db: State,
  user: User,
  now: Now,
  zone: ServerZone,
  question: Question,
  couple_id: Text,
  other: Private<List<Choice>>?,
) -> ProofOnly<Bool> fails nothing {
  claim result

  if couple_id == user.id { return proof_only(true) }

  before = reply_to(question, user, db, now, zone)
  if other is some(row) { db.forms.put(couple_id, row) } else { db.forms.remove(couple_id) }
  after = reply_to(question, user, db, now, zone)
  proof_only(identical(before, after))
}

// Nor does what anyone else has said about their copies.
pub fn hides_others_drawers(
  edit db: State,
  user: User,
  now: Now,
  zone: ServerZone,
  question: Question,
  couple_id: Text,
  other: Private<Drawer>?,
) -> ProofOnly<Bool> fails nothing {
  claim result

  if couple_id == user.id { return proof_only(true) }

  before = reply_to(question, user, db, now, zone)
  if other is some(row) { db.drawers.put(couple_id, row) } else { db.drawers.remove(couple_id) }
  after = reply_to(question, user, db, now, zone)
  proof_only(identical(before, after))
}

// The desk doesn't depend on any form, not even the clerk's own.
pub fn hides_forms_from_the_desk(
  edit db: State,
  clerk: Staff,
  now: Now,
  zone: ServerZone,
  question: DeskQuestion,
  couple_id: Text,
  other: Private<List<Choice>>?,
) -> ProofOnly<Bool> fails nothing {
  claim result

  before = desk_reply_to(question, clerk, db, now, zone)
  if other is some(row) { db.forms.put(couple_id, row) } else { db.forms.remove(couple_id) }
  after = desk_reply_to(question, clerk, db, now, zone)
  proof_only(identical(before, after))
}

// Nor on what anyone has said about their copies.
pub fn hides_drawers_from_the_desk(
  edit db: State,
  clerk: Staff,
  now: Now,
  zone: ServerZone,
  question: DeskQuestion,
  couple_id: Text,
  other: Private<Drawer>?,
) -> ProofOnly<Bool> fails nothing {
  claim result

  before = desk_reply_to(question, clerk, db, now, zone)
  if other is some(row) { db.drawers.put(couple_id, row) } else { db.drawers.remove(couple_id) }
  after = desk_reply_to(question, clerk, db, now, zone)
  proof_only(identical(before, after))
}
