// Submitting an order, reading it afterward, and withdrawing and restoring it.
import calls { Seen }
import fields
import time { Date }
import server/backend { Now, ServerZone, Tx, User }
import server/private_rows { Private }
import ../share/bill
import ../share/certificates { Dollars }
import ../share/copies { Errand, PlannedCopy }
import ../share/order_number
import ../share/planner
import ./access
import ./choices { Choice }
import ./copy_list
import ./errands
import ./office_day
import ./order { Contents, Grounds, Marriage, Order, Progress, Status }
import ./own_copy_rules { is_best_for, uses_only_free_copies }
import ./own_orders
import ./restore_rules { can_restore }
import ./restoring
import ./roles { Role }
import ./state { State }

// An order as a row of a list.
pub data Summary {
  key id: Text,
  reference: Text,
  couple: Text,
  progress: Progress,
  first_needed: Date,
  wedding_date: Date,
  lines: List<bill.Line>,
  total: Dollars,
}

pub Summary is fields.Fields

pub data Details {
  summary: Summary,
  marriage: Marriage,
  email: Text,
  copies: List<PlannedCopy>,
  submitted_at: Moment,
  status_since: Moment,
  reason: Grounds?,
  today: Date,  // at the office
}

pub fn Summary.new(id: Str, saved: Order) -> Summary {
  claim is_summary_of(result, saved) and result.id == id

  Summary {
    id,
    reference: order_number.reference(id),
    couple: saved.contents.marriage.couple(),
    progress: saved.progress(id),
    first_needed: saved.contents.first_needed(),
    wedding_date: saved.contents.marriage.wedding_date,
    lines: bill.lines(saved.contents.copies),
    total: bill.total(saved.contents.copies),
  }
}

pub fn Details.new(id: Str, saved: Order, today: Date) -> Details {
  claim are_details_of(result, saved) and result.summary.id == id and result.today == today

  Contents { marriage, email, copies, submitted_at, .. } = saved.contents
  Details {
    summary: Summary(id, saved),
    marriage,
    email,
    copies,
    submitted_at,
    status_since: saved.status_since,
    reason: saved.reason,
    today,
  }
}

// What's shown is this order's own, with the bill and the first date that its saved copies come to.
spec fn is_summary_of(summary: Summary, saved: Order) -> Bool {
  summary.couple == saved.contents.marriage.couple()
    and summary.progress == Progress { id: summary.id, status: saved.status, moves: saved.moves }
    and order.is_first_date(summary.first_needed, saved.contents.copies.filter(it => it.is_new()))
    and summary.wedding_date == saved.contents.marriage.wedding_date
    and bill.are_lines_for(summary.lines, saved.contents.copies)
    and summary.total.units == bill.cents_for(saved.contents.copies)
}

spec fn are_details_of(details: Details, saved: Order) -> Bool {
  is_summary_of(details.summary, saved)
    and details.copies == saved.contents.copies
    and details.marriage == saved.contents.marriage
    and details.email == saved.contents.email
    and details.status_since == saved.status_since
    and details.reason == saved.reason
}

pub spec fn Summary.is_as_saved(self, db: State) -> Bool {
  state.order_at(db, @id) is some(saved) and is_summary_of(self, saved)
}

pub spec fn Details.is_as_saved(self, db: State, id: Str) -> Bool {
  @summary.id == id and state.order_at(db, id) is some(saved) and are_details_of(self, saved)
}

// Gives the newest first.
export query mine(user: User, db: State) -> List<Summary> {
  claim succeeds and every summary in result {
    db.orders.row(summary.id)?.owner == user.id and summary.is_as_saved(db)
  }

  claim succeeds and every id: Text {
    if db.orders.row(id)?.owner == user.id { result.any(summary => summary.id == id) }
  }

  summaries(db, user, own_orders.ids(db, user))
}

pub fn summaries(db: State, user: User, ids: [Text]) -> List<Summary> {
  claim if every id in ids { db.orders.row(id)?.owner == user.id } { succeeds }
  claim if succeeds {
    result.size == ids.size and every i, row in result { row.id == ids[i] and row.is_as_saved(db) }
  }

  ids.map(id => Summary(id, access.order(db, user, id)))
}

export query one(user: User, db: State, now: Now, zone: ServerZone, id: Text) -> Details {
  claim succeeds == (db.orders.row(id)?.owner == user.id)
  claim if succeeds {
    result.is_as_saved(db, id) and result.today == office_day.today(zone, now)
  }

  Details(id, access.own_order(db, user, id), office_day.today(zone, now))
}

// The date at the office, for a list of orders to tell which are waiting for their wedding.
export query office_today(_user: User, now: Now, zone: ServerZone) -> Date {
  office_day.today(zone, now)
}

// Turns the couple's form into an order, empties the form, and returns the order's id.
// allow(mass-assignment): `seen` is only compared. The copies that are saved are planned here.
export mutation submit(
  user: User,
  edit db: State,
  edit tx: Tx,
  now: Now,
  zone: ServerZone,
  seen: Seen<List<PlannedCopy>>,
  marriage: Marriage,
) -> Text {
  spec form = state.form_of(old db, user.id)
  spec today = office_day.today(zone, now)
  spec asked = choices.all_asked_for(form, old db, today)

  // The order is for the whole form, by the list as it stood, and is what the couple saw.
  claim if succeeds {
    state.order_at(db, result) is some(saved)
      and choices.are_errands_for(asked, form, old db)
      and is_best_for(saved.contents.copies, asked, old db, user.id)
      and uses_only_free_copies(saved.contents.copies, old db, user.id)
      and saved.contents.copies == seen.value
      and saved.contents.marriage == marriage
      and saved.contents.chosen == form
  }

  claim if succeeds {
    every errand in asked { marriage.wedding_date <= errand.date }
  }

  claim if succeeds { state.form_of(db, tx.user_id).is_empty() }

  // A complete form is accepted, along with the copies that `errands.mine` shows for it, if any
  // of those are new.
  spec has_room =
    user.role >= Role.clerk.rank() or (old db).orders.count_by(it => it.owner, user.id) < 50
  claim if has_room
      and not form.is_empty()
      and choices.can_plan_all(form, old db, today)
      and every errand in asked { marriage.wedding_date <= errand.date }
      and copy_list.for_couple(old db, user) returns owned
      and planner.plan(asked, owned) returns shown
      and shown.any(it => it.is_new())
      and identical(seen, Seen.of(shown)) {
    succeeds
  }

  if not access.may_order(db, user) {
    limit = order.max_per_couple
    fail calls.invalid("One account can place up to {limit} orders, so please ask at the counter.")
  }

  chosen = access.own_choices(db, user)
  wanted = all_errands(db, chosen, office_day.today(zone, now))
  in_hand = copy_list.for_couple(db, user)
  planned = planner.plan(wanted, in_hand)
  proof own_copy_rules.plans_with_free_copies(planned, wanted, in_hand, db, user.id)
  seen.check_unchanged(
    planned,
    message: "Your copies or their fees have changed. Please look again.",
  )
  if not planned.any(it => it.is_new()) {
    fail calls.invalid("The copies that you have cover every errand, so there's nothing to order.")
  }

  if marriage.wedding_date > order.first_date(planned) {
    fail calls.invalid("The wedding can't be after your first errand.", field: "wedding_date")
  }

  id = tx.new_id()
  email = tx.members.get(tx.user_id)?.name else panic("whoever is signed in is a member")
  contents = Contents { marriage, email, copies: planned, chosen, submitted_at: now }
  db.orders.insert(id, Private(tx.user_id, Order { contents, status_since: now }))
  errands.save(edit db, tx, [])
  id
}

export mutation withdraw(user: User, edit db: State, edit tx: Tx, seen: Seen<Progress>) {
  id = seen.value.id
  saved = access.own_order(db, user, id)
  if saved.status == :withdrawn { return }
  if saved.status == :turned_down { fail calls.invalid("The office has turned this order down.") }
  if order.who_moves(saved.status, :withdrawn) != :couple {
    fail calls.invalid("The office has already made your copies, so please ask at the counter.")
  }

  seen.check_unchanged(saved.progress(id))
  _ = move(edit db, tx, id, saved, :withdrawn)
}

// Adds the errands of an order that was withdrawn or turned down to the form, apart from any that
// are there already.
export mutation plan_again(user: User, edit db: State, edit tx: Tx, id: Text) {
  saved = access.own_order(db, user, id)
  if saved.stands() {
    fail calls.invalid("Withdraw this order first, so that you don't order its copies twice.")
  }

  chosen = access.own_choices(db, user)
  missing = saved.contents.chosen.filter(choice => not chosen.any(it => it.id == choice.id))
  errands.save(edit db, tx, chosen + missing)
}

// Makes a withdrawn order wait again, and takes any errands that were put back from it off the
// form. An errand keeps its id when it's put back, however it's then changed or ordered.
export mutation restore(
  user: User,
  edit db: State,
  edit tx: Tx,
  now: Now,
  zone: ServerZone,
  seen: Seen<Progress>,
) {
  spec was = state.order_at(old db, seen.value.id)
  spec may_restore = (old db).orders.row(seen.value.id)?.owner == user.id
    and was is some(withdrawn)
    and withdrawn.status == :withdrawn
    and withdrawn.moves == seen.value.moves
    and can_restore(old db, user.id, seen.value.id, withdrawn, office_day.today(zone, now))
  claim if succeeds { may_restore }

  // Nothing else refuses it. No form is ever saved with more errands than this.
  spec form = state.form_of(old db, user.id)
  claim if may_restore
      and was is some(shown)
      and identical(seen, Seen.of(shown.progress(seen.value.id)))
      and form.size <= choices.max_choices {
    succeeds
  }

  // It's the same order, with the same id, and no other is added or changed.
  claim if succeeds {
    state.order_at(db, seen.value.id) is some(restored)
      and restored.status == :waiting
      and restored.contents == was?.contents
  }

  claim every other: Text {
    if other != seen.value.id { state.order_at(db, other) == state.order_at(old db, other) }
  }

  // The form loses just the errands that came from it.
  claim if succeeds and was is some(submitted) {
    state.form_of(db, tx.user_id)
      == form.filter(choice => submitted.contents.chosen.all(it => it.id != choice.id))
  }

  id = seen.value.id
  saved = access.order_to_restore(db, user, id)
  seen.check_unchanged(saved.progress(id), message: "This order has changed. Please look again.")
  if order.who_moves(saved.status, :waiting) != :couple {
    fail calls.invalid("Only an order that you've withdrawn can be restored.")
  }

  restoring.check(db, user, id, saved, office_day.today(zone, now))
  _ = move(edit db, tx, id, saved, :waiting)
  kept = access.own_choices(db, user).filter(choice => not saved.contents.has_errand(choice.id))
  errands.save(edit db, tx, kept)
  proof restore_rules.restores_with_no_clash(old db, db, user.id, id, saved)
}

// The caller has checked that this user may make the move.
pub fn move(
  edit db: State,
  tx: Tx,
  id: Str,
  saved: Order,
  status: Status,
  reason: Grounds? = none,
) -> Progress {
  owner = db.orders.get(id)?.owner else panic("an order is never removed")
  moved = Order { ..saved, status, status_since: tx.now, moves: saved.moves + 1, reason }
  db.orders.put(id, Private(owner, moved))
  moved.progress(id)
}

// Unlike the form's own preview, this refuses an errand that has a problem, so none is left out.
fn all_errands(db: State, chosen: [Choice], today: Date) -> List<Errand> {
  claim succeeds == (chosen.size > 0 and choices.can_plan_all(chosen, db, today))
  claim if succeeds {
    result == choices.all_asked_for(chosen, db, today)
      and choices.are_errands_for(result, chosen, db)
  }

  if chosen.is_empty() {
    fail calls.invalid("There are no errands on your form. If you've ordered, see Your orders.")
  }

  var found = List<Errand>()
  for choice in chosen {
    found.push(choice.as_errand(db, today)) catch problem {
      fail calls.invalid("{choice.title(db)} {refusal(problem)}.")
    }
  }

  found
}

table refusal(problem: choices.Problem) -> Str {
  :not_offered   => "is no longer offered, so please remove it"
  :no_date       => "needs a date"
  :date_passed   => "has a date that has passed"
  :too_far_ahead => "needs a date in the next two years"
}
