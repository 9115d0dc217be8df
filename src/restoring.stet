// What can stop a couple from restoring an order that they withdrew. Nothing here reads the clerk's
// list, or the couple's list that depends on it, since an order holds all that it took from those.
import calls { CallError }
import time { Date }
import server/backend { User }
import ../share/copies { CopyId, Errand, PlannedCopy }
import ../share/order_number { reference }
import ./access
import ./causes { Cause }
import ./order { Order }
import ./own_orders { OwnOrder }
import ./restore_rules { can_restore, can_stand_beside, is_at_hand, share_no_errand, take_turns }
import ./state { State }

// Fails with the reason if the order can't be restored today.
pub fn check(db: State, user: User, id: Str, withdrawn: Order, today: Date) {
  claim succeeds == can_restore(db, user.id, id, withdrawn, today)

  planned = withdrawn.contents.copies
  if copies.errands_of(planned).first_where(it => it.date < today) is some(errand) {
    fail refusal("{errand.name} has a date that has passed")
  }

  own_orders.for_each(db, user, other => check_beside(db, user, id, withdrawn, other))
  for position, it in planned {
    if it.existing is some(existing) { check_at_hand(db, user, existing.id, it.errands, position) }
  }
}

fn check_beside(db: State, user: User, id: Str, withdrawn: Order, other: OwnOrder) {
  claim if db.orders.row(other.id)?.owner == user.id
      and state.order_at(db, other.id) == other.saved {
    succeeds == can_stand_beside(db, user.id, id, withdrawn, other.id)
  }

  if not other.saved.stands() { return }
  check_shares_no_errand(withdrawn, other)
  check_takes_turns(id, withdrawn.contents.copies, other.id, other.saved.contents.copies)
}

fn check_shares_no_errand(withdrawn: Order, other: OwnOrder) {
  claim succeeds == share_no_errand(withdrawn, other.saved)

  for planned in withdrawn.contents.copies {
    for errand in planned.errands {
      if other.saved.contents.has_errand(errand.id) {
        fail refusal("{errand.name} has been ordered again, in order {reference(other.id)}")
      }
    }
  }
}

// Withdrawing released the order's copies, so another order may have booked one since.
fn check_takes_turns(id: Str, planned: [PlannedCopy], other_id: Str, others: [PlannedCopy]) {
  claim succeeds == take_turns(id, planned, other_id, others)

  for position, it in planned {
    copy_id = it.id_in(id, position)
    for other_position, other in others {
      if other.id_in(other_id, other_position) != copy_id { continue }
      if not is_back_in_time(it, other) and not is_back_in_time(other, it) {
        fail refusal("its copy {position + 1} is now booked for order {reference(other_id)}")
      }
    }
  }
}

fn is_back_in_time(first: PlannedCopy, second: PlannedCopy) -> Bool {
  first.errands.all(earlier => second.errands.all(later => earlier.is_back_for(later.date)))
}

// A copy that the couple had may since have been lost or delayed, or its order may have ended.
fn check_at_hand(db: State, user: User, id: CopyId, errands: [Errand], position: Int) {
  proved require not errands.is_empty()
  claim succeeds == is_at_hand(db, user.id, id, errands)

  said = access.own_drawer(db, user)
  found = causes.for_copy(id, said, order_id => access.own_order(db, user, order_id).status)
  in_the_way = found.filter(cause => errands.any(it => cause.affects(it)))
  if in_the_way.max_by(gravity) is some(cause) {
    fail refusal(explain(cause, "its copy {position + 1}"))
  }
}

// A refusal gives only the gravest. A copy that's removed is gone for good, an order may yet be
// restored, and a date is soon changed.
table gravity(cause: Cause) -> Int {
  :removed                         => 3
  :withdrawn(_) or :turned_down(_) => 2
  :late(_)                         => 1
}

fn explain(cause: Cause, its_copy: Str) -> Text {
  match cause {
    :withdrawn(order_id) | :turned_down(order_id) =>
      "{its_copy} was to come from order {reference(order_id)}, which won't be prepared"
    :removed => "you've removed {its_copy} from your list"
    :late(until) => "you've said that {its_copy} isn't free until {until}"
  }
}

fn refusal(why: Str) -> CallError { calls.invalid("This order can't be restored, since {why}.") }
