// What can stop a couple from restoring an order that they withdrew. Nothing here reads the clerk's
// list, or the couple's list that depends on it, since an order holds all that it took from those.
import calls { CallError }
import time { Date }
import server/backend { User }
import ../share/copies { CopyId, Errand, PlannedCopy }
import ../share/order_number { reference }
import ./access
import ./order { Order }
import ./own_orders { OwnOrder }
import ./restore_rules { can_restore, can_stand_beside, is_at_hand, take_turns }
import ./state { State }

// Fails with the reason if the order can't be restored today.
pub fn check(db: State, user: User, id: Str, withdrawn: Order, today: Date) {
  claim succeeds == can_restore(db, user.id, id, withdrawn, today)

  planned = withdrawn.contents.copies
  if copies.errands_of(planned).first_where(it => it.date < today) is some(errand) {
    fail refusal("{errand.name} has a date that has passed")
  }

  for other in own_orders.all(db, user) { check_beside(db, user, id, withdrawn, other) }
  for position, it in planned {
    if it.existing is some(existing) { check_at_hand(db, user, existing.id, it.errands, position) }
  }
}

fn check_beside(db: State, user: User, id: Str, withdrawn: Order, other: OwnOrder) {
  proved require db.orders.row(other.id)?.owner == user.id
  proved require state.order_at(db, other.id) == other.saved
  claim succeeds == can_stand_beside(db, user.id, id, withdrawn, other.id)

  if not other.saved.stands() { return }
  (planned, rival) = (withdrawn.contents.copies, other.saved.contents)
  if copies.errands_of(planned).first_where(it => rival.has_errand(it.id)) is some(errand) {
    fail refusal("{errand.name} has been ordered again, in order {reference(other.id)}")
  }

  check_takes_turns(id, planned, other.id, rival.copies)
}

// Withdrawing released the order's copies, so another order may have booked one since.
fn check_takes_turns(id: Str, planned: [PlannedCopy], other_id: Str, others: [PlannedCopy]) {
  claim succeeds == take_turns(id, planned, other_id, others)

  for position, it in planned {
    copy_id = it.id_in(id, position)
    for other_position, other in others {
      if other.id_in(other_id, other_position) != copy_id { continue }
      if not is_back_in_time(it, other) and not is_back_in_time(other, it) {
        fail refusal("its copy {position + 1} is now booked for order {reference(other_id)}")
      }
    }
  }
}

fn is_back_in_time(first: PlannedCopy, second: PlannedCopy) -> Bool {
  first.errands.all(earlier => second.errands.all(later => earlier.is_back_for(later.date)))
}

// A copy that the couple had may since have been lost or delayed, or its order may have ended.
fn check_at_hand(db: State, user: User, id: CopyId, errands: [Errand], position: Int) {
  claim succeeds == is_at_hand(db, user.id, id, errands)

  (said, its_copy) = (access.own_drawer(db, user), "its copy {position + 1}")
  if said.has_removed(id) { fail refusal("you've removed {its_copy} from your list") }
  if id is :made(order_id, _) and not access.own_order(db, user, order_id).stands() {
    fail refusal("{its_copy} was to come from order {reference(order_id)}, which won't be prepared")
  }

  if said.late_until.get(id) is some(late) and errands.any(it => it.date < late) {
    fail refusal("you've said that {its_copy} isn't free until {late}")
  }
}

fn refusal(why: Str) -> CallError { calls.invalid("This order can't be restored, since {why}.") }
