// What can stop a couple from restoring an order that they withdrew. Nothing here reads the clerk's
// list, since an order holds all that it took from that.
import calls { CallError }
import time { Date }
import server/backend { User }
import ../share/copies { Errand }
import ../share/order_number { reference }
import ./access
import ./order { Order }
import ./orders
import ./state { State }

// Fails with the reason if the order can't be restored today.
pub fn check(db: State, user: User, withdrawn: Order, today: Date) {
  errands = copies.errands_of(withdrawn.contents.copies)
  if errands.first_where(it => it.date < today) is some(errand) {
    fail refusal("{errand.name} has a date that has passed")
  }

  for other_id in orders.own_ids(db, user) {
    other = access.order(db, user, other_id)
    if not other.stands() { continue }
    if errands.first_where(it => other.contents.has_errand(it.id)) is some(errand) {
      fail refusal("{errand.name} has been ordered again, in order {reference(other_id)}")
    }
  }
}

fn refusal(why: Str) -> CallError { calls.invalid("This order can't be restored, since {why}.") }
