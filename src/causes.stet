// Why a couple can't count on one of their own copies for an errand. Each cause puts a warning on
// a standing order, and stops a withdrawn one from being restored.
import time { Date }
import ../share/copies { CopyId, Errand }
import ./drawer { Drawer }
import ./order { Status }

// An order's id is that of the one that was to make the copy.
pub type Cause = withdrawn(order_id: Text) | turned_down(order_id: Text) | removed | late(Date)

pub fn Cause.affects(self, errand: Errand) -> Bool {
  self is not :late(until) or errand.date < until
}

// `id` is a copy that one of their orders uses, and `status_of` gives the status of any of their
// orders. The causes come in the order of their warnings.
pub fn for_copy<E>(id: CopyId, said: Drawer, status_of: fn(Str) -> Status fails E) -> List<Cause> {
  var found = List<Cause>()
  if id is :made(order_id, _) {
    match status_of(order_id) {
      :withdrawn => found.push(:withdrawn(order_id))
      :turned_down => found.push(:turned_down(order_id))
      :waiting | :ready | :collected => {}
    }
  }

  if said.has_removed(id) { found.push(:removed) }
  if said.late_until.get(id) is some(date) { found.push(:late(date)) }
  found
}
