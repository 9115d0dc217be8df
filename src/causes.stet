// Why a couple can't count on one of their own copies for an errand. Each cause puts a warning on
// a standing order, and stops a withdrawn one from being restored.
import time { Date }
import ../share/copies { CopyId, Errand }
import ./drawer { Drawer }
import ./own_orders { OwnOrder }

// An order's id is that of the one that was to make the copy.
pub type Cause = withdrawn(order_id: Text) | turned_down(order_id: Text) | removed | late(Date)

pub fn Cause.affects(self, errand: Errand) -> Bool {
  self is not :late(until) or errand.date < until
}

// `id` is a copy that one of their orders uses. Its causes come in the order of their warnings.
pub fn for_copy(id: CopyId, theirs: [OwnOrder], said: Drawer) -> List<Cause> {
  claim every errand: Errand {
    result.any(it => it.affects(errand)) == cannot_count_on(id, errand, theirs, said)
  }

  var found = List<Cause>()
  if id is :made(order_id, _) {
    maker = theirs.first_where(it => it.id == order_id) else panic("their own order made it")
    if maker.saved.status == :withdrawn { found.push(:withdrawn(order_id)) }
    if maker.saved.status == :turned_down { found.push(:turned_down(order_id)) }
  }

  if said.has_removed(id) { found.push(:removed) }
  if said.late_until.get(id) is some(date) { found.push(:late(date)) }
  found
}

pub spec fn cannot_count_on(id: CopyId, errand: Errand, theirs: [OwnOrder], said: Drawer) -> Bool {
  said.has_removed(id)
    or (said.late_until.get(id) is some(late) and errand.date < late)
    or (id is :made(order_id, _)
      and theirs.first_where(it => it.id == order_id)?.saved.stands() != true)
}
