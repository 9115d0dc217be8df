// What a couple has said about their copies, as it's saved. The rest comes from their orders.
import time { Date }
import ../share/copies { CopyId }

pub const max_added = 20

// A copy from elsewhere.
pub data Added { kind_id: Text, free_from: Date }

// `removed` is only for copies that the office made, since an order never changes.
pub data Drawer {
  added: Map<Text, Added> = Map(),
  late_until: Map<CopyId, Date> = Map(),
  removed: Set<CopyId> = Set(),
}

// `id` is a copy that has been on the couple's list.
pub fn Drawer.has_removed(self, id: CopyId) -> Bool {
  match id {
    :made(_, _) => @removed.has(id)
    :added(added_id) => not @added.has(added_id)
  }
}
