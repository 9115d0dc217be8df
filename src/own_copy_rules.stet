// What belongs on a couple's list of copies, said of the saved rows. Nothing here runs. It's only
// for claims, and shares no code with copy_list.stet, which works the list out.
import time { Date }
import ../share/certificates { Kind }
import ../share/copies { CopyId, Errand, OwnCopy, PlannedCopy }
import ../share/planner
import ./order { Order }
import ./state { State }

// Each copy is there once, with its kind as that is now, and is free from the first day that it can
// be. The only ones that are left out are those that will never be free.
pub spec fn is_list_of(owned: [OwnCopy], db: State, user_id: Str) -> Bool {
  has_each_once(owned)
    and every own in owned {
      kind_of(db, user_id, own.existing.id) == own.kind
        and is_free_on(db, user_id, own.existing.id, own.existing.free_from)
    }
    and every id: CopyId {
      every date: Date {
        if kind_of(db, user_id, id) is not none and is_free_on(db, user_id, id, date) {
          owned.any(own => own.existing.id == id and own.existing.free_from <= date)
        }
      }
    }
}

pub spec fn has_each_once(owned: [OwnCopy]) -> Bool {
  every id: CopyId { owned.count(own => own.existing.id == id) <= 1 }
}

// Gives none unless the copy is this couple's, they haven't removed it, and its kind is on offer.
pub spec fn kind_of(db: State, user_id: Str, id: CopyId) -> Kind? {
  said = state.drawer_of(db, user_id)
  match id {
    :added(added_id) => db.kinds.row(try said?.added.get(added_id)?.kind_id)
    :made(order_id, position) => {
      saved = try standing_order(db, user_id, order_id)
      planned = try saved.contents.copies.get(position)
      is_removed = said?.removed.has(id) == true
      if saved.status == :waiting or planned.existing is not none or is_removed { return none }
      db.kinds.row(planned.kind.id)
    }
  }
}

pub spec fn is_free_on(db: State, user_id: Str, id: CopyId, date: Date) -> Bool {
  is_home_for(db, user_id, id, date)
    and if state.drawer_of(db, user_id) is some(said) {
      (said.late_until.get(id) is not some(late) or late <= date)
        and if id is :added(added_id) and said.added.get(added_id) is some(it) {
          it.free_from <= date
        }
    }
}

// Whether the copy is back from all of its errands, in all of the couple's standing orders.
pub spec fn is_home_for(db: State, user_id: Str, id: CopyId, date: Date) -> Bool {
  every order_id: Text {
    if standing_order(db, user_id, order_id) is some(saved) {
      every position, planned in saved.contents.copies {
        if (planned.existing?.id else :made(order_id, position)) == id {
          planned.errands.all(errand => errand.is_back_for(date))
        }
      }
    }
  }
}

pub spec fn standing_order(db: State, user_id: Str, order_id: Str) -> Order? {
  saved = try state.order_at(db, order_id)
  is_standing = saved.status is :waiting | :ready | :collected
  if is_standing and db.orders.row(order_id)?.owner == user_id { saved } else { none }
}

// Each copy of theirs that the plan uses is in it once, and only goes out when it's free.
pub spec fn uses_only_free_copies(planned: [PlannedCopy], db: State, user_id: Str) -> Bool {
  every id: CopyId { planned.count(it => it.existing?.id == id) <= 1 } and every it in planned {
    if it.existing is some(existing) {
      kind_of(db, user_id, existing.id) == it.kind
        and it.errands.all(errand => is_free_on(db, user_id, existing.id, errand.date))
    }
  }
}

// No plan for these errands does better with the couple's list.
pub spec fn is_best_for(
  planned: [PlannedCopy],
  errands: [Errand],
  db: State,
  user_id: Str,
) -> Bool {
  any owned: List<OwnCopy> {
    is_list_of(owned, db, user_id) and planner.is_best_plan(planned, errands, owned)
  }
}

pub proof fn plans_with_free_copies(
  planned: [PlannedCopy],
  errands: [Errand],
  owned: [OwnCopy],
  db: State,
  user_id: Str,
) {
  require is_list_of(owned, db, user_id), planner.is_plan_for(planned, errands, owned)
  claim uses_only_free_copies(planned, db, user_id)

  prove every id: CopyId { planned.count(it => it.existing?.id == id) <= 1 } by {
    planner.uses_no_more(planned, errands, owned, id)
  }

  prove every it in planned {
    if it.existing is some(existing) { owned.has(OwnCopy { kind: it.kind, existing }) }
  }
}
