// When a withdrawn order can be restored, said of the saved rows. Nothing here runs. It's only for
// claims, and restoring.stet does the checking.
import time { Date }
import ../share/copies { CopyId, Errand, PlannedCopy }
import ../share/demand { served }
import ./order { Order }
import ./own_copy_rules { standing_order }
import ./state { State }

pub spec fn can_restore(db: State, user_id: Str, id: Str, saved: Order, today: Date) -> Bool {
  every errand in served(saved.contents.copies) { today <= errand.date }
    and every other_id: Text { can_stand_beside(db, user_id, id, saved, other_id) }
    and has_own_copies(db, user_id, saved)
}

pub spec fn can_stand_beside(
  db: State,
  user_id: Str,
  id: Str,
  saved: Order,
  other_id: Str,
) -> Bool {
  other = standing_order(db, user_id, other_id) else return true
  share_no_errand(saved, other)
    and take_turns(id, saved.contents.copies, other_id, other.contents.copies)
}

pub spec fn share_no_errand(saved: Order, other: Order) -> Bool {
  every errand in served(saved.contents.copies) {
    every choice in other.contents.chosen { choice.id != errand.id }
  }
}

// On each copy that both orders use, one has finished before the other begins.
pub spec fn take_turns(
  id: Str,
  planned: [PlannedCopy],
  other_id: Str,
  others: [PlannedCopy],
) -> Bool {
  every i, it in planned {
    every j, other in others {
      if which_copy(it, id, i) == which_copy(other, other_id, j) {
        all_precede(it.errands, other.errands) or all_precede(other.errands, it.errands)
      }
    }
  }
}

spec fn which_copy(planned: PlannedCopy, order_id: Str, position: Int) -> CopyId {
  planned.existing?.id else :made(order_id, position)
}

spec fn all_precede(first: [Errand], second: [Errand]) -> Bool {
  every earlier in first {
    every later in second { earlier.is_back_for(later.date) }
  }
}

pub spec fn has_own_copies(db: State, user_id: Str, saved: Order) -> Bool {
  every it in saved.contents.copies {
    if it.existing is some(existing) { is_at_hand(db, user_id, existing.id, it.errands) }
  }
}

// The couple still has the copy, or is still to get it, and hasn't said that it's too late.
pub spec fn is_at_hand(db: State, user_id: Str, id: CopyId, errands: [Errand]) -> Bool {
  said = state.drawer_of(db, user_id)
  is_theirs = match id {
    :added(added_id) => said?.added.has(added_id) == true
    :made(order_id, _) =>
      standing_order(db, user_id, order_id) is not none and said?.removed.has(id) != true
  }

  is_theirs
    and if said?.late_until.get(id) is some(late) {
      every errand in errands { late <= errand.date }
    }
}

// The harm that restoring mustn't do: none of this order's errands wants a copy while another
// standing order's has it, or after that has kept it, and nor the other way around.
pub spec fn has_no_clash(db: State, user_id: Str, id: Str, saved: Order) -> Bool {
  every other_id: Text {
    if other_id != id and standing_order(db, user_id, other_id) is some(other) {
      every i, it in saved.contents.copies {
        every j, rival in other.contents.copies {
          if which_copy(it, id, i) == which_copy(rival, other_id, j) {
            every a in it.errands {
              every b in rival.errands { a.is_back_for(b.date) or b.is_back_for(a.date) }
            }
          }
        }
      }
    }
  }
}

// Taking turns is enough to avoid that harm, so long as no other order changes.
pub proof fn restores_with_no_clash(
  before: State,
  after: State,
  user_id: Str,
  id: Str,
  withdrawn: Order,
) {
  require every other_id: Text { can_stand_beside(before, user_id, id, withdrawn, other_id) }
  require every other_id: Text {
    other_id == id
      or standing_order(after, user_id, other_id) == standing_order(before, user_id, other_id)
  }

  claim has_no_clash(after, user_id, id, withdrawn)
}
