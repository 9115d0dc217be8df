// A standing order's cautions are its warnings, and the errands to do last because of another
// order. They're worked out each time, so the order never changes, and they're only for its couple,
// since they tell what's in their drawer.
import json { Json }
import time { Date }
import server/backend { Now, ServerZone, User }
import ../share/copies { CopyId, Errand, PlannedCopy }
import ../share/do_last { Plan }
import ./access
import ./causes { Cause }
import ./drawer { Drawer }
import ./office_day
import ./order { Order }
import ./own_copy_rules { standing_order }
import ./own_orders { OwnOrder }
import ./restore_rules { is_at_hand }
import ./state { State }

// Why the copy at this position in the plan may not be there for these errands.
pub data Warning { position: Int, cause: Cause, errands: List<Errand> }

// `do_last` has errands' ids.
pub data Cautions { warnings: List<Warning> = [], do_last: List<Text> = [] }

// A tab that was opened before an upgrade still reads them by this name.
Cautions is Json { warnings as "doubts" }

export query for_order(user: User, db: State, now: Now, zone: ServerZone, id: Text) -> Cautions {
  claim succeeds == (db.orders.row(id)?.owner == user.id)
  claim if succeeds and standing_order(db, user.id, id) is none { result == Cautions {} }

  // An errand that's still to come is named just if its copy would stop the order being restored.
  claim if succeeds and standing_order(db, user.id, id) is some(standing) {
    every position, planned in standing.contents.copies {
      every errand in planned.errands {
        names(result.warnings, position, errand)
          == (office_day.today(zone, now) <= errand.date
            and planned.existing is some(existing)
            and not is_at_hand(db, user.id, existing.id, [errand]))
      }
    }
  }

  saved = access.own_order(db, user, id)
  if not saved.stands() { return Cautions {} }

  (theirs, said) = (own_orders.all(db, user), access.own_drawer(db, user))
  plan = Plan { order_id: id, copies: saved.contents.copies }
  Cautions {
    warnings: warnings(saved, theirs, said, office_day.today(zone, now)),
    do_last: do_last.for_other_orders(plan, other_standing_plans(id, theirs)),
  }
}

fn warnings(saved: Order, theirs: [OwnOrder], said: Drawer, today: Date) -> List<Warning> {
  claim are_warnings_of(result, saved.contents.copies, theirs, said, today)

  var found = List<Warning>()
  for position, planned in saved.contents.copies {
    invariant are_warnings_of(found, saved.contents.copies[..position], theirs, said, today)

    existing = planned.existing else continue
    to_come = planned.errands.filter(it => today <= it.date)
    found.append(warnings_from(causes_of(existing.id, theirs, said), position, to_come))
  }

  found
}

fn warnings_from(all_causes: [Cause], position: Int, to_come: [Errand]) -> List<Warning> {
  claim every at: Int {
    every errand: Errand {
      names(result, at, errand)
        == (at == position and to_come.has(errand) and all_causes.any(it => it.affects(errand)))
    }
  }

  all_causes
    .map(cause => Warning { position, cause, errands: to_come.filter(it => cause.affects(it)) })
    .filter(warning => not warning.errands.is_empty())
}

fn causes_of(id: CopyId, theirs: [OwnOrder], said: Drawer) -> List<Cause> {
  claim every errand: Errand {
    result.any(it => it.affects(errand)) == cannot_count_on(id, errand, theirs, said)
  }

  causes.for_copy(id, said, order_id => {
    theirs.first_where(it => it.id == order_id)?.saved.status else panic("their own order made it")
  })
}

fn other_standing_plans(id: Str, theirs: [OwnOrder]) -> List<Plan> {
  var plans = List<Plan>()
  for it in theirs {
    if it.id != id and it.saved.stands() {
      plans.push(Plan { order_id: it.id, copies: it.saved.contents.copies })
    }
  }

  plans
}

// ## Why those are the right warnings

spec fn names(found: [Warning], position: Int, errand: Errand) -> Bool {
  found.any(it => it.position == position and it.errands.has(errand))
}

spec fn cannot_count_on(id: CopyId, errand: Errand, theirs: [OwnOrder], said: Drawer) -> Bool {
  said.has_removed(id)
    or (said.late_until.get(id) is some(late) and errand.date < late)
    or (id is :made(order_id, _)
      and theirs.first_where(it => it.id == order_id)?.saved.stands() != true)
}

spec fn are_warnings_of(
  found: [Warning],
  plan: [PlannedCopy],
  theirs: [OwnOrder],
  said: Drawer,
  today: Date,
) -> Bool {
  every position: Int {
    every errand: Errand {
      names(found, position, errand)
        == (plan.get(position) is some(planned)
          and planned.errands.has(errand)
          and today <= errand.date
          and planned.existing is some(existing)
          and cannot_count_on(existing.id, errand, theirs, said))
    }
  }
}
