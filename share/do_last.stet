// Which errands are marked "Do this last that day". One is if it keeps or holds its copy on a day
// when another errand has that copy, since doing it first would leave the other with none.
//
// The other errand may be in the same plan, or in an order that stood when the plan was made. A
// plan records both, so whoever sees it gets those marks. It may also be in another of the couple's
// orders as they stand now, which a restore can add to. Only the couple's own page is sent those.
import time { Date }
import ./copies { CopyId, Errand, PlannedCopy }

// Whether the copy's errand at this index is marked. `sent` is the server's `for_other_orders`.
pub fn is_marked(planned: PlannedCopy, at: Int, sent: [Text]) -> Bool {
  (errand, before) = (planned.errands[at], planned.errands[..at].last())
  back_on = if before is some(it) { some(it.last_day()) } else { planned.existing?.back_on }
  keeps_or_holds(errand) and (back_on == errand.date or sent.has(errand.id))
}

pub data Plan { order_id: Str, copies: [PlannedCopy] }

// Gives the ids of the errands that are marked because of the couple's other standing orders.
pub fn for_other_orders(plan: Plan, others: [Plan]) -> List<Text> {
  var found = List<Text>()
  for position, planned in plan.copies {
    copy_id = planned.id_in(plan.order_id, position)
    for errand in planned.errands {
      if keeps_or_holds(errand) and others.any(it => it.books(copy_id, errand.date)) {
        found.push(errand.id)
      }
    }
  }

  found
}

fn keeps_or_holds(errand: Errand) -> Bool { not errand.is_straight_back() }

fn Plan.books(self, copy_id: CopyId, date: Date) -> Bool {
  any position, planned in @copies {
    planned.id_in(@order_id, position) == copy_id and planned.errands.any(it => it.date == date)
  }
}
