// What it means for a copy to be out, and why no plan can do with fewer copies than there are
// errands out on one day. Nothing here runs. It's only for the claims in planner.stet.
import ./certificates { Kind }
import ./copies { Errand, PlannedCopy }

// Whether the errand has a copy on this day, which is a date's `day_number`.
pub spec fn is_out(errand: Errand, day: Int) -> Bool {
  match errand.handling {
    :kept => errand.date.day_number() <= day
    :returned(days) => errand.date.day_number() <= day <= errand.date.day_number() + days
  }
}

// How many of the errands have a copy of this kind on this day.
pub spec fn demand(errands: [Errand], kind: Kind, day: Int) -> Int {
  errands.count(errand => errand.kind == kind and is_out(errand, day))
}

pub spec fn supply(planned: [PlannedCopy], kind: Kind) -> Int {
  planned.count(it => it.kind == kind)
}

pub spec fn served(planned: [PlannedCopy]) -> [Errand] { planned.flat_map(it => it.errands) }

// The brief's three rules are true of every PlannedCopy, whatever code made it.
pub proof fn keeps_the_rules(planned: PlannedCopy, day: Int) {
  claim every i, a in planned.errands {
    every j, b in planned.errands { i == j or not (is_out(a, day) and is_out(b, day)) }
  }

  claim every i, errand in planned.errands {
    errand.handling != :kept or i == planned.errands.size - 1
  }

  claim every errand in planned.errands { errand.kind == planned.kind }
}

pub proof fn supply_meets_demand(planned: [PlannedCopy], kind: Kind, day: Int) {
  claim demand(served(planned), kind, day) <= supply(planned, kind)

  if planned.size > 0 {
    supply_meets_demand(planned[..planned.size - 1], kind, day)
    last = planned[planned.size - 1]
    keeps_the_rules(last, day)

    // A copy meets at most one errand's demand on any day.
    prove demand(last.errands, kind, day) <= Int(last.kind == kind)
  }
}

// If every copy of a kind is out on some day, none of them is spare.
pub proof fn none_is_spare(planned: [PlannedCopy], kind: Kind, day: Int) {
  require every it in planned {
    it.kind != kind or it.errands.any(errand => is_out(errand, day))
  }

  claim supply(planned, kind) <= demand(served(planned), kind, day)
}

// Giving one copy another errand serves that errand too, and takes no more copies.
pub proof fn reusing(before: [PlannedCopy], after: [PlannedCopy], at: Int, errand: Errand) {
  require 0 <= at < before.size, identical(after, before.with_item_at(at, after[at]))
  require after[at].kind == before[at].kind,
    identical(after[at].errands, before[at].errands + [errand])
  claim is_permutation(served(after), served(before) + [errand])
  claim every kind: Kind { supply(after, kind) == supply(before, kind) }

  last = before.size - 1
  if at < last { reusing(before[..last], after[..last], at, errand) }
  prove served(before) == served(before[..last]) + before[last].errands
}
