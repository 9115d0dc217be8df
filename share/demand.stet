// What it means for a copy to be out, and why no plan can do with fewer copies than are needed at
// one time. Nothing here runs. It's only for the claims in planner.stet.
//
// A `time` counts half days. The errands that hand a copy straight back are done one after another
// in the first half of their day, and any other takes its copy in the second half.
import ./certificates { Kind }
import ./copies { CopyId, Errand, OwnCopy, PlannedCopy }

spec fn first_half(errand: Errand) -> Int { 2 * errand.date.day_number() }
spec fn second_half(errand: Errand) -> Int { first_half(errand) + 1 }

// Whether the errand has a copy to itself at this time.
pub spec fn holds(errand: Errand, time: Int) -> Bool {
  match errand.handling {
    :kept => second_half(errand) <= time
    :returned(0) => false
    :returned(days) => second_half(errand) <= time <= second_half(errand) + 2 * days
  }
}

// Whether the errand is shown a copy at this time, and hands it straight back.
pub spec fn glances(errand: Errand, time: Int) -> Bool {
  errand.handling is :returned(0) and time == first_half(errand)
}

spec fn holders(errands: [Errand], kind: Kind, time: Int) -> Int {
  errands.count(errand => errand.kind == kind and holds(errand, time))
}

spec fn glancers(errands: [Errand], kind: Kind, time: Int) -> Int {
  errands.count(errand => errand.kind == kind and glances(errand, time))
}

// How many copies of this kind the errands need at this time. All those that glance can share one.
pub spec fn demand(errands: [Errand], kind: Kind, time: Int) -> Int {
  holders(errands, kind, time) + min(1, glancers(errands, kind, time))
}

// How many new copies of this kind there are.
pub spec fn supply(planned: [PlannedCopy], kind: Kind) -> Int {
  planned.count(it => it.is_new() and it.kind == kind)
}

// How many of those have had their first errand's day by this time.
pub spec fn supply_by(planned: [PlannedCopy], kind: Kind, time: Int) -> Int {
  planned.count(it => it.is_new() and it.kind == kind and first_half(it.errands[0]) <= time)
}

// How many of the couple's own copies of this kind are free by this time.
pub spec fn at_hand(owned: [OwnCopy], kind: Kind, time: Int) -> Int {
  owned.count(it => it.kind == kind and 2 * it.existing.free_from.day_number() <= time)
}

// The couple's own copies that a plan uses.
pub spec fn reused(planned: [PlannedCopy]) -> [OwnCopy] {
  planned.filter_map(it => OwnCopy { kind: it.kind, existing: try it.existing })
}

pub spec fn served(planned: [PlannedCopy]) -> [Errand] { planned.flat_map(it => it.errands) }

// The brief's three rules are true of every PlannedCopy, whatever code made it.
pub proof fn keeps_the_rules(planned: PlannedCopy, time: Int) {
  claim every i, a in planned.errands {
    every j, b in planned.errands {
      i == j or not (holds(a, time) and (holds(b, time) or glances(b, time)))
    }
  }

  claim every i, errand in planned.errands {
    errand.handling != :kept or i == planned.errands.size - 1
  }

  claim every errand in planned.errands { errand.kind == planned.kind }
  claim if planned.existing is some(existing) {
    every errand in planned.errands { existing.free_from <= errand.date }
  }
}

// A copy's errands can be done in the order that they're listed. Two only share a day if the first
// hands it straight back, and none goes out on the day that it's back from any other.
pub proof fn can_be_done_in_turn(planned: PlannedCopy, i: Int, j: Int) {
  require 0 <= i < j < planned.errands.size

  spec earlier = planned.errands[i]
  spec gap = planned.errands[j].date.day_number() - earlier.date.day_number()
  claim earlier.handling is :returned(days) and (gap > days or gap == days == 0)
}

pub proof fn supply_meets_demand(planned: [PlannedCopy], kind: Kind, time: Int) {
  claim demand(served(planned), kind, time)
    <= supply_by(planned, kind, time) + at_hand(reused(planned), kind, time)

  if planned.size > 0 {
    supply_meets_demand(planned[..planned.size - 1], kind, time)
    last = planned[planned.size - 1]
    keeps_the_rules(last, time)

    // A copy meets a demand for at most one at any time, and for none before its first errand.
    prove demand(last.errands, kind, time) <= Int(last.kind == kind)
    prove if time < first_half(last.errands[0]) { demand(last.errands, kind, time) == 0 }
  }
}

// If every copy of a kind is held at some time, none of them is spare.
pub proof fn none_is_spare(planned: [PlannedCopy], kind: Kind, time: Int) {
  require every it in planned {
    it.kind != kind or it.errands.any(errand => holds(errand, time))
  }

  claim supply(planned, kind) + at_hand(reused(planned), kind, time)
    <= holders(served(planned), kind, time)
}

// Giving one copy another errand serves that errand too, and takes no more copies.
pub proof fn reusing(before: [PlannedCopy], after: [PlannedCopy], at: Int, errand: Errand) {
  require 0 <= at < before.size, identical(after, before.with_item_at(at, after[at]))
  require after[at].kind == before[at].kind, after[at].existing == before[at].existing
  require identical(after[at].errands, before[at].errands + [errand])
  claim is_permutation(served(after), served(before) + [errand])
  claim every kind: Kind { supply(after, kind) == supply(before, kind) }
  claim reused(after) == reused(before)

  last = before.size - 1
  if at < last { reusing(before[..last], after[..last], at, errand) }
  prove served(before) == served(before[..last]) + before[last].errands
}

pub proof fn at_hand_adds_up(
  used: [OwnCopy],
  unused: [OwnCopy],
  owned: [OwnCopy],
  kind: Kind,
  time: Int,
) {
  require is_permutation(used + unused, owned)
  claim at_hand(owned, kind, time) == at_hand(used, kind, time) + at_hand(unused, kind, time)
}

pub proof fn reused_counts(planned: [PlannedCopy], id: CopyId) {
  claim reused(planned).count(it => it.existing.id == id)
    == planned.count(it => it.existing?.id == id)

  if planned.size > 0 { reused_counts(planned[..planned.size - 1], id) }
}
