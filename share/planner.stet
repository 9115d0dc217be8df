// Works out the fewest new copies that will do for some errands, given those that a couple has.
import ./certificates { Kind }
import ./copies { CopyId, Errand, OwnCopy, PlannedCopy }
import ./demand {
  at_hand, at_hand_adds_up, demand, none_is_spare, reused, reused_counts, reusing, served, supply,
  supply_by, supply_meets_demand,
}

// Takes the errands as they start, and gives each a copy of its kind that's home by then, or else a
// new one. So a copy is only added at a time when all the others of its kind are out.
pub fn plan(errands: [Errand], owned: [OwnCopy]) -> List<PlannedCopy> {
  claim is_plan_for(result, errands, owned)
  claim has_none_spare(result, owned) and has_none_early(result, owned)
  claim is_best_plan(result, errands, owned) by { none_spare_is_best(result, errands, owned) }
  claim never panics

  var planned = List<PlannedCopy>(), unused: List<OwnCopy> = owned
  in_turn = errands.sorted_by(it => start(it))
  for done, errand in in_turn {
    invariant is_permutation(served(planned), in_turn[..done])

    // Each of the couple's copies is in the plan or unused, and every new one has been needed.
    invariant is_permutation(reused(planned) + unused, owned)
      and has_none_spare(planned, owned)
      and has_none_early(planned, owned)

    assign(edit planned, edit unused, errand, owned)
  }

  planned
}

// The half day in which an errand takes its copy. Those that hand it straight back go first, so
// that it can still go on to one that doesn't.
fn start(errand: Errand) -> Int {
  2 * errand.date.day_number() + if errand.is_straight_back() { 0 } else { 1 }
}

// A copy that's in the plan already comes first, which leaves more of the couple's own unbooked.
fn assign(
  edit planned: List<PlannedCopy>,
  edit unused: List<OwnCopy>,
  errand: Errand,
  owned: [OwnCopy],
) {
  proved require every it in served(planned) { start(it) <= start(errand) }
  proved require is_permutation(reused(planned) + unused, owned)
  proved require has_none_spare(planned, owned) and has_none_early(planned, owned)
  claim is_permutation(served(planned), served(old planned) + [errand])
  claim is_permutation(reused(planned) + unused, owned)
  claim has_none_spare(planned, owned) and has_none_early(planned, owned)

  // allow(slow-guard): A copy has only a few errands.
  if planned.find_where(it => is_free_for(it, errand)) is some(at) {
    prove planned[at].errands[0].is_back_for(errand.date)
    planned[at].errands.push(errand)
    proof reusing(old planned, planned, at, errand)
  } else if unused.find_where(it => is_at_hand_for(it, errand)) is some(at) {
    existing = unused.remove(at).existing
    planned.push(PlannedCopy { kind: errand.kind, errands: [errand], existing })
  } else {
    planned.push(PlannedCopy { kind: errand.kind, errands: [errand] })
    proof adding(old planned, planned, unused, owned, errand)
  }
}

fn is_free_for(planned: PlannedCopy, errand: Errand) -> Bool {
  planned.kind == errand.kind and planned.errands.all(it => it.is_back_for(errand.date))
}

fn is_at_hand_for(own: OwnCopy, errand: Errand) -> Bool {
  own.existing.free_from.day_number() <= errand.date.day_number() and own.kind == errand.kind
}

// For each kind that has new copies, there's a time when they're all needed, besides the couple's.
spec fn has_none_spare(planned: [PlannedCopy], owned: [OwnCopy]) -> Bool {
  every kind: Kind {
    supply(planned, kind) == 0 or any time: Int {
      supply(planned, kind) + at_hand(owned, kind, time) <= demand(served(planned), kind, time)
    }
  }
}

// A new copy only goes out when the couple's own aren't enough.
spec fn has_none_early(planned: [PlannedCopy], owned: [OwnCopy]) -> Bool {
  every it in planned {
    time = start(it.errands[0])
    not it.is_new() or at_hand(owned, it.kind, time) < demand(served(planned), it.kind, time)
  }
}

// The copies serve just these errands, each once. Any that isn't new is one of `owned`, and none of
// those is in the plan twice.
pub spec fn is_plan_for(planned: [PlannedCopy], errands: [Errand], owned: [OwnCopy]) -> Bool {
  is_permutation(served(planned), errands)
    and any unused: List<OwnCopy> { is_permutation(reused(planned) + unused, owned) }
}

// A copy is in a plan no more often than it's in the couple's list.
pub proof fn uses_no_more(planned: [PlannedCopy], errands: [Errand], owned: [OwnCopy], id: CopyId) {
  require is_plan_for(planned, errands, owned)
  claim planned.count(it => it.existing?.id == id) <= owned.count(it => it.existing.id == id)

  reused_counts(planned, id)
  prove every unused: List<OwnCopy> {
    if is_permutation(reused(planned) + unused, owned) {
      (reused(planned) + unused).count(it => it.existing.id == id)
        == owned.count(it => it.existing.id == id)
    }
  }
}

// No other plan has fewer new copies of any kind, or needs the first of them later.
pub spec fn is_best_plan(planned: [PlannedCopy], errands: [Errand], owned: [OwnCopy]) -> Bool {
  is_plan_for(planned, errands, owned) and every other: List<PlannedCopy> {
    if is_plan_for(other, errands, owned) { is_as_good(planned, other) }
  }
}

spec fn is_as_good(planned: [PlannedCopy], other: [PlannedCopy]) -> Bool {
  every kind: Kind { supply(planned, kind) <= supply(other, kind) }
    and every it in planned { not it.is_new() or other.any(rival => is_new_by(rival, it)) }
}

// `rival` is a new copy of the same kind, and is first needed no later.
spec fn is_new_by(rival: PlannedCopy, planned: PlannedCopy) -> Bool {
  rival.is_new() and rival.kind == planned.kind and rival.errands[0].date <= planned.errands[0].date
}

// If no copy is free for an errand, the new one that it gets is needed just then.
proof fn adding(
  before: [PlannedCopy],
  after: [PlannedCopy],
  unused: [OwnCopy],
  owned: [OwnCopy],
  errand: Errand,
) {
  require identical(after, before + [PlannedCopy { kind: errand.kind, errands: [errand] }])
  require every it in served(before) { start(it) <= start(errand) }
  require not before.any(it => is_free_for(it, errand))
  require not unused.any(it => is_at_hand_for(it, errand))
  require is_permutation(reused(before) + unused, owned)
  require has_none_spare(before, owned), has_none_early(before, owned)
  claim has_none_spare(after, owned) and has_none_early(after, owned)

  (kind, time) = (errand.kind, start(errand))
  none_is_spare(before, kind, time)
  at_hand_adds_up(reused(before), unused, owned, kind, time)
  prove at_hand(unused, kind, time) == 0
  prove supply(after, kind) + at_hand(owned, kind, time) <= demand(served(after), kind, time)
}

// At any time, a plan needs new copies for all of the demand that the couple's own can't meet.
proof fn needs_the_rest(
  planned: [PlannedCopy],
  errands: [Errand],
  owned: [OwnCopy],
  kind: Kind,
  time: Int,
) {
  require is_plan_for(planned, errands, owned)
  claim demand(errands, kind, time) <= supply_by(planned, kind, time) + at_hand(owned, kind, time)

  supply_meets_demand(planned, kind, time)
  prove every unused: List<OwnCopy> {
    if is_permutation(reused(planned) + unused, owned) {
      at_hand(reused(planned), kind, time) <= at_hand(owned, kind, time)
    }
  }
}

proof fn none_spare_is_best(planned: [PlannedCopy], errands: [Errand], owned: [OwnCopy]) {
  require is_plan_for(planned, errands, owned)
  require has_none_spare(planned, owned), has_none_early(planned, owned)
  claim is_best_plan(planned, errands, owned)

  prove every other: List<PlannedCopy> {
    if is_plan_for(other, errands, owned) { is_as_good(planned, other) }
  } by {
    prove every kind: Kind { supply(planned, kind) <= supply(other, kind) } by {
      prove every time: Int {
        demand(served(planned), kind, time) <= supply(other, kind) + at_hand(owned, kind, time)
      } by {
        needs_the_rest(other, errands, owned, kind, time)
      }
    }

    prove every it in planned { not it.is_new() or other.any(rival => is_new_by(rival, it)) } by {
      needs_the_rest(other, errands, owned, it.kind, start(it.errands[0]))
    }
  }
}
