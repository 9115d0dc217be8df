// Works out the fewest copies that will do for some errands.
import ./certificates { Kind }
import ./copies { Errand, PlannedCopy }
import ./demand { demand, none_is_spare, reusing, served, supply, supply_meets_demand }

// Takes the errands as they start, and gives each a copy of its kind that's home by then, or else a
// new one. So a copy is only added at a time when all the others of its kind are out.
pub fn plan(errands: [Errand]) -> List<PlannedCopy> {
  claim is_permutation(served(result), errands)
  claim has_none_spare(result)
  claim is_best_plan(result, errands) by { none_spare_is_best(result, errands) }
  claim never panics

  var planned = List<PlannedCopy>()
  in_turn = errands.sorted_by(it => start(it))
  for done, errand in in_turn {
    invariant is_permutation(served(planned), in_turn[..done]) and has_none_spare(planned)

    assign(edit planned, errand)
  }

  planned
}

// The half day in which an errand takes its copy. Those that hand it straight back go first, so
// that it can still go on to one that doesn't.
fn start(errand: Errand) -> Int {
  2 * errand.date.day_number() + if errand.is_straight_back() { 0 } else { 1 }
}

fn assign(edit planned: List<PlannedCopy>, errand: Errand) {
  proved require every it in served(planned) { start(it) <= start(errand) }
  proved require has_none_spare(planned)
  claim is_permutation(served(planned), served(old planned) + [errand])
  claim has_none_spare(planned)

  // allow(slow-guard): A copy has only a few errands.
  match planned.find_where(it => is_free_for(it, errand)) {
    some(at) => {
      planned[at].errands.push(errand)
      proof reusing(old planned, planned, at, errand)
    }
    none => {
      planned.push(PlannedCopy { kind: errand.kind, errands: [errand] })
      proof none_is_spare(old planned, errand.kind, start(errand))
    }
  }
}

fn is_free_for(planned: PlannedCopy, errand: Errand) -> Bool {
  planned.kind == errand.kind and planned.errands.all(it => it.is_back_for(errand.date))
}

// For each kind, there's a time when all of its copies are needed.
spec fn has_none_spare(planned: [PlannedCopy]) -> Bool {
  every kind: Kind {
    any time: Int { supply(planned, kind) <= demand(served(planned), kind, time) }
  }
}

// The copies serve just these errands, each once, and no others that do have fewer of any kind.
pub spec fn is_best_plan(planned: [PlannedCopy], errands: [Errand]) -> Bool {
  is_permutation(served(planned), errands) and every other: List<PlannedCopy> {
    if is_permutation(served(other), errands) {
      every kind: Kind { supply(planned, kind) <= supply(other, kind) }
    }
  }
}

proof fn none_spare_is_best(planned: [PlannedCopy], errands: [Errand]) {
  require is_permutation(served(planned), errands), has_none_spare(planned)
  claim is_best_plan(planned, errands)

  prove every other: List<PlannedCopy> {
    if is_permutation(served(other), errands) {
      every kind: Kind { supply(planned, kind) <= supply(other, kind) }
    }
  } by {
    prove every kind: Kind { supply(planned, kind) <= supply(other, kind) } by {
      prove every time: Int { demand(served(planned), kind, time) <= supply(other, kind) } by {
        supply_meets_demand(other, kind, time)
      }
    }
  }
}
