// Works out the fewest copies that will do for some errands.
import ./certificates { Kind }
import ./copies { Errand, PlannedCopy }
import ./demand { demand, none_is_spare, reusing, served, supply, supply_meets_demand }

// Takes the errands by date, and gives each a copy of its kind that's home by then, or else a new
// one. So a copy is only added on a day when all the others of its kind are out.
pub fn plan(errands: [Errand]) -> List<PlannedCopy> {
  claim is_permutation(served(result), errands)
  claim has_none_spare(result)
  claim is_best_plan(result, errands) by { none_spare_is_best(result, errands) }
  claim never panics

  var planned = List<PlannedCopy>()
  by_date = errands.sorted_by(it => it.date.day_number())
  for done, errand in by_date {
    invariant is_permutation(served(planned), by_date[..done]) and has_none_spare(planned)

    assign(edit planned, errand)
  }

  planned
}

fn assign(edit planned: List<PlannedCopy>, errand: Errand) {
  proved require every it in served(planned) { it.date.day_number() <= errand.date.day_number() }
  proved require has_none_spare(planned)
  claim is_permutation(served(planned), served(old planned) + [errand])
  claim has_none_spare(planned)

  // allow(slow-guard): A copy has only a few errands.
  match planned.find_where(it => is_free_for(it, errand)) {
    some(at) => {
      planned[at].errands.push(errand)
      proof reusing(old planned, planned, at, errand)
    }
    none => {
      planned.push(PlannedCopy { kind: errand.kind, errands: [errand] })
      proof none_is_spare(planned, errand.kind, errand.date.day_number())
    }
  }
}

fn is_free_for(planned: PlannedCopy, errand: Errand) -> Bool {
  planned.kind == errand.kind and planned.errands.all(it => it.is_back_before(errand.date))
}

// For each kind, there's a day when all of its copies are needed.
spec fn has_none_spare(planned: [PlannedCopy]) -> Bool {
  every kind: Kind {
    any day: Int { supply(planned, kind) <= demand(served(planned), kind, day) }
  }
}

// The copies serve just these errands, each once, and no others that do have fewer of any kind.
pub spec fn is_best_plan(planned: [PlannedCopy], errands: [Errand]) -> Bool {
  is_permutation(served(planned), errands) and every other: List<PlannedCopy> {
    if is_permutation(served(other), errands) {
      every kind: Kind { supply(planned, kind) <= supply(other, kind) }
    }
  }
}

proof fn none_spare_is_best(planned: [PlannedCopy], errands: [Errand]) {
  require is_permutation(served(planned), errands), has_none_spare(planned)
  claim is_best_plan(planned, errands)

  prove every other: List<PlannedCopy> {
    if is_permutation(served(other), errands) {
      every kind: Kind { supply(planned, kind) <= supply(other, kind) }
    }
  } by {
    prove every kind: Kind { supply(planned, kind) <= supply(other, kind) } by {
      prove every day: Int { demand(served(planned), kind, day) <= supply(other, kind) } by {
        supply_meets_demand(other, kind, day)
      }
    }
  }
}
