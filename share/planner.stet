// Works out the fewest copies that will do for some errands.
import ./certificates { Kind }
import ./copies { Errand, PlannedCopy }

// Takes the errands by date, and gives each a copy of its kind that's home by then, or else a new
// one. So a copy is only added on a day when all the others of its kind are out.
pub fn plan(errands: [Errand]) -> List<PlannedCopy> {
  var planned = List<PlannedCopy>()
  for errand in errands.sorted_by(it => it.date.day_number()) { assign(edit planned, errand) }
  planned
}

fn assign(edit planned: List<PlannedCopy>, errand: Errand) {
  match planned.find_where(it => is_free_for(it, errand)) {
    some(at) => planned[at].errands.push(errand)
    none => planned.push(PlannedCopy { kind: errand.kind, errands: [errand] })
  }
}

fn is_free_for(planned: PlannedCopy, errand: Errand) -> Bool {
  planned.kind == errand.kind and planned.errands.all(it => it.is_back_before(errand.date))
}
