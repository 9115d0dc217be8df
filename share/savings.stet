// Finds errands that would save a copy if they were put off until another's copy is back.
import time { Date }
import ./copies { Errand }
import ./planner

pub data Saving { errand: Errand, new_date: Date }

pub fn Saving.delay(self) -> Int { time.days_between(@errand.date, @new_date) }

// Gives the shortest such delay for each kind that has one. Kinds never share copies, so taking
// one of these doesn't spoil the others.
pub fn find(errands: [Errand], last_allowed: Date) -> List<Saving> {
  Set.of(errands.map(errand => errand.kind.id)).keys().filter_map(kind_id => {
    shortest(errands.filter(errand => errand.kind.id == kind_id), last_allowed)
  })
}

fn shortest(errands: [Errand], last_allowed: Date) -> Saving? {
  needed = planner.plan(errands, []).size
  var candidates = List<Saving>()
  for new_date in Set.of(errands.filter_map(it => it.free_again())) {
    for errand in errands {
      if errand.date < new_date <= last_allowed { candidates.push(Saving { errand, new_date }) }
    }
  }

  candidates.sort_by(saving => saving.delay())
  candidates.first_where(saving => planner.plan(saving.applied_to(errands), []).size < needed)
}

fn Saving.applied_to(self, errands: [Errand]) -> List<Errand> {
  errands.map(it => if it.id == @errand.id { Errand { ..it, date: @new_date } } else { it })
}
