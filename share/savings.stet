// Finds errands that would save a new copy if they were put off until another copy is free.
import time { Date }
import ./copies { Errand, Existing, OwnCopy, PlannedCopy }
import ./planner

pub data Saving { errand: Errand, new_date: Date }

pub fn Saving.delay(self) -> Int { time.days_between(@errand.date, @new_date) }

// Gives the shortest such delay for each kind that has one. Kinds never share copies, so taking
// one of these doesn't spoil the others.
pub fn find(errands: [Errand], owned: [OwnCopy], last_allowed: Date) -> List<Saving> {
  by_kind(errands).filter_map(alike => shortest(alike, soonest_free(alike, owned), last_allowed))
}

// All that the tips depend on. That's more than the plan, which leaves out a copy that one of them
// may wait for.
pub data Basis { planned: List<PlannedCopy>, could_help: List<Existing> }

pub fn basis(planned: [PlannedCopy], owned: [OwnCopy]) -> Basis {
  could_help = by_kind(copies.errands_of(planned)).flat_map(alike => soonest_free(alike, owned))
  Basis { planned, could_help: could_help.map(own => own.existing) }
}

fn by_kind(errands: [Errand]) -> List<List<Errand>> {
  kind_ids = Set.of(errands.map(errand => errand.kind.id)).keys()
  kind_ids.map(kind_id => errands.filter(errand => errand.kind.id == kind_id))
}

// Errands of one kind can't use more than a copy each, and one that's free sooner is never worse.
// So however long a couple's list is, only these can matter.
fn soonest_free(alike: [Errand], owned: [OwnCopy]) -> List<OwnCopy> {
  var soonest = owned.filter(own => own.kind.id == alike[0].kind.id)
  soonest.sort_by(own => own.existing.free_from.day_number())
  soonest.truncate(alike.size)
  soonest
}

fn shortest(errands: [Errand], owned: [OwnCopy], last_allowed: Date) -> Saving? {
  needed = new_copies(errands, owned)
  if needed == 0 { return none }

  free_days = errands.filter_map(it => it.free_again()) + owned.map(it => it.existing.free_from)
  var candidates = List<Saving>()
  for new_date in Set.of(free_days) {
    for errand in errands {
      if errand.date < new_date <= last_allowed { candidates.push(Saving { errand, new_date }) }
    }
  }

  candidates.sort_by(saving => saving.delay())
  candidates.first_where(saving => new_copies(saving.applied_to(errands), owned) < needed)
}

fn new_copies(errands: [Errand], owned: [OwnCopy]) -> Int {
  planner.plan(errands, owned).count(it => it.is_new())
}

fn Saving.applied_to(self, errands: [Errand]) -> List<Errand> {
  errands.map(it => if it.id == @errand.id { Errand { ..it, date: @new_date } } else { it })
}
