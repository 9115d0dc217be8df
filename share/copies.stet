// Errands, and the copies that go on them.
import time { Date }
import ./certificates { Handling, Kind }

// A use for a certificate on a given date. It holds all that it took from the clerk's list.
pub data Errand { key id: Text, name: Text, kind: Kind, date: Date, handling: Handling }

pub fn Errand.is_straight_back(self) -> Bool { @handling is :returned(0) }

// Whether the copy is home again in time to go out on `date`. One that's handed straight back is
// free at once. For any other, the day that it comes back is too soon, since the mail may arrive
// after the counters have closed.
pub fn Errand.is_back_for(self, date: Date) -> Bool {
  match @handling {
    :kept => false
    :returned(0) => @date.day_number() <= date.day_number()
    :returned(days) => @date.day_number() + days < date.day_number()
  }
}

// The day that the copy comes back, or else the day that it's given up.
pub fn Errand.last_day(self) -> Date {
  match @handling {
    :kept => @date
    :returned(days) => @date.plus_days(days) else panic("no errand is planned for the year 9999")
  }
}

// The first day that the errand's copy can go out again, or none if it's kept.
pub fn Errand.free_again(self) -> Date? {
  claim every date: Date {
    @is_back_for(date) == (result is some(free) and free <= date)
  }

  match @handling {
    :kept => none
    :returned(0) => @date
    :returned(_) => @last_day().plus_days(1) else panic("no errand is planned for the year 9999")
  }
}

// A copy that the office made is known by its place in that order's plan, which never changes.
pub type CopyId = made(order_id: Text, position: Int) | added(Text)

// What a plan records of a copy that the couple already has. `back_on` is the last day of the
// errands that earlier orders have for it.
pub data Existing { id: CopyId, free_from: Date, back_on: Date? = none }

// A copy on a couple's list.
pub data OwnCopy { kind: Kind, existing: Existing }

// One certificate, and its errands in the order that it goes on them. The `where` is tested
// wherever one is made, saved or read.
pub data PlannedCopy { kind: Kind, errands: List<Errand>, existing: Existing? = none }
  where not errands.is_empty()
    and errands.all(errand => errand.kind == kind)
    and are_in_turn(errands)
    and are_once_free(errands, existing)

// Whether the office has to make it.
pub fn PlannedCopy.is_new(self) -> Bool { @existing is none }

// Which copy this is, given where it stands in an order's plan.
pub fn PlannedCopy.id_in(self, order_id: Str, position: Int) -> CopyId {
  @existing?.id else :made(order_id, position)
}

fn are_in_turn(errands: [Errand]) -> Bool {
  every later in 0..errands.size {
    every earlier in 0..later { errands[earlier].is_back_for(errands[later].date) }
  }
}

fn are_once_free(errands: [Errand], existing: Existing?) -> Bool {
  free_from = existing?.free_from else return true
  errands.all(errand => free_from.day_number() <= errand.date.day_number())
}

pub fn new_only(copies: [PlannedCopy]) -> List<PlannedCopy> { copies.filter(it => it.is_new()) }

pub fn errands_of(copies: [PlannedCopy]) -> List<Errand> { copies.flat_map(it => it.errands) }
