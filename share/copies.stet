// Errands, and the copies that go on them.
import time { Date }
import ./certificates { Handling, Kind }

// A use for a certificate on a given date. It holds all that it took from the clerk's list.
pub data Errand { key id: Text, name: Text, kind: Kind, date: Date, handling: Handling }

pub fn Errand.is_straight_back(self) -> Bool { @handling is :returned(0) }

// Whether the copy is home again in time to go out on `date`. One that's handed straight back is
// free at once. For any other, the day that it comes back is too soon, since the mail may arrive
// after the counters have closed.
pub fn Errand.is_back_for(self, date: Date) -> Bool {
  match @handling {
    :kept => false
    :returned(0) => @date.day_number() <= date.day_number()
    :returned(days) => @date.day_number() + days < date.day_number()
  }
}

// The day that the copy comes back, or else the day that it's given up.
pub fn Errand.last_day(self) -> Date {
  match @handling {
    :kept => @date
    :returned(days) => @date.plus_days(days) else panic("no errand is planned for the year 9999")
  }
}

// One certificate, and its errands in the order that it goes on them. The `where` is tested
// wherever one is made, saved or read.
pub data PlannedCopy { kind: Kind, errands: List<Errand> }
  where not errands.is_empty()
    and errands.all(errand => errand.kind == kind)
    and are_in_turn(errands)

fn are_in_turn(errands: [Errand]) -> Bool {
  every later in 0..errands.size {
    every earlier in 0..later { errands[earlier].is_back_for(errands[later].date) }
  }
}

pub fn errands_of(copies: [PlannedCopy]) -> List<Errand> { copies.flat_map(it => it.errands) }
