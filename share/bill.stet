// The order that a plan comes to.
import ./certificates { Dollars, Kind }
import ./copies { PlannedCopy }

pub data Line { kind: Kind, count: Int }

pub fn Line.amount(self) -> Dollars { Dollars(@kind.fee) * @count }

// Gives a line for each kind. Going by their ids puts them in the order of the clerk's list.
pub fn lines(planned: [PlannedCopy]) -> List<Line> {
  var kinds = List<Kind>()
  for it in planned {
    if not kinds.has(it.kind) { kinds.push(it.kind) }
  }

  kinds.sort_by(kind => kind.id[..])
  kinds.map(kind => Line { kind, count: planned.count(it => it.kind == kind) })
}

pub fn total(planned: [PlannedCopy]) -> Dollars { planned.sum(it => Dollars(it.kind.fee)) }
