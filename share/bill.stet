// The order that a plan comes to. Copies that the couple already has aren't on it.
import ./certificates { Dollars, Kind }
import ./copies { PlannedCopy }
import ./demand { supply }

pub data Line { kind: Kind, count: Int }

pub fn Line.amount(self) -> Dollars {
  claim result.units == @cents()

  Dollars(@kind.fee) * @count
}

spec fn Line.cents(self) -> Int { @kind.fee.units * @count }

// Gives a line for each kind. Going by their ids puts them in the order of the clerk's list.
pub fn lines(planned: [PlannedCopy]) -> List<Line> {
  claim are_lines_for(result, planned)
  claim every i in 1..result.size { result[i - 1].kind.id <= result[i].kind.id }

  var kinds = List<Kind>()
  for done, it in planned {
    invariant every kind: Kind {
      kinds.count_of(kind) == Int(supply(planned[..done], kind) > 0)
    }

    if it.is_new() and not kinds.has(it.kind) { kinds.push(it.kind) }
  }

  kinds.sort_by(kind => kind.id[..])
  kinds.map(kind => Line { kind, count: planned.count(it => it.is_new() and it.kind == kind) })
}

pub fn total(planned: [PlannedCopy]) -> Dollars {
  claim result.units == cents_for(planned)

  copies.new_only(planned).sum(it => Dollars(it.kind.fee))
}

// Each kind that has new copies has one line, which counts them, and there are no other lines.
pub spec fn are_lines_for(listed: [Line], planned: [PlannedCopy]) -> Bool {
  every line in listed { line.count == supply(planned, line.kind) > 0 } and every it in planned {
    not it.is_new() or listed.count(line => line.kind == it.kind) == 1
  }
}

// Each new copy is paid for once, however many errands it goes on.
pub spec fn cents_for(planned: [PlannedCopy]) -> Int {
  planned.sum(it => if it.is_new() { it.kind.fee.units } else { 0 })
}

// The clerk makes just the new copies, and the couple pays for just what's on the lines.
pub proof fn adds_up(listed: [Line], planned: [PlannedCopy]) {
  require are_lines_for(listed, planned)
  claim listed.sum(line => line.count) == planned.count(it => it.is_new())
  claim listed.sum(line => line.cents()) == cents_for(planned)

  by_kind(listed, planned, _ => 1)
  by_kind(listed, planned, kind => kind.fee.units)
}

// A sum over the copies can be taken a kind at a time.
proof fn by_kind(listed: [Line], planned: [PlannedCopy], worth: fn(Kind) -> Int) {
  require every it in planned {
    not it.is_new() or listed.count(line => line.kind == it.kind) == 1
  }

  claim listed.sum(line => worth(line.kind) * supply(planned, line.kind))
    == planned.sum(it => if it.is_new() { worth(it.kind) } else { 0 })

  if planned.size > 0 {
    by_kind(listed, planned[..planned.size - 1], worth)
    with_last_copy(listed, planned, worth)
  }
}

proof fn with_last_copy(listed: [Line], planned: [PlannedCopy], worth: fn(Kind) -> Int) {
  require planned.size > 0

  spec earlier = planned[..planned.size - 1]
  spec last = planned[planned.size - 1]
  claim listed.sum(line => worth(line.kind) * supply(planned, line.kind))
    == listed.sum(line => worth(line.kind) * supply(earlier, line.kind))
      + if last.is_new() {
        worth(last.kind) * listed.count(line => line.kind == last.kind)
      } else {
        0
      }

  if listed.size > 0 { with_last_copy(listed[..listed.size - 1], planned, worth) }
}
