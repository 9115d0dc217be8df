// How many new copies of each kind there are, and what they cost.
import ../../share/bill
import ../../share/copies { PlannedCopy }
import ./layout { KindTag }
import ./wording

pub view OrderLines(planned: List<PlannedCopy>, is_for_clerk: Bool = false) {
  live new = planned.count(it => it.is_new())
  live reused = planned.size - @new
  live ordered = if @reused == 0 { wording.copies(@new) } else { wording.new_copies(@new) }

  <ul class="order-lines">
    for line in bill.lines(planned) key line.kind.id {
      <li>
        <span class="count">"{line.count} × "</span>
        <KindTag kind={line.kind}/>
        <span class="muted">" at {wording.money(line.kind.fee)} "</span>
        <span class="amount">{wording.money(line.amount())}</span>
      </li>
    }
    if @reused > 0 {
      <li class="muted">
        "Uses {wording.copies(@reused)} that "
        if is_for_clerk { "the couple already has " } else { "you already have " }
        <span class="amount">"No charge"</span>
      </li>
    }
    <li class="total">
      "{@ordered} for {wording.errands(copies.errands_of(planned).size)} "
      <span class="amount">{wording.money(bill.total(planned))}</span>
    </li>
  </ul>
}
