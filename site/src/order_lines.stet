// How many copies of each kind there are, and what they cost.
import ../../share/bill
import ../../share/copies { PlannedCopy }
import ./layout { KindTag }
import ./wording

pub view OrderLines(planned: List<PlannedCopy>) {
  <ul class="order-lines">
    for line in bill.lines(planned) key line.kind.id {
      <li>
        <span class="count">"{line.count} × "</span>
        <KindTag kind={line.kind}/>
        <span class="muted">" at {wording.money(line.kind.fee)} "</span>
        <span class="amount">{wording.money(line.amount())}</span>
      </li>
    }
    <li class="total">
      "{wording.copies(planned.size)} for {wording.errands(copies.errands_of(planned).size)} "
      <span class="amount">{wording.money(bill.total(planned))}</span>
    </li>
  </ul>
}
