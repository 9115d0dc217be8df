// The controls for one errand on the order form.
import icons { Icon }
import ../../src/errands { ErrandRow, OrderForm }
import ./wording

pub view DateField(row: ErrandRow, name: Str, sheet: OrderForm) {
  live sending = Server.errands.set_date.pending_for(row.id)

  <input
    type="date"
    aria-label="Date for {name}"
    min="{sheet.today}"
    max="{sheet.last_allowed}"
    value={if @sending is some(sent) { sent.date } else { row.date }}
    on.change={Server.errands.set_date(row.id, value)}
  />
}

pub view WhoseField(row: ErrandRow, name: Str) {
  <input
    aria-label="Whose {name}"
    placeholder="Whose?"
    maxlength="30"
    value={Server.errands.set_whose.pending_for(row.id)?.whose else row.whose}
    on.change={Server.errands.set_whose(row.id, value)}
  />
}

pub view RemoveButton(row: ErrandRow, name: Str) {
  <button
    class="ghost icon small"
    aria-label="Remove {name}"
    on.click={await Server.errands.remove(row.id)}
  >
    <Icon name={icons.x}/>
  </button>
}

pub view ProblemNote(row: ErrandRow) {
  if row.problem is some(problem) {
    <small class={if problem == :no_date { "primary" } else { "danger" }} role="status">
      {wording.problem(problem)}
    </small>
  }
}
