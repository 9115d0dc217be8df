// The controls for one errand on the order form.
import icons { Icon }
import ../../src/errands { ErrandRow, OrderForm }
import ./wording

const digits_in_a_date = 8
const typing_pause = 1s

// The errand has the date that the field reads, or none while that's impossible or unfinished.
pub view DateField(row: ErrandRow, name: Str, sheet: OrderForm) {
  live sending = Server.errands.set_date.pending_for(row.id)
  live saved = if @sending is some(sent) { sent.date } else { row.date }
  var entered = row.date
  var digits_typed = 0  // since any other key or press
  var has_lone_zero = false

  task follow_saved {
    restart on @saved

    @entered = @saved
  }

  action save() {
    restart if running

    // Chromium turns a day or a month of 0 into 1 as it's left.
    if @has_lone_zero { @entered = none }

    // A date that's being typed passes through others, as April 31 does through April 3.
    if @entered is not none and @digits_typed % digits_in_a_date != 0 { await sleep(typing_pause) }
    if @entered != @saved { Server.errands.set_date(row.id, @entered) }
  }

  fn stop_typing() {
    @digits_typed = 0
    @has_lone_zero = false
  }

  <input
    type="date"
    aria-label="Date for {name}"
    min="{sheet.today}"
    max="{sheet.last_allowed}"
    value={edit @entered}
    on.keydown={
      @digits_typed = if event.key.to_int() is none { 0 } else { @digits_typed + 1 }
      if event.key != "Tab" { @has_lone_zero = false }
    }
    on.keyup={@has_lone_zero = event.key == "0" and @entered is none}
    on.pointerdown={stop_typing()}
    on.input={save()}
    on.blur={
      stop_typing()
      save()
    }
  />
}

pub view WhoseField(row: ErrandRow, name: Str) {
  <input
    aria-label="Whose {name}"
    placeholder="Whose?"
    maxlength="30"
    value={Server.errands.set_whose.pending_for(row.id)?.whose else row.whose}
    on.change={Server.errands.set_whose(row.id, value)}
  />
}

pub view RemoveButton(row: ErrandRow, name: Str) {
  <button
    class="ghost icon small"
    aria-label="Remove {name}"
    on.click={await Server.errands.remove(row.id)}
  >
    <Icon name={icons.x}/>
  </button>
}

pub view ProblemNote(row: ErrandRow) {
  if row.problem is some(problem) {
    <small class={if problem == :no_date { "primary" } else { "danger" }} role="status">
      {wording.problem(problem)}
    </small>
  }
}
