// The controls for one errand on the order form.
import icons { Icon }
import ../../src/errands { ErrandRow, OrderForm }
import ./date_typing { Typing }
import ./wording

const typing_pause = 1s

// The errand has the date that the field reads, or none while that's impossible or unfinished.
// It's saved when the field changes and when it's left, and `Typing.saving` says how.
pub view DateField(row: ErrandRow, name: Str, sheet: OrderForm) {
  live sending = Server.errands.set_date.pending_for(row.id)
  live saved = if @sending is some(sent) { sent.date } else { row.date }
  var entered = row.date
  var typing = Typing {}

  task follow_saved {
    restart on @saved

    @entered = @saved
  }

  action save() {
    restart if running

    match @typing.saving(@entered) {
      :at_once => {}
      :after_a_pause => await sleep(typing_pause)
      :as_no_date => @entered = none
    }

    if @entered != @saved { Server.errands.set_date(row.id, @entered) }
  }

  fn stop_typing() { @typing = Typing {} }

  <input
    type="date"
    aria-label="Date for {name}"
    min="{sheet.today}"
    max="{sheet.last_allowed}"
    value={edit @entered}
    on.keydown={@typing.key_down(event.key)}
    on.keyup={@typing.key_up(event.key, @entered)}
    on.pointerdown={stop_typing()}
    on.input={save()}
    on.blur={
      stop_typing()
      save()
    }
  />
}

pub view WhoseField(row: ErrandRow, name: Str) {
  <input
    aria-label="Whose {name}"
    placeholder="Whose?"
    maxlength="30"
    value={Server.errands.set_whose.pending_for(row.id)?.whose else row.whose}
    on.change={Server.errands.set_whose(row.id, value)}
  />
}

pub view RemoveButton(row: ErrandRow, name: Str) {
  <button
    class="ghost icon small"
    aria-label="Remove {name}"
    on.click={await Server.errands.remove(row.id)}
  >
    <Icon name={icons.x}/>
  </button>
}

pub view ProblemNote(row: ErrandRow) {
  if row.problem is some(problem) {
    <small class={if problem == :no_date { "primary" } else { "danger" }} role="status">
      {wording.problem(problem)}
    </small>
  }
}
