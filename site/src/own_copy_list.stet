// The copies that a couple already has, which they can add to, date and remove.
import editing { Draft }
import icons { Icon }
import time { Date }
import widgets/dialog
import ../../share/certificates { Kind }
import ../../share/copies { CopyId, OwnCopy, PlannedCopy }
import ../../src/errands { OrderForm }
import ../../src/own_copies { Lateness }
import ./layout { Field, KindTag, SaveOrCancel }
import ./wording

pub view OwnCopyList(sheet: OrderForm, offered: List<Kind>, is_clerk: Bool) {
  var is_adding = false

  <h2>"Copies you already have"</h2>
  if sheet.owned.is_empty() {
    <p class="muted">
      "An order's copies appear here once it's ready. If you have one from elsewhere, add it, and we'll plan with it."
    </p>
  } else if is_clerk {
    <p class="alert warning">
      "These belong to your account. If this order is for another couple, remove them first."
    </p>
  }
  <ul class="list own-copies">
    for i, own in sheet.owned key own.existing.id {
      <OwnCopyRow
        own={own}
        name="{own.kind.name} copy {i + 1}"
        late_until={sheet.late_until.get(own.existing.id)}
        today={sheet.today}
        last_allowed={sheet.last_allowed}
      />
    }
  </ul>
  if not offered.is_empty() {
    <button on.click={@is_adding = true}>
      <Icon name={icons.plus}/>"Add a copy from elsewhere"
    </button>
  }
  if @is_adding {
    <AddDialog sheet={sheet} offered={offered} on.close={@is_adding = false}/>
  }
}

// The app only knows where a copy goes from standing orders, so one on the list may have gone.
pub view CheckOwnCopies(planned: List<PlannedCopy>) {
  live used = planned.count(it => not it.is_new())

  if @used > 0 {
    <p class="alert">
      "This plan counts on {wording.copies(@used)} that you already have, so please check that you'll have "
      if @used == 1 { "it. " } else { "them. " }
      "On the form, remove any copy that's gone, or say that it's late."
    </p>
  }
}

// `name` tells this row's buttons from the others', for a screen reader.
view OwnCopyRow(own: OwnCopy, name: Str, late_until: Date?, today: Date, last_allowed: Date) {
  var is_dating = false
  live origin = wording.origin(own.existing.id)

  fn remove() {
    if await dialog.confirm(
      "Remove this {own.kind.name} copy for good?",
      detail: "{@origin}. It won't be planned with again. An order that already uses it doesn't change.",
      accept: "Remove",
      is_destructive: true,
    ) {
      await Server.own_copies.remove(own.existing.id)
    }
  }

  <li>
    <div class="titled">
      <KindTag kind={own.kind}/>
      <small>{@origin}</small>
      <small class="free">{wording.free(own.existing.free_from, late_until, today)}</small>
    </div>
    <div class="row end row-buttons">
      <button class="ghost small" aria-label="It's late: {name}" on.click={@is_dating = true}>
        "It's late"
      </button>
      <button class="ghost icon small" aria-label="Remove {name}" on.click={await remove()}>
        <Icon name={icons.trash_2}/>
      </button>
    </div>
    if @is_dating {
      <LateDialog
        id={own.existing.id}
        saved={Lateness { free_from: late_until }}
        last_allowed={last_allowed}
        on.close={@is_dating = false}
      />
    }
  </li>
}

view LateDialog(id: CopyId, saved: Lateness, last_allowed: Date, on.close) {
  var draft = Draft.of(saved)

  // Half a date would stay in its field and stop the form, so clearing it draws a new field.
  var times_cleared = 0

  <dialog.Dialog aria-label="A copy that's late" on.close={on.close()}>
    <form
      edits={edit @draft}
      key={id}
      on.submit={
        await Server.own_copies.set_late(id, form)
        await on.close()
      }
    >
      <h2>"When will it be free?"</h2>
      <p class="muted">"It's never free earlier than its errands allow."</p>
      <Field
        key={@times_cleared}
        label="Not free until"
        type="date"
        value={edit @draft.free_from}
        max="{last_allowed}"
        autofocus
      />
      <footer>
        <button class="primary">"Save"</button>
        if saved.free_from is not none {
          <button
            on.click={
              @draft.free_from.set(none)
              @times_cleared += 1
            }
          >
            "Clear the date"
          </button>
        }
        <button type="button" on.click={on.close()}>"Cancel"</button>
      </footer>
    </form>
  </dialog.Dialog>
}

view AddDialog(sheet: OrderForm, offered: List<Kind>, on.close) {
  <dialog.Dialog aria-label="A copy from elsewhere" on.close={on.close()}>
    // allow(unchecked-edit): This only adds a copy, and suggests today's date for it.
    <form
      on.submit={
        _ = await Server.own_copies.add(form)
        await on.close()
      }
    >
      <h2>"A copy from elsewhere"</h2>
      <div>
        <label>
          "Its kind"
          <select name="kind_id" required autofocus>
            <option value="">"Choose a kind"</option>
            for kind in offered { <option value={kind.id}>{kind.name}</option> }
          </select>
        </label>
      </div>
      <Field
        label="Free from"
        name="free_from"
        type="date"
        value={sheet.today}
        max="{sheet.last_allowed}"
        required
      />
      <SaveOrCancel on.cancel={on.close()}/>
    </form>
  </dialog.Dialog>
}
