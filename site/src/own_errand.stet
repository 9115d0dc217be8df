// Adding an errand that isn't on the clerk's list.
import editing { Draft }
import icons { Icon }
import widgets/dialog
import ../../share/certificates { Kind, Use }
import ../../src/errands
import ./layout { SaveOrCancel }
import ./use_fields { UseFields }

pub view OwnErrandButton(offered: List<Kind>) {
  var is_adding = false

  <button on.click={@is_adding = true}><Icon name={icons.plus}/>"Add an errand of your own"</button>
  if @is_adding {
    <OwnErrandDialog offered={offered} on.close={@is_adding = false}/>
  }
}

view OwnErrandDialog(offered: List<Kind>, on.close) {
  var draft = Draft<Use>.blank()

  <dialog.Dialog aria-label="An errand of your own" on.close={on.close()}>
    <form
      edits={edit @draft}
      key="new"
      on.submit={
        await Server.errands.add_own(form)
        await on.close()
      }
    >
      <h2>"An errand of your own"</h2>
      <p class="muted">
        "If you aren't sure that the copy comes back, it's safer to say that it's kept."
      </p>
      <UseFields draft={edit @draft} offered={offered}/>
      <SaveOrCancel on.cancel={on.close()}/>
    </form>
  </dialog.Dialog>
}
