// A clerk's button for turning an order down, and the dialog that asks why.
import calls
import widgets/dialog
import ../../src/desk
import ../../src/orders { Summary }

pub view TurnDownButton(summary: Summary) {
  live decision = calls.deciding_on(summary.progress)
  var is_asking = false

  if summary.progress.status == :waiting {
    <button on.click={@is_asking = true}>"Turn down"</button>
  }

  // This stays open if the order moves, so that the clerk is told why it can't be turned down.
  if @is_asking {
    <dialog.Dialog aria-label="Turn down this order" on.close={@is_asking = false}>
      <form
        on.submit={
          await Server.desk.turn_down(@decision.seen, form)
          @is_asking = false
        }
      >
        <h2>"Turn down this order?"</h2>
        <p class="muted">
          "This can't be undone. The couple is emailed, and sees your reason on the order's page."
        </p>
        <div><label>"Reason" <textarea name="reason" required autofocus></textarea></label></div>
        <footer>
          <button class="danger">"Turn it down"</button>
          <button type="button" on.click={@is_asking = false}>"Cancel"</button>
        </footer>
      </form>
    </dialog.Dialog>
  }
}
