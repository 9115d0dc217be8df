// A clerk's buttons for moving an order along, and back.
import calls { Seen }
import locale
import time { Date }
import widgets/toasts
import ../../src/desk
import ../../src/order { Progress, Status }
import ../../src/orders { Summary }

table next_step(status: Status) -> Status? {
  :waiting => some(:ready)
  :ready   => some(:collected)
  else     => none
}

table step_back(status: Status) -> Status? {
  :ready     => some(:waiting)
  :collected => some(:ready)
  else       => none
}

pub fn waits_for_wedding(summary: Summary, today: Date) -> Bool {
  summary.progress.status == :waiting and today < summary.wedding_date
}

pub view NextStepButton(summary: Summary, today: Date, ...button) {
  live decision = calls.deciding_on(summary.progress)

  if waits_for_wedding(summary, today) {
    <span class="muted wedding">"Wedding on {locale.date(summary.wedding_date)}"</span>
  } else if next_step(summary.progress.status) is some(status) {
    <button
      aria-label="Mark {status.name}: {summary.couple}"
      disabled={mark.running_for(summary.id)}
      on.click={mark(summary.id, summary.couple, @decision.seen, status)}
      ...
    >
      "Mark {status.name}"
    </button>
  }
}

pub view StepBackButton(progress: Progress) {
  live decision = calls.deciding_on(progress)

  if step_back(progress.status) is some(status) {
    <button class="ghost" on.click={_ = await Server.desk.mark(@decision.seen, status)}>
      "Not {progress.status.name} after all"
    </button>
  }
}

// What follows is outside the button's view, since that leaves the tray along with its order.

data Marked { couple: Text, progress: Progress, previous: Status }

var last_marked: Marked? = none

action mark(id: Text, couple: Text, seen: Seen<Progress>, status: Status) {
  skip if running for id

  progress = await Server.desk.mark(seen, status)
  @last_marked = Marked { couple, progress, previous: seen.value.status }
}

// If an action waited on the toast, the browser would warn of an unsaved change while it showed.
task offer_undo {
  restart on @last_marked

  marked = @last_marked else return
  news = "Marked {marked.progress.status.name}: {marked.couple}"
  if await toasts.show_with_button(news, "Undo", kind: :success) { undo(marked) }
}

action undo(marked: Marked) {
  queue if running

  // allow(unchecked-edit): This is what the clerk just saved, and any later move refuses it.
  _ = await Server.desk.mark(Seen.of(marked.progress), marked.previous)
}
