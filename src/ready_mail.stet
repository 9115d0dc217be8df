// The mail that tells a couple that their order is ready.
import server/jobs
import server/saved_state { Tx }
import ./order { Status }
import ./order_mail { Letter }
import ./state { State }

// A clerk who marked the wrong order has this long to undo it before the couple hears.
const time_to_undo = 1m

data ReadyMails {}

ReadyMails is jobs.Queue { name = "ready-mails" }

// Call this in the change that moves an order. A mail that hasn't gone yet is called off if the
// order goes back to waiting. If it's collected, the mail is held, in case that was a mistake.
pub fn note_move(edit db: State, edit tx: Tx, order_id: Text, from: Status, to: Status) {
  is_unsent =
    from == :waiting or ReadyMails {}.count_for(tx, order_id) > 0 or db.held_mails.has(order_id)
  ReadyMails {}.remove_for(edit tx, order_id)
  db.held_mails.remove(order_id)
  if is_unsent and to == :ready { ReadyMails {}.add(edit tx, order_id, order_id) }
  if is_unsent and to == :collected { db.held_mails.put(order_id, ()) }
}

pub fn send_all() {
  order_mail.send_all(ReadyMails {}, letter, delay: time_to_undo)
}

// This leaves out the errands, which are only for someone who has signed in.
fn letter(reference: Str, link: Href) -> Letter {
  Letter {
    subject: "Your marriage certificates are ready",
    text: """
      Your order is ready. Ask for {reference} at the marriage office's counter.

      This page has the fee, and shows which copy goes where:
      {link}
      """,
  }
}
