// The mail that tells a couple that their order was turned down.
import server/jobs
import server/saved_state { Tx }
import ./order_mail { Letter }

data TurnedDownMails {}

TurnedDownMails is jobs.Queue { name = "turned-down-mails" }

// Call this in the change that turns the order down. That can't be undone, so the mail doesn't
// wait.
pub fn add(edit tx: Tx, order_id: Text) { TurnedDownMails {}.add(edit tx, order_id, order_id) }

pub fn send_all() { order_mail.send_all(TurnedDownMails {}, letter) }

// This leaves out the reason, which is only for someone who has signed in.
fn letter(reference: Str, link: Href) -> Letter {
  Letter {
    subject: "Your order for marriage certificates was turned down",
    text: """
      The marriage office has turned down your order {reference}.

      This page says why, and can put its errands back on your form:
      {link}
      """,
  }
}
