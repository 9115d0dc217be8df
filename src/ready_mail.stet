// The mail that tells a couple that their order is ready.
import smtp
import server/jobs
import server/mail
import server/saved_state { Tx }
import ../share/order_number
import ./mail_settings
import ./order { Status }
import ./state { State, database }

// A clerk who marked the wrong order has this long to undo it before the couple hears.
const time_to_undo = 1m

// Each job holds an order's id, which is also its owner.
data ReadyMails {}

ReadyMails is jobs.Queue { name = "ready-mails" }

// Call this in the change that moves an order. A mail that hasn't gone yet is called off if the
// order goes back to waiting. If it's collected, the mail is held, in case that was a mistake.
pub fn note_move(edit db: State, edit tx: Tx, order_id: Text, from: Status, to: Status) {
  is_unsent =
    from == :waiting or ReadyMails {}.count_for(tx, order_id) > 0 or db.held_mails.has(order_id)
  ReadyMails {}.remove_for(edit tx, order_id)
  db.held_mails.remove(order_id)
  if is_unsent and to == :ready { ReadyMails {}.add(edit tx, order_id, order_id) }
  if is_unsent and to == :collected { db.held_mails.put(order_id, ()) }
}

// Runs until the server stops. `account_mail.send_links` logs what's wrong with the settings.
pub fn send_all() {
  (mailer, site_url) = (mail_settings.mailer(), mail_settings.site_url()) catch _ { return }
  ReadyMails {}.run_calls(database, :one_peer, job => {
    time_left = job.added_at + time_to_undo - Clock.now()
    if time_left > 0s { fail jobs.again_in(time_left) }
    address = couples_address(job.value) else return
    message = compose(mailer.sender, address, site_url, job.value)
    jobs.require_sent(mail.try_send_smtp(mailer.relay, job.idempotency_key, message))
  })
}

pub fn couples_address(order_id: Str) -> smtp.Address? {
  row = try database.state().orders.get(order_id)
  member = try database.members().get(row.owner)
  smtp.Address.parse_international(member.name)
}

// This leaves out the errands, which are only for someone who has signed in.
fn compose(sender: smtp.Address, to: smtp.Address, site_url: Href, order_id: Str) -> smtp.Mail {
  link: Href = "{site_url}/orders/{order_id}"
  reference = order_number.reference(order_id)
  smtp.Mail {
    sender: smtp.Mailbox { name: "Marriage Office", address: sender },
    to: [smtp.Mailbox { name: "", address: to }],
    subject: "Your marriage certificates are ready",
    text: """
      Your order is ready. Ask for {reference} at the marriage office's counter.

      This page has the fee, and shows which copy goes where:
      {link}
      """,
  }
}
