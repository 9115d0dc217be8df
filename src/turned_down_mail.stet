// The mail that tells a couple that their order was turned down.
import smtp
import server/jobs
import server/mail
import server/saved_state { Tx }
import ../share/order_number
import ./mail_settings
import ./ready_mail { couples_address }
import ./state { database }

// Each job holds an order's id, which is also its owner.
data TurnedDownMails {}

TurnedDownMails is jobs.Queue { name = "turned-down-mails" }

// Call this in the change that turns the order down. That can't be undone, so the mail doesn't
// wait.
pub fn add(edit tx: Tx, order_id: Text) { TurnedDownMails {}.add(edit tx, order_id, order_id) }

// Runs until the server stops. `account_mail.send_links` logs what's wrong with the settings.
pub fn send_all() {
  (mailer, site_url) = (mail_settings.mailer(), mail_settings.site_url()) catch _ { return }
  TurnedDownMails {}.run_calls(database, :one_peer, job => {
    address = couples_address(job.value) else return
    message = compose(mailer.sender, address, site_url, job.value)
    jobs.require_sent(mail.try_send_smtp(mailer.relay, job.idempotency_key, message))
  })
}

// This leaves out the reason, which is only for someone who has signed in.
fn compose(sender: smtp.Address, to: smtp.Address, site_url: Href, order_id: Str) -> smtp.Mail {
  link: Href = "{site_url}/orders/{order_id}"
  smtp.Mail {
    sender: smtp.Mailbox { name: "Marriage Office", address: sender },
    to: [smtp.Mailbox { name: "", address: to }],
    subject: "Your order for marriage certificates was turned down",
    text: """
      The marriage office has turned down your order {order_number.reference(order_id)}.

      This page says why, and can put its errands back on your form:
      {link}
      """,
  }
}
