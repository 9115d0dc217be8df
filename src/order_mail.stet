// Sends the mails that tell a couple about their order. Each kind has a queue of its own, whose
// jobs hold an order's id, which is also their owner.
import smtp
import server/jobs
import server/mail
import ../share/order_number
import ./mail_settings
import ./state { database }

pub data Letter { subject: Text, text: Text }

// Sends each job's mail once it has waited for any `delay`, until the server stops. `write` is
// given the order's number and a link to its page. `account_mail.send_links` logs what's wrong with
// the settings.
pub fn send_all<Q: jobs.Queue of Text>(
  queue: Q,
  write: concurrent fn(Str, Href) -> Letter,
  delay: Duration? = none,
) {
  (mailer, site_url) = (mail_settings.mailer(), mail_settings.site_url()) catch _ { return }
  queue.run_calls(database, :one_peer, job => {
    if delay is some(wait) {
      time_left = job.added_at + wait - Clock.now()
      if time_left > 0s { fail jobs.again_in(time_left) }
    }

    address = couples_address(job.value) else return
    link: Href = "{site_url}/orders/{job.value}"
    Letter { subject, text } = write(order_number.reference(job.value), link)
    message = smtp.Mail {
      sender: smtp.Mailbox { name: "Marriage Office", address: mailer.sender },
      to: [smtp.Mailbox { name: "", address }],
      subject,
      text,
    }

    jobs.require_sent(mail.try_send_smtp(mailer.relay, job.idempotency_key, message))
  })
}

fn couples_address(order_id: Str) -> smtp.Address? {
  row = try database.state().orders.get(order_id)
  member = try database.members().get(row.owner)
  smtp.Address.parse_international(member.name)
}
