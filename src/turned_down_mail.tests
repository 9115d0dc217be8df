import server/scenarios { checkpoint, kill, last_as_reply, start, wait }
import ../share/order_number
import ./main { play }
import ./scenes {
  Office, joined, mark_as, open_office, open_typical_office, order_for, ready_order, turn_down_as,
  withdraw,
}

with scenarios

// Mail that an earlier release queued is saved under this name.
expect TurnedDownMails.name == "turned-down-mails"

test "a couple is mailed once when their order is turned down, with a link and no reason" {
  play(() => {
    (office, ann, _) = (open_office(), joined("ann"), joined("bo"))
    (id, since) = (order_for(ann, [("Visa", 9)]), checkpoint())
    turn_down_as(office.clerk, id, "We have no record of this marriage.")
    wait(10s)
    expect since.outgoing_calls("MAIL ann@example.com").size == 1
    expect turn_down_as(office.clerk, id, "Another reason.") fails _
    kill()
    start([])
    wait(10m)

    expect since.outgoing_calls("MAIL bo@example.com").is_empty()
    sent = since.outgoing_calls("MAIL ann@example.com")
    expect sent.size == 1
    body = copy last_as_reply(sent).body
    expect body.contains("turned down your order {order_number.reference(id)}")
    expect body.contains("https://app.example/orders/{id}")
    expect not body.contains("no record") and not body.contains("Visa")
  })
}

test "the mail outlasts a relay that's down and a restart" {
  play(() => {
    office = open_office()
    id = order_for(joined("ann"), [("Visa", 9)])
    scenarios.set_peer("smtp", :down)
    turn_down_as(office.clerk, id)
    wait(1m)
    kill()
    scenarios.set_peer("smtp", :ok)
    since = checkpoint()
    start([])
    wait(30m)
    expect since.outgoing_calls("MAIL ann@example.com").size == 1
  })
}

test "an order that's marked ready, sent back and turned down only gets the last mail" {
  play(() => {
    office = open_office()
    (id, since) = (order_for(joined("ann"), [("Visa", 9)]), checkpoint())
    mark_as(office.clerk, id, :ready)
    mark_as(office.clerk, id, :waiting)
    turn_down_as(office.clerk, id)
    wait(10m)
    sent = since.outgoing_calls("MAIL ann@example.com")
    expect sent.size == 1 and last_as_reply(sent).body.contains("turned down")
  })
}

test "an order that stays ready for a while and is then turned down gets both mails" {
  play(() => {
    (clerk, ann) = (open_typical_office(), joined("ann"))
    since = checkpoint()
    id = ready_order(clerk, ann, [("Passport", 8)])
    wait(2m)
    mark_as(clerk, id, :waiting)
    turn_down_as(clerk, id)
    wait(10m)
    sent = since.outgoing_calls("MAIL ann@example.com")
    expect sent.map(it => it.header("subject")) == [
      "Your marriage certificates are ready",
      "Your order for marriage certificates was turned down",
    ]

    expect sent.all(it => it.header("from") == "Marriage Office <app@example.com>")
  })
}

test "no mail goes out if turning an order down is refused" {
  play(() => {
    (office, ann) = (open_office(), joined("ann"))
    (id, since) = (order_for(ann, [("Visa", 9)]), checkpoint())
    withdraw(ann, id)
    expect turn_down_as(office.clerk, id) fails _
    wait(10m)
    expect since.outgoing_calls("MAIL ann@example.com").is_empty()
  })
}
