import server/scenarios { checkpoint, kill, last_as_reply, start, wait }
import ../share/order_number
import ./main { play }
import ./scenes { joined, mark_as, open_office, order_for }

with scenarios

// Mail that an earlier release queued is saved under this name.
expect ReadyMails.name == "ready-mails"

test "a couple is mailed once when their order is ready, even across a restart" {
  play(() => {
    (office, ann, _) = (open_office(), joined("ann"), joined("bo"))
    (id, since) = (order_for(ann, [("Visa", 9)]), checkpoint())
    mark_as(office.clerk, id, :ready)
    kill()
    start([])
    wait(2m)
    mark_as(office.clerk, id, :collected)
    mark_as(office.clerk, id, :ready)
    wait(2m)

    expect since.outgoing_calls("MAIL bo@example.com").is_empty()
    sent = since.outgoing_calls("MAIL ann@example.com")
    expect sent.size == 1
    body = copy last_as_reply(sent).body
    expect body.contains("Ask for {order_number.reference(id)}") and not body.contains("Visa")
    expect body.contains("https://app.example/orders/{id}")
  })
}

test "no mail goes out if the clerk takes it back within a minute" {
  play(() => {
    office = open_office()
    (id, since) = (order_for(joined("ann"), [("Visa", 9)]), checkpoint())
    mark_as(office.clerk, id, :ready)
    wait(50s)
    mark_as(office.clerk, id, :waiting)
    wait(10m)
    expect since.outgoing_calls("MAIL ann@example.com").is_empty()
  })
}

test "no mail goes out for an order that's collected within the minute" {
  play(() => {
    office = open_office()
    (id, since) = (order_for(joined("ann"), [("Visa", 9)]), checkpoint())
    mark_as(office.clerk, id, :ready)
    mark_as(office.clerk, id, :collected)
    wait(10m)
    expect since.outgoing_calls("MAIL ann@example.com").is_empty()
  })
}

test "a couple is still mailed if their order was marked collected by mistake" {
  play(() => {
    office = open_office()
    (id, since) = (order_for(joined("ann"), [("Visa", 9)]), checkpoint())
    mark_as(office.clerk, id, :ready)
    mark_as(office.clerk, id, :collected)
    wait(each(5s, 3h))
    mark_as(office.clerk, id, :ready)
    wait(10m)
    expect since.outgoing_calls("MAIL ann@example.com").size == 1
  })
}

test "the minute starts over if an order is sent back and marked ready again" {
  play(() => {
    office = open_office()
    (id, since) = (order_for(joined("ann"), [("Visa", 9)]), checkpoint())
    mark_as(office.clerk, id, :ready)
    wait(30s)
    mark_as(office.clerk, id, :waiting)
    mark_as(office.clerk, id, :ready)
    wait(58s)
    expect since.outgoing_calls("MAIL ann@example.com").is_empty()
    wait(5s)
    expect since.outgoing_calls("MAIL ann@example.com").size == 1
    wait(10m)
    expect since.outgoing_calls("MAIL ann@example.com").size == 1
  })
}

table Pause | span: Duration {
  brief     | 1s
  short     | 50s
  long      | 5m
}

// An order stays ready for a while, and is then moved away and back again.
data Detour { ready_for: Pause, is_collected: Bool, away_for: Pause, restarts: Bool }
type Detours = List<Detour> where it.size <= 5

test "however an order is moved, its couple is mailed once it has stayed ready for a minute" (
  detours: Detours,
) {
  set_time_limit(2m)
  play(() => {
    office = open_office()
    (id, since) = (order_for(joined("ann"), [("Visa", 9)]), checkpoint())
    var is_told = false, mails = 0
    for detour in detours {
      mark_as(office.clerk, id, :ready)
      wait(detour.ready_for.span)
      if detour.ready_for == :long and not is_told { (is_told, mails) = (true, mails + 1) }

      // An order that goes back to waiting has to be announced afresh.
      mark_as(office.clerk, id, if detour.is_collected { :collected } else { :waiting })
      if not detour.is_collected { is_told = false }
      if detour.restarts {
        kill()
        start([])
      }

      wait(detour.away_for.span)
      expect since.outgoing_calls("MAIL ann@example.com").size == mails
    }

    mark_as(office.clerk, id, :ready)
    wait(5m)
    expect since.outgoing_calls("MAIL ann@example.com").size == mails + Int(not is_told)
  })
}
