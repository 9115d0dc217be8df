import tasks
import test_tabs { css }
import server/scenarios { TestClient, becomes_true, checkpoint, kill, start, wait }
import ../share/certificates { Name }
import ../share/order_number
import ./main { old_data, play, play_in_zone, play_on }
import ./scenes {
  invited, joined, mark_as, on_desk, open_office, open_typical_office, order_for, progress_of,
  signed_in, tick, turn_down_as, withdraw,
}

with scenarios

fn couples_in(clerk: TestClient, status: Status, query: Query = Query {}) -> List<Text> {
  clerk.send(Server.desk.list(status, query)).rows.map(row => row.couple)
}

test "orders come by their first date, and a tie by which was submitted first" {
  play(() => {
    (office, ann) = (open_office(), joined("ann"))
    _ = order_for(ann, [("Bank", 20)], name: "Zoe")
    _ = order_for(ann, [("Bank", 20)])
    _ = order_for(ann, [("Passport", 90), ("Visa", 5)], name: "Inés")
    expect couples_in(office.clerk, :waiting) == ["Inés & Sam", "Zoe & Sam", "Ann & Sam"]
    expect couples_in(office.clerk, :waiting, Query { sort: "-first_needed" })[0] == "Ann & Sam"
    expect couples_in(office.clerk, :waiting, Query { search: "sam ines" }) == ["Inés & Sam"]
    expect couples_in(office.clerk, :waiting, Query { page: 2, page_size: 2 }) == ["Ann & Sam"]
  })
}

// There are few, so that orders often tie, and they cross the end of a month and of a year.
table Day  | number: Int {
  march_9  | 9
  march_31 | 31
  april_1  | 32
  new_year | 307
}

data DrawnOrder { is_anns: Bool, bank: Day, visa: Day?, is_ready: Bool }
type DrawnOrders = List<DrawnOrder> where it.size <= 9
type FewRows = Int where 1 <= it <= 3

fn DrawnOrder.first_day(self) -> Int { min(@bank.number, @visa?.number else @bank.number) }

fn ids_on_all_pages(clerk: TestClient, status: Status, query: Query) -> List<Text> {
  var ids = List<Text>(), page = 1
  loop {
    found = clerk.send(Server.desk.list(status, Query { ..query, page }))
    ids.append(found.rows.map(row => row.id))
    if page * query.page_size >= found.total { return ids }
    page += 1
  }
}

test "whatever is ordered, each tray's pages have its orders by first date" (
  drawn: DrawnOrders,
  page_size: FewRows,
) {
  set_time_limit(2m)
  play(() => {
    (office, ann, bo) = (open_office(), joined("ann"), joined("bo"))
    var ids = List<Text>()
    for it in drawn {
      couple = if it.is_anns { ann } else { bo }
      if it.visa is some(day) { tick(couple, "Visa", day.number) }
      ids.push(order_for(couple, [("Bank", it.bank.number)]))
    }

    // They're marked from the newest, so that a tray can't just keep the order of arrival.
    for i, it in reverse drawn {
      if it.is_ready { mark_as(office.clerk, ids[i], :ready) }
    }

    for status in [Status.waiting, :ready] {
      var expected = List<Text>()
      for day in Day.all {
        for i, it in drawn {
          if it.first_day() == day.number and it.is_ready == (status == :ready) {
            expected.push(ids[i])
          }
        }
      }

      expect ids_on_all_pages(office.clerk, status, Query { page_size }) == expected
      expect ids_on_all_pages(office.clerk, status, Query { page_size, sort: "-first_needed" })
        == expected.reversed()
    }
  })
}

test "an order is marked ready and then collected, and each step can be taken back" {
  play(() => {
    (office, ann) = (open_office(), joined("ann"))
    id = order_for(ann, [("Bank", 20)])
    expect mark_as(office.clerk, id, :collected) fails e
      and e.message == "An order that's waiting can't be marked collected."
    expect mark_as(office.clerk, id, :withdrawn) fails e and e.kind is :invalid
    for status in [Status.ready, :collected, :ready, :waiting] {
      mark_as(office.clerk, id, status)
      expect progress_of(ann, id).status == status
      expect Status.all.filter(it => couples_in(office.clerk, it).size == 1) == [status]
    }
  })
}

test "an order can't be marked ready until its wedding day, by the office's time zone" {
  // A scene starts just after 09:00 UTC on March 1. This is how long it is until March 20.
  (zone, hours) = each(("UTC0", 447), ("HST10", 457), ("LINT-14", 433))
  play_in_zone(zone, () => {
    (clerk, ann) = (open_typical_office(), joined("ann"))
    (id, since) = (order_for(ann, [("Passport", 22)], wedding_day: 20), checkpoint())
    wait(1h * hours - 20m)
    expect mark_as(clerk, id, :ready) fails e
      and e.message == "This order can't be marked ready before the wedding, on 2027-03-20."
    wait(10m)
    expect progress_of(ann, id) == Progress { id, status: :waiting, moves: 0 }
    expect since.outgoing_calls("MAIL ann@example.com").is_empty()

    wait(10m)
    mark_as(clerk, id, :ready)
    wait(2m)
    expect since.outgoing_calls("MAIL ann@example.com").size == 1
  })
}

test "an order that was ready before its wedding can take every step but that one" with test_tabs {
  play_on(old_data, () => {
    (clerk, bo) = (signed_in("admin"), signed_in("bo"))
    id = bo.send(Server.orders.mine())[0].id
    tab = clerk.open_tab("/desk/{id}")
    tab.click("Mark collected: Bo & Sam")
    expect progress_of(bo, id).status == :collected
    tab.click("Not collected after all")
    wait(1s)
    tab.click("Not ready after all")
    expect tab.texts(css(".wedding")) == ["Wedding on Mar 20, 2027"]

    // A scene numbers its calls, and the one that saved the old data has used this one's number.
    expect mark_as(clerk.with_header("idempotency-key", "new"), id, :ready) fails e
      and e.message.contains("before the wedding")
  })
}

test "of two clerks who mark one order at once, the second is told" {
  play(() => {
    office = open_office()
    id = order_for(joined("ann"), [("Bank", 20)])
    clerks = [copy office.clerk, invited("cy", :clerk).0]
    marking = Server.desk.mark(on_desk(office.clerk, id), :ready)
    replies = simulate(only: [], () => tasks.map_index(2, i => clerks[i].post_call(marking)))
    expect replies.count(reply => reply.status() == 200) == 1
    expect replies.count(reply => reply.contains("This order has changed. Please look again.")) == 1
  })
}

test "a late press doesn't mark an order that has been sent back since" {
  play(() => {
    office = open_office()
    id = order_for(joined("ann"), [("Bank", 20)])
    late = Server.desk.mark(on_desk(office.clerk, id), :ready)
    mark_as(office.clerk, id, :ready)
    mark_as(office.clerk, id, :waiting)
    expect office.clerk.send(late) fails e and e.code == "changed_elsewhere"
  })
}

type Moves = List<Status> where it.size <= 6

// An order doesn't record who moved it, and here there's no other clerk to have done so.
test "however an order has moved, a clerk's late decision is refused with only what's known" (
  moves: Moves,
) {
  play(() => {
    (office, ann) = (open_office(), joined("ann"))
    id = order_for(ann, [("Bank", 20)])
    stale = on_desk(office.clerk, id)
    for status in [Status.withdrawn, :waiting][..each(0, 2)] + moves {
      seen = on_desk(office.clerk, id)
      _ = match (seen.value.status, status) {
        (_, :withdrawn) => ann.post_call(Server.orders.withdraw(seen))
        (:withdrawn, :waiting) => ann.post_call(Server.orders.restore(seen))
        (_, :turned_down) => office.clerk.post_call(Server.desk.turn_down(seen, "Junk."))
        else => office.clerk.post_call(Server.desk.mark(seen, status))
      }
    }

    progress = progress_of(ann, id)
    if progress.moves == 0 { return }
    refusal = match progress.status {
      :withdrawn => "The couple has withdrawn this order."
      :turned_down => "This order has been turned down."
      else => "This order has changed. Please look again."
    }

    expect office.clerk.send(Server.desk.mark(stale, :ready)) fails e and e.message == refusal
    expect office.clerk.send(Server.desk.turn_down(stale, "Junk.")) fails e and e.message == refusal
    expect progress_of(ann, id) == progress
  })
}

test "a couple can't see the desk, or mark their own order" {
  play(() => {
    (_, ann) = (open_office(), joined("ann"))
    id = order_for(ann, [("Bank", 20)])
    expect couples_in(ann, :waiting) fails e and e.kind is :forbidden
    expect ann.send(Server.desk.workload()) fails e and e.kind is :forbidden
    expect on_desk(ann, id) fails e and e.kind is :forbidden
    expect ann.send(Server.desk.mark(Seen.of(progress_of(ann, id)), :ready)) fails e
      and e.kind is :forbidden
  })
}

// ## Turning an order down

test "an order that's turned down stays as it is, even across a restart" {
  play(() => {
    (clerk, ann, bo) = (open_typical_office(), joined("ann"), joined("bo"))
    id = order_for(ann, [("Passport", 3)])
    turn_down_as(clerk, id, "We have no record of this marriage.")
    turned_down = ann.send(Server.orders.one(id))
    expect turned_down.summary.progress.status == :turned_down
    expect turned_down.reason == "We have no record of this marriage."

    wait(1h)
    for status in Status.all {
      expect mark_as(clerk, id, status) fails e and e.message == "This order has been turned down."
    }

    expect turn_down_as(clerk, id, "Another reason.") fails e
      and e.message == "This order has been turned down."
    expect withdraw(ann, id) fails e and e.message == "The office has turned this order down."
    ann.send(Server.orders.plan_again(id))
    kill()
    start([])
    expect ann.send(Server.orders.one(id)) == turned_down
    expect clerk.send(Server.desk.one(id)) == turned_down

    (asked, missing) =
      (bo.post_call(Server.orders.one(id)), bo.post_call(Server.orders.one("none")))
    expect asked.status() == missing.status() == 404 and asked.body == missing.body
    expect bo.send(Server.orders.plan_again(id)) fails e and e.kind is :not_found
  })
}

test "a reason has 1 to 300 characters, and no order is turned down without one" {
  play(() => {
    (office, ann) = (open_office(), joined("ann"))
    id = order_for(ann, [("Bank", 20)])
    before = ann.send(Server.orders.one(id))
    expect mark_as(office.clerk, id, :turned_down) fails e
      and e.message == "Give a reason to turn an order down."

    // The page can't make a call with a bad reason, so this edits a good one.
    call = office.clerk.new_call(Server.desk.turn_down(on_desk(office.clerk, id), "REASON"))
    for reason in ["", "   ", "\u{a0}\u{200b}", "x".repeat(301)] {
      reply = office.clerk.post(call.path, call.body.replace("REASON", reason))
      expect reply.status() == 400 and reply.contains("Give a reason of up to 300 characters.")
    }

    expect ann.send(Server.orders.one(id)) == before
    longest = "é".repeat(300)
    expect office.clerk.post(call.path, call.body.replace("REASON", longest)).status() == 200
    expect ann.send(Server.orders.one(id)).reason == longest
  })
}

test "only a waiting order is turned down, and only by a clerk" {
  play(() => {
    (office, ann) = (open_office(), joined("ann"))
    id = order_for(ann, [("Bank", 20)])
    expect ann.send(Server.desk.turn_down(Seen.of(progress_of(ann, id)), "Junk.")) fails e
      and e.kind is :forbidden
    for status in [Status.ready, :collected] {
      mark_as(office.clerk, id, status)
      before = ann.send(Server.orders.one(id))
      expect turn_down_as(office.clerk, id) fails e
        and e.message == "An order that's {status.name} can't be turned down."
      expect ann.send(Server.orders.one(id)) == before
    }
  })
}

test "an order can be turned down before its wedding, and by the clerk who placed it" {
  play(() => {
    clerk = open_typical_office()
    couple = if each(true, false) { joined("ann") } else { copy clerk }
    turn_down_as(clerk, order_for(couple, [("Passport", 22)], wedding_day: 20))
    expect couples_in(clerk, :turned_down) == ["Ann & Sam"]
  })
}

test "an order isn't turned down if it has moved since the clerk saw it" {
  play(() => {
    (office, ann) = (open_office(), joined("ann"))
    id = order_for(ann, [("Bank", 20)])
    late = Server.desk.turn_down(on_desk(office.clerk, id), "Junk.")
    refusal = if each(true, false) {
      withdraw(ann, id)
      "The couple has withdrawn this order."
    } else {
      mark_as(office.clerk, id, :ready)
      mark_as(office.clerk, id, :waiting)
      "This order has changed. Please look again."
    }

    before = ann.send(Server.orders.one(id))
    expect office.clerk.send(late) fails e and e.message == refusal
    expect ann.send(Server.orders.one(id)) == before
  })
}

test "if an order is turned down twice, marked and withdrawn all at once, just one of them happens" {
  play(() => {
    (office, ann, (cy, _)) = (open_office(), joined("ann"), invited("cy", :clerk))
    id = order_for(ann, [("Bank", 20)])
    seen = on_desk(office.clerk, id)
    racing = [
      office.clerk.new_call(Server.desk.turn_down(seen, "One.")),
      cy.new_call(Server.desk.turn_down(seen, "Two.")),
      cy.new_call(Server.desk.mark(seen, :ready)),
      ann.new_call(Server.orders.withdraw(seen)),
    ]

    replies = simulate(only: [], () => tasks.map_index(4, i => racing[i].send()))
    after = ann.send(Server.orders.one(id))
    status = after.summary.progress.status
    expect replies.map(reply => reply.status() == 200)
      == [after.reason == "One.", after.reason == "Two.", status == :ready, status == :withdrawn]
    expect after.summary.progress.moves == 1
  })
}

// ## Through the page

test "the desk shows what's waiting, what it comes to and how soon it's needed" with test_tabs {
  play(() => {
    (office, ann) = (open_office(), joined("ann"))
    for (name, day) in [("Far", 10), ("Week", 9), ("Late", 1), ("Next", 3), ("Now", 2)] {
      _ = order_for(ann, [("Bank", day)], name: Name.of(name) else panic("that's a name"))
    }

    mark_as(office.clerk, order_for(joined("bo"), [("Bank", 4)], name: "Done"), :ready)
    big = order_for(ann, [("Passport", 40), ("License", 41), ("Visa", 60)], name: "Big")
    wait(24h)

    tab = office.clerk.open_tab("/")
    expect tab.texts(css(".stats dd")) == ["6", "4", "8"]
    expect tab.texts(css("[role=tab]"))
      == ["Waiting (6)", "Ready (1)", "Collected (0)", "Withdrawn (0)", "Turned down (0)"]
    expect tab.texts(css("tbody a"))
      == ["Late & Sam", "Now & Sam", "Next & Sam", "Week & Sam", "Far & Sam", "Big & Sam"]
    expect tab.texts(css(".needed")) == [
      "Mar 1, 2027 Overdue",
      "Mar 2, 2027 Today",
      "Mar 3, 2027 Tomorrow",
      "Mar 9, 2027 In 7 days",
      "Mar 10, 2027",
      "Apr 9, 2027",
    ]

    tab.type("Name or order number", order_number.reference(big))
    expect becomes_true(3s, () => tab.texts(css(".lines")) == ["2 Standard, 1 Apostille"])
    expect tab.texts(css(".to-pay")) == ["$70.00"]
  })
}

test "until the wedding day, the pages give its date, and the order keeps its place"
    with test_tabs {
  play(() => {
    (clerk, ann, bo) = (open_typical_office(), joined("ann"), joined("bo"))
    _ = order_for(bo, [("Passport", 40)], name: "Bo")
    id = order_for(ann, [("Passport", 22)], wedding_day: 20)
    wait(447h - 5m)

    (desk, page) = (clerk.open_tab("/desk"), clerk.open_tab("/desk/{id}"))
    anns_tab = ann.open_tab("/orders/{id}")
    expect desk.texts(css("tbody a")) == ["Ann & Sam", "Bo & Sam"]
    expect desk.texts(css(".stats dd")) == ["2", "1", "2"]
      and desk.is_visible("Mark ready: Bo & Sam")
    for tab in [copy desk, copy page] {
      expect tab.texts(css(".wedding")) == ["Wedding on Mar 20, 2027"]
      expect not tab.is_visible("Mark ready: Ann & Sam")
    }

    expect anns_tab.texts(css(".news p")) == [
      "The office has your order. Your copies can't be made before your wedding on Mar 20, 2027. We'll email you when it's ready.",
    ]

    // The pages are left open past midnight.
    wait(6m)
    expect anns_tab.texts(css(".news p"))
      == ["The office has your order. We'll email you when it's ready."]
    expect desk.is_visible("Mark ready: Ann & Sam") and desk.count(css(".wedding")) == 0
    page.click("Mark ready: Ann & Sam")
    expect progress_of(ann, id).status == :ready
  })
}

test "a waiting order's badge says that it waits for the wedding, until the office's midnight"
    with test_tabs {
  play_in_zone("HST10", () => {
    (clerk, ann) = (open_typical_office(), joined("ann"))
    withdraw(ann, order_for(ann, [("Passport", 22)], wedding_day: 20))
    id = order_for(ann, [("Passport", 22)], wedding_day: 20)
    wait(457h - 5m)

    list = ann.open_tab("/orders")
    pages = [ann.open_tab("/orders/{id}"), clerk.open_tab("/desk/{id}")]
    for badge in ["Waiting for the wedding", "Being prepared"] {
      expect list.texts(css(".badge")) == [badge, "Withdrawn"]
      for page in pages { expect page.texts(css("hgroup .badge")) == [badge] }
      wait(6m)
    }
  })
}

test "a clerk marks an order ready, undoes that, and sees it through" with test_tabs {
  play(() => {
    (office, ann) = (open_office(), joined("ann"))
    id = order_for(ann, [("Bank", 20)])
    (tab, anns_tab) = (office.clerk.open_tab("/desk"), ann.open_tab("/orders/{id}"))
    expect not anns_tab.is_visible("Mark ready")
    tab.click("Mark ready: Ann & Sam")
    expect tab.is_visible("There are no orders here.")
    tab.click("Undo")
    tab.click("Mark ready: Ann & Sam")
    expect becomes_true(5s, () => anns_tab.is_visible("Ready to collect"))

    tab.click("Ready (1)")
    tab.click("Ann & Sam")
    tab.click("Mark collected: Ann & Sam")
    expect progress_of(ann, id).status == :collected
    tab.click("Not collected after all")
    expect progress_of(ann, id).status == :ready
  })
}

test "Undo is for the latest order, and doesn't hold the clerk on the page" with test_tabs {
  play(() => {
    (office, ann) = (open_office(), joined("ann"))
    for name in [Name("Ann"), "Bo", "Cy"] { _ = order_for(ann, [("Bank", 20)], name: name) }
    tab = office.clerk.open_tab("/desk")
    tab.click("Mark ready: Ann & Sam")
    tab.click("Mark ready: Bo & Sam")
    tab.click("Undo")
    expect couples_in(office.clerk, :ready) == ["Ann & Sam"]
    tab.click("Mark ready: Cy & Sam")
    tab.reload()
    expect tab.browser_messages().is_empty()
  })
}

test "a clerk turns an order down, and its couple reads why and starts over" with test_tabs {
  play(() => {
    (clerk, ann) = (open_typical_office(), joined("ann"))
    (id, since) = (order_for(ann, [("Passport", 3)]), checkpoint())
    wait(24h)
    tab = clerk.open_tab("/desk")
    expect tab.texts(css(".stats dd")) == ["1", "1", "1"]
    tab.click("Ann & Sam")
    tab.click("Turn down")
    tab.type("Reason", "We have no record of this marriage.")
    tab.click("Turn it down")
    why: List<Text> = ["Turned down on Mar 2, 2027", "We have no record of this marriage."]
    expect tab.texts(css(".reason > *")) == why and tab.count(css("dialog[open]")) == 0
    expect tab.texts(css(".actions button")) == ["Print"]

    tab.click("Desk")
    expect tab.texts(css(".stats dd")) == ["0", "0", "0"]
    expect tab.texts(css("[role=tab]"))
      == ["Waiting (0)", "Ready (0)", "Collected (0)", "Withdrawn (0)", "Turned down (1)"]
    tab.click("Turned down (1)")
    expect tab.texts(css("tbody a")) == ["Ann & Sam"] and tab.count(css("tbody button")) == 0
    expect tab.texts(css(".needed")) == ["Mar 3, 2027"]

    wait(24h)
    expect since.outgoing_calls("MAIL ann@example.com").size == 1
    anns_tab = ann.open_tab("/orders/{id}")
    expect anns_tab.texts(css(".reason > *")) == why and anns_tab.is_visible("Turned down")
    expect anns_tab.texts(css(".news button")) == ["Put its errands back on the form"]
    anns_tab.click("Put its errands back on the form")
    expect anns_tab.is_checked("Passport") and anns_tab.value("Date for Passport") == "2027-03-03"
  })
}

test "the dialog asks again for a reason that's blank or too long, and can be left" with test_tabs {
  play(() => {
    (office, ann) = (open_office(), joined("ann"))
    id = order_for(ann, [("Bank", 20)])
    tab = office.clerk.open_tab("/desk/{id}")
    tab.click("Turn down")
    tab.type("Reason", each(Text("   "), "x".repeat(301)))
    tab.click("Turn it down")
    expect tab.is_visible("Give a reason of up to 300 characters.")
    tab.click("Cancel")
    expect progress_of(ann, id).status == :waiting

    mark_as(office.clerk, id, :ready)
    expect becomes_true(5s, () => not tab.is_visible("Turn down"))
  })
}

test "an order that moves while the clerk types a reason isn't turned down" with test_tabs {
  play(() => {
    (office, ann) = (open_office(), joined("ann"))
    id = order_for(ann, [("Bank", 20)])
    tab = office.clerk.open_tab("/desk/{id}")
    tab.click("Turn down")
    tab.type("Reason", "Junk.")
    if each(true, false) {
      withdraw(ann, id)
    } else {
      mark_as(office.clerk, id, :ready)
      mark_as(office.clerk, id, :waiting)
    }

    before = ann.send(Server.orders.one(id))
    wait(5s)
    tab.click("Turn it down")
    expect tab.has_text(css("dialog[open]"), "changed") and tab.value("Reason") == "Junk."
    expect ann.send(Server.orders.one(id)) == before
  })
}

test "neither a wedding date nor the last tray is cut off" with test_tabs {
  play(() => {
    clerk = open_typical_office()
    _ = order_for(joined("ann"), [("Passport", 22)], wedding_day: 20)
    tab = clerk.open_tab("/desk")
    tab.resize(each(390, 1280), 800)
    table_box = tab.bounding_boxes(css("[role=tabpanel]"))[0]
    for box in tab.bounding_boxes(css(".wedding, [role=tab]")) {
      expect box.x + box.width <= table_box.x + table_box.width + 1.0
    }
  })
}
