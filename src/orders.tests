import calls { Edit }
import tasks
import test_tabs { css }
import server/scenarios { anonymous, kill, start, wait }
import ../share/certificates { KindDetails, Name, Note, Use }
import ../share/planner { march }
import ./desk
import ./kinds
import ./main { old_data, play, play_on }
import ./own_copies
import ./scenes {
  fill_in, joined, mark_as, marriage_of, open_office, order_for, progress_of, signed_in, submission,
  tick, tip_for, turn_down_as, withdraw,
}

with scenarios

test "an order has the copies that were planned, and empties the form" {
  play(() => {
    (_, ann) = (open_office(), joined("ann"))
    tick(ann, "Passport", 20)
    tick(ann, "Visa", 9)
    tick(ann, "Bank", 4)
    order = ann.send(Server.orders.one(ann.send(submission(ann))))
    expect order.copies.map(it => it.errands.map(errand => errand.name).join(" "))
      == ["Bank Passport", "Visa"]
    expect order.summary.first_needed == march(4) and order.summary.total == 55
    expect order.summary.progress.status == :waiting and order.summary.couple == "Ann & Sam"
    expect ann.send(Server.errands.mine()).rows.is_empty()
  })
}

test "nothing that the clerk does to the list alters an order, and nor does a restart" {
  play(() => {
    (office, ann) = (open_office(), joined("ann"))
    id = order_for(ann, [("Bank", 2), ("Visa", 9)])
    submitted = ann.send(Server.orders.one(id))

    dearer =
      Edit.of(KindDetails { name: "Standard", fee: 15 }, KindDetails { name: "Plain", fee: 99 })
    _ = office.clerk.send(Server.kinds.update(office.standard, dearer))
    office.change_use(office.bank, Use {
      name: "Lender",
      kind_id: office.standard,
      handling: :kept,
    })

    office.remove_use(office.visa)
    office.remove_apostille()
    kill()
    start([])
    expect ann.send(Server.orders.one(id)) == submitted
    expect office.clerk.send(Server.desk.one(id)) == submitted
  })
}

test "an order is refused if the list or the form changed since the couple looked" {
  play(() => {
    (office, ann) = (open_office(), joined("ann"))
    tick(ann, "Bank", 2)
    as_shown = submission(ann)
    match each("the clerk", "a partner") {
      "the clerk" =>
        office.change_use(office.bank, Use { ..office.use(office.bank), handling: :kept })
      else => tick(ann, "Visa", 5)
    }

    expect ann.send(as_shown) fails e
      and e.message == "Your copies or their fees have changed. Please look again."
    expect ann.send(Server.orders.mine()).is_empty()
  })
}

test "a caller can't order copies of their own devising" {
  play(() => {
    (_, ann) = (open_office(), joined("ann"))
    tick(ann, "Bank", 2)
    tick(ann, "Visa", 2)
    fewer = ann.send(Server.errands.mine()).copies.filter(it => it.kind.name == "Standard")
    expect ann.send(Server.orders.submit(Seen.of(fewer), marriage_of("Ann"))) fails e
      and e.code == "changed_elsewhere"
  })
}

test "a made-up plan that's far larger than any real one is refused unread" {
  play(() => {
    (_, ann) = (open_office(), joined("ann"))
    kind = ann.send(Server.kinds.list())[0]
    daily = List.filled_by(2_000, day => planner.errand("Bank", day, :returned(0), kind))
    seen = Seen.of(List.filled(1, PlannedCopy { kind, errands: daily }))
    expect ann.post_call(Server.orders.submit(seen, marriage_of("Ann"))).status() == 413
  })
}

test "the largest real order is accepted" {
  play(() => {
    (office, ann) = (open_office(), joined("ann"))

    // JSON takes six bytes for this character, which is the most that it takes for any.
    (name, note) = (Name("\u{1}".repeat(80)), Note("\u{1}".repeat(300)))
    kind_id =
      office.clerk.send(Server.kinds.add(KindDetails { name, description: note, fee: 1_000 }))
    for _ in 0..30 {
      ann.send(Server.errands.add_own(Use { name, kind_id, handling: :returned(365) }))
    }

    for row in ann.send(Server.errands.mine()).rows {
      ann.send(Server.errands.set_date(row.id, march(9)))
      ann.send(Server.errands.set_whose(row.id, "\u{1}".repeat(30)))
    }

    // Copies that the couple already has make the plan longer, and a tip sends more than the plan.
    owned = each(0, 20)
    for _ in 0..owned { _ = ann.send(Server.own_copies.add(kind_id, march(1))) }
    ann.send(tip_for(ann, ann.send(Server.errands.mine()).rows[0].id, 10))

    marriage = Marriage { first_spouse: name, second_spouse: name, wedding_date: march(0), note }
    id = ann.send(submission(ann, marriage))
    expect ann.send(Server.orders.one(id)).summary.total == if owned == 0 { 30_000 } else { 10_000 }
  })
}

test "an order isn't placed with an errand left out, and the refusal says which" {
  play(() => {
    (office, ann) = (open_office(), joined("ann"))
    expect ann.send(submission(ann)) fails e and e.message.starts_with("There are no errands")
    tick(ann, "Bank", 9)
    ann.send(Server.errands.set_ticked(office.visa, true))
    expect ann.send(submission(ann)) fails e and e.message == "Visa needs a date."

    tick(ann, "Visa", 1)
    yesterdays = submission(ann)
    wait(24h)
    expect ann.send(yesterdays) fails e and e.message == "Visa has a date that has passed."
    office.remove_use(office.visa)
    expect ann.send(submission(ann)) fails e and e.message.starts_with("Visa is no longer offered")
  })
}

test "the wedding can be as late as the first errand" {
  play(() => {
    (_, ann) = (open_office(), joined("ann"))
    tick(ann, "Visa", 20)
    tick(ann, "Bank", 9)
    expect ann.send(submission(ann, marriage_of("Ann", 10))) fails e
      and e.message == "The wedding can't be after your first errand."
    _ = ann.send(submission(ann, marriage_of("Ann", 9)))
  })
}

test "partners who both press Submit get one order" {
  play(() => {
    (_, ann) = (open_office(), joined("ann"))
    tick(ann, "Bank", 2)
    call = submission(ann)
    replies = simulate(only: [], () => tasks.map_index(2, _ => ann.post_call(call).status()))
    expect replies.count(status => status == 200) == 1
    expect ann.send(Server.orders.mine()).size == 1
  })
}

test "if a fee goes up just as an order is submitted, the couple never pays the new one" {
  play(() => {
    (office, ann) = (open_office(), joined("ann"))
    tick(ann, "Bank", 2)
    (submitting, standard) = (submission(ann), KindDetails { name: "Standard", fee: 15 })
    raising =
      Server.kinds.update(office.standard, Edit.of(standard, KindDetails { ..standard, fee: 99 }))
    replies = simulate(only: [], () => tasks.map_index(2, i => {
      if i == 0 { ann.post_call(submitting) } else { office.clerk.post_call(raising) }
    }))

    expect replies[1].status() == 200
    totals = ann.send(Server.orders.mine()).map(it => it.total)
    if replies[0].status() == 200 {
      expect totals == [15]
    } else {
      expect totals.is_empty() and replies[0].contains("Please look again.")
    }
  })
}

test "an order is saved once, even if the server crashes or its disk fails" {
  play(() => {
    (_, ann) = (open_office(), joined("ann"))
    tick(ann, "Bank", 2)
    (call, same_press) = (submission(ann), ann.with_header("idempotency-key", "press"))
    _ = simulate(() => same_press.post_call(call))
    id = same_press.send(call)
    expect ann.send(Server.orders.mine()).map(it => it.id) == [id]
  })
}

test "a couple can't fill the server with orders, even if they're withdrawn or turned down" {
  play(() => {
    (office, ann, bo) = (open_office(), joined("ann"), joined("bo"))
    for i in 0..50 {
      id = order_for(ann, [("Bank", 9)])
      if i % 2 == 0 { withdraw(ann, id) } else if i % 3 == 0 { turn_down_as(office.clerk, id) }
    }

    expect order_for(ann, [("Bank", 9)]) fails e
      and e.message == "One account can place up to 50 orders, so please ask at the counter."
    expect ann.send(Server.orders.mine()).size == 50
    expect ann.send(Server.errands.mine()).rows.size == 1
    _ = order_for(bo, [("Bank", 9)], name: "Bo")
  })
}

test "a clerk can order for any number of couples at the counter" {
  play(() => {
    office = open_office()
    for _ in 0..60 { _ = order_for(office.clerk, [("Bank", 9)]) }
    expect office.clerk.send(Server.orders.mine()).size == 60
  })
}

test "a couple sees only their own orders, newest first" {
  play(() => {
    (_, ann, bo) = (open_office(), joined("ann"), joined("bo"))
    first = order_for(ann, [("Bank", 2)])
    _ = order_for(bo, [("Bank", 3)], name: "Bo")
    second = order_for(ann, [("Visa", 4)])
    expect ann.send(Server.orders.mine()).map(it => it.id) == [second, first]
    expect bo.send(Server.orders.one(first)) fails e and e.kind is :not_found
    expect anonymous().send(Server.orders.one(first)) fails e and e.kind is :signed_out
  })
}

test "only its couple can withdraw an order or start over from it" {
  play(() => {
    (office, ann, bo) = (open_office(), joined("ann"), joined("bo"))
    id = order_for(ann, [("Bank", 2)])
    withdrawing = Server.orders.withdraw(Seen.of(progress_of(ann, id)))
    expect bo.send(withdrawing) fails e and e.kind is :not_found
    expect office.clerk.send(withdrawing) fails e and e.kind is :forbidden
    expect ann.send(Server.orders.plan_again(id)) fails e and e.message.starts_with("Withdraw this")

    ann.send(withdrawing)
    expect bo.send(Server.orders.plan_again(id)) fails e and e.kind is :not_found
    expect office.clerk.send(Server.orders.plan_again(id)) fails e and e.kind is :forbidden
    expect mark_as(office.clerk, id, :ready) fails e
      and e.message == "The couple has withdrawn this order."
  })
}

test "if an order is withdrawn just as it's marked ready, only one of the two happens" {
  play(() => {
    (office, ann) = (open_office(), joined("ann"))
    id = order_for(ann, [("Bank", 2)])
    seen = Seen.of(progress_of(ann, id))
    replies = simulate(only: [], () => tasks.map_index(2, i => {
      if i == 0 {
        ann.post_call(Server.orders.withdraw(seen))
      } else {
        office.clerk.post_call(Server.desk.mark(seen, :ready))
      }
    }))

    is_withdrawn = progress_of(ann, id).status == :withdrawn
    expect replies.map(reply => reply.status() == 200) == [is_withdrawn, not is_withdrawn]
  })
}

// ## Through the page

test "a couple reviews their order, submits it and finds it again" with test_tabs {
  play(() => {
    (_, ann) = (open_office(), joined("ann"))
    tick(ann, "Visa", 9)
    tick(ann, "Passport", 20)
    tick(ann, "Bank", 22)
    tab = ann.open_tab("/")
    tab.click("Review and order")
    fill_in(tab)
    tab.type("Anything the clerk should know", "Lee was Li on the license.")
    tab.click("Submit the order")

    id = ann.send(Server.orders.mine())[0].id
    expect tab.address() == "/orders/{id}" and tab.texts(css("h1")) == ["Ann Lee & Sam Roy"]
    expect tab.texts(css(".facts dd")) == [
      "Mar 9, 2027",
      "Feb 14, 2027",
      "Mar 1, 2027",
      "ann@example.com",
      "Lee was Li on the license.",
    ]
    expect tab.texts(css(".lane strong")) == ["Visa", "Passport", "Bank"]
    expect tab.texts(css(".total")) == ["3 copies for 3 errands $70.00"]

    tab.click("Your orders")
    expect tab.texts(css(".orders strong")) == ["2 Standard, 1 Apostille · $70.00"]
    expect tab.texts(css(".orders small")) == ["First needed Mar 9, 2027"]
    expect tab.is_visible("Order {order_number.reference(id)}") and tab.is_visible("Being prepared")
  })
}

test "the form says what's left to do before it can be ordered" with test_tabs {
  play(() => {
    (_, ann) = (open_office(), joined("ann"))
    tick(ann, "Visa", 9)
    tick(ann, "Bank", -3)
    tab = ann.open_tab("/plan")
    expect tab.is_visible("Before you order, date or remove Bank.")
      and tab.is_disabled("Review and order")
    tab.visit("/plan/review")
    fill_in(tab)
    tab.type("Wedding date", "0027-02-14")
    tab.click("Submit the order")
    expect tab.is_visible("Enter the year in full.")
    fill_in(tab)
    tab.click("Submit the order")
    expect tab.is_visible("Bank has a date that has passed.")
    expect tab.value("One spouse's full name") == "Ann Lee"
  })
}

test "a change that arrives during the review stops the first press" with test_tabs {
  play(() => {
    (office, ann) = (open_office(), joined("ann"))
    tick(ann, "Bank", 9)
    tab = ann.open_tab("/plan/review")
    fill_in(tab)
    office.change_use(office.bank, Use { ..office.use(office.bank), kind_id: office.apostille })
    wait(3s)
    tab.click("Submit the order")
    expect tab.has_text(css("body"), "changed") and ann.send(Server.orders.mine()).is_empty()
    tab.click("Submit the order")
    expect ann.send(Server.orders.mine())[0].total == 40
  })
}

test "an order is placed once, whatever the network does" with test_tabs {
  play(() => {
    (_, ann) = (open_office(), joined("ann"))
    tick(ann, "Bank", 9)
    tab = ann.open_tab("/plan/review")
    fill_in(tab)
    tab.set_network(each(:lost_request(1), :lost_reply(1), :repeat(5s)), only: "orders/submit")
    tab.click("Submit the order")
    wait(45s)
    [placed] = ann.send(Server.orders.mine()) else panic("there should be just one")
    expect tab.address() == "/orders/{placed.id}"
  })
}

test "a stranger who has an order's address sees nothing of it" with test_tabs {
  play(() => {
    _ = open_office()
    id = order_for(joined("ann"), [("Bank", 9)])
    tab = joined("bo").open_tab("/orders/{id}")
    expect tab.is_visible("You have no order at this address.")
    tab.visit("/orders")
    expect tab.is_visible("You haven't ordered any certificates yet.")
  })
}

test "a couple withdraws an order, and starts over from its errands" with test_tabs {
  play(() => {
    (_, ann) = (open_office(), joined("ann"))
    id = order_for(ann, [("License", 4), ("Bank", 20)])
    tick(ann, "Passport", 30)
    wait(24h)
    tab = ann.open_tab("/orders/{id}")
    tab.click("Withdraw the order")
    tab.click("Withdraw")
    expect tab.is_visible("You withdrew this order on Mar 2, 2027.")
    tab.click("Put its errands back on the form")
    ann.send(Server.orders.plan_again(id))
    expect tab.texts(css(".lane strong")) == ["License", "Bank", "Passport"]
    expect ann.send(Server.errands.mine()).rows.size == 3
  })
}

test "an order from before a day's errands could share a copy keeps its copies and its fee"
    with test_tabs {
  play_on(old_data, () => {
    (desk_tab, tab) = (signed_in("admin").open_tab("/desk"), signed_in("ann").open_tab("/orders"))
    expect desk_tab.texts(css(".lines")) == ["2 Standard"]
    expect desk_tab.texts(css(".to-pay")) == ["$30.00"]
    expect tab.texts(css(".orders strong")) == ["2 Standard · $30.00"]
    desk_tab.click("Ann & Sam")
    tab.click(css(".orders a"))
    expect desk_tab.texts(css(".total")) == ["2 copies for 2 errands $30.00"]
    expect tab.texts(css(".total")) == ["2 copies for 2 errands $30.00"]

    tab.click("Withdraw the order")
    tab.click("Withdraw")
    tab.click("Put its errands back on the form")
    expect tab.address() == "/plan" and tab.texts(css(".total")) == ["1 copy for 2 errands $15.00"]
  })
}

test "a couple whose order is ready is told what to ask for and what to pay" with test_tabs {
  play(() => {
    (office, ann) = (open_office(), joined("ann"))
    id = order_for(ann, [("Visa", 20)])
    mark_as(office.clerk, id, :ready)
    tab = ann.open_tab("/orders/{id}")
    expect tab.texts(css(".news p")) == [
      "Your order is ready. Ask for {order_number.reference(id)} at the counter, where you'll pay $40.00.",
    ]
    expect not tab.is_visible("Withdraw the order")
    expect withdraw(ann, id) fails e
      and e.message == "The office has already made your copies, so please ask at the counter."
  })
}
