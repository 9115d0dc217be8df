// Restoring an order that was withdrawn.
import calls { Edit, Seen }
import tasks
import test_tabs { css }
import extra/data_table { Query }
import server/scenarios { TestClient, becomes_true, checkpoint, kill, start, wait }
import ../share/certificates { KindDetails }
import ../share/order_number { reference }
import ../share/planner { march }
import ./desk
import ./errands
import ./kinds
import ./main { old_data, play, play_in_zone, play_on }
import ./order { Progress, Status }
import ./orders
import ./own_copies
import ./scenes {
  add_copy, expect_refusal, joined, late_call, listed_for, mark_as, open_office,
  open_typical_office, order_for, progress_of, ready_order, restore, restore_call, signed_in,
  submission, tick, turn_down_as, withdraw, withdrawn_order,
}
import ./uses

with scenarios

fn names_on_form(couple: TestClient) -> List<Text> {
  couple.send(Server.errands.mine()).rows.map(row => row.name)
}

fn ids_in(clerk: TestClient, tray: Status) -> List<Text> {
  clerk.send(Server.desk.list(tray, Query {})).rows.map(row => row.id)
}

test "a restored order has its number and its place on the desk, and is only mailed when ready" {
  play(() => {
    (clerk, ann, bo) = (open_typical_office(), joined("ann"), joined("bo"))
    (id, later) = (order_for(ann, [("Passport", 8)]), order_for(bo, [("Passport", 8)]))
    (submitted, since) = (ann.send(Server.orders.one(id)), checkpoint())
    withdraw(ann, id)
    wait(24h)
    restore(ann, id)
    kill()
    start([])

    restored = ann.send(Server.orders.one(id))
    expect restored.summary.progress.status == :waiting and restored.summary.total == 15
    expect restored.summary.reference == submitted.summary.reference
    expect restored.submitted_at == submitted.submitted_at and restored.copies == submitted.copies
    expect ids_in(clerk, :waiting) == [id, later] and ids_in(clerk, :withdrawn).is_empty()
    expect clerk.send(Server.desk.workload()).copies_to_make == 2

    wait(10m)
    expect since.outgoing_calls("MAIL ann@example.com").is_empty()
    mark_as(clerk, id, :ready)
    wait(10m)
    expect since.outgoing_calls("MAIL ann@example.com").size == 1
  })
}

test "a restored order has its own plan and fees, whatever the clerk has done to the list" {
  play(() => {
    (clerk, ann) = (open_typical_office(), joined("ann"))
    id = withdrawn_order(ann, [("Passport", 8)])
    standard = clerk.send(Server.kinds.list())[0]
    dearer = KindDetails { ..standard.details(), name: "Certified", fee: 20 }
    _ = clerk.send(Server.kinds.update(standard.id, Edit.of(standard.details(), dearer)))
    for listed in clerk.send(Server.uses.list()) {
      if listed.use.name == "Passport" {
        clerk.send(Server.uses.remove(listed.id, Seen.of(listed.use)))
      }
    }

    restore(ann, id)
    restored = ann.send(Server.orders.one(id))
    expect restored.summary.lines.map(it => "{it.count} {it.kind.name}") == ["1 Standard"]
    expect restored.copies.flat_map(it => it.errands).map(it => "{it.name} {it.last_day()}")
      == ["Passport 2027-04-19"]
    expect restored.summary.total == 15
  })
}

test "errands that were put back come off the form, even if they've been changed" {
  play(() => {
    (_, ann) = (open_typical_office(), joined("ann"))
    id = withdrawn_order(ann, [("Social Security card", 3), ("House deed or mortgage", 10)])
    ann.send(Server.orders.plan_again(id))
    tick(ann, "House deed or mortgage", 18)
    tick(ann, "Green card petition", 12)
    restore(ann, id)

    restored = ann.send(Server.orders.one(id))
    expect restored.copies.flat_map(it => it.errands).map(it => "{it.name} {it.date}")
      == ["Social Security card 2027-03-03", "House deed or mortgage 2027-03-10"]
    expect restored.summary.total == 30 and names_on_form(ann) == ["Green card petition"]
  })
}

test "an errand that was ticked afresh stays on the form, and ordering it doesn't stop a restore" {
  play(() => {
    (_, ann) = (open_typical_office(), joined("ann"))
    id = withdrawn_order(ann, [("Passport", 8)])
    _ = order_for(ann, [("Passport", 8)])
    tick(ann, "Passport", 8)
    restore(ann, id)
    expect names_on_form(ann) == ["Passport"]
  })
}

test "an order isn't restored while one of its errands is in another that stands" {
  play(() => {
    (clerk, ann) = (open_typical_office(), joined("ann"))
    first = withdrawn_order(ann, [("Passport", 8)])
    ann.send(Server.orders.plan_again(first))
    second = order_for(ann, [("Passport", 9)])
    ann.send(Server.orders.plan_again(first))
    for status in [Status.ready, :collected, :ready, :waiting] {
      mark_as(clerk, second, status)
      expect_refusal(ann, first, "Passport has been ordered again, in order {reference(second)}")
    }

    is_withdrawn = each(true, false)
    if is_withdrawn { withdraw(ann, second) } else { turn_down_as(clerk, second) }
    restore(ann, first)
    if is_withdrawn {
      expect_refusal(ann, second, "Passport has been ordered again, in order {reference(first)}")
    }

    expect ids_in(clerk, :waiting) == [first]
  })
}

test "an order can be restored until its first errand's day is over, by the office's time zone" {
  // A scene starts just after 09:00 UTC on March 1. This is how long it is until March 4.
  (zone, hours) = each(("UTC0", 63), ("HST10", 73), ("LINT-14", 49))
  play_in_zone(zone, () => {
    (_, ann) = (open_typical_office(), joined("ann"))
    id = withdrawn_order(ann, [("Bank account", 3)])
    wait(1h * hours - 20m)
    restore(ann, id)
    withdraw(ann, id)
    wait(20m)
    expect_refusal(ann, id, "Bank account has a date that has passed")

    // It's the order's date that counts, and not the form's.
    ann.send(Server.orders.plan_again(id))
    tick(ann, "Bank account", 9)
    expect_refusal(ann, id, "Bank account has a date that has passed")
    expect progress_of(ann, id).status == :withdrawn and names_on_form(ann) == ["Bank account"]
  })
}

test "to another couple or a clerk, an order to restore is like one that doesn't exist" {
  play(() => {
    (clerk, ann) = (open_typical_office(), joined("ann"))
    id = withdrawn_order(ann, [("Passport", 8)])
    seen = progress_of(ann, id)
    for other in [joined("bo"), copy clerk] {
      missing = other.post_call(Server.orders.restore(Seen.of(Progress { ..seen, id: "none" })))
      for guess in [seen, Progress { ..seen, moves: 7 }] {
        reply = other.post_call(Server.orders.restore(Seen.of(guess)))
        expect reply.status() == missing.status() == 404 and reply.body == missing.body
      }
    }

    expect mark_as(clerk, id, :waiting) fails e
      and e.message == "The couple has withdrawn this order."
    expect progress_of(ann, id) == seen
  })
}

test "only a withdrawn order is restored, even if it's a clerk's own" {
  play(() => {
    clerk = open_typical_office()
    couple = if each(true, false) { joined("ann") } else { copy clerk }
    (id, junk) = (order_for(couple, [("Passport", 8)]), order_for(couple, [("Passport", 9)]))
    turn_down_as(clerk, junk)
    refusal = "Only an order that you've withdrawn can be restored."
    expect restore(couple, junk) fails e and e.message == refusal
    for status in [Status.ready, :collected, :ready, :waiting] {
      mark_as(clerk, id, status)
      expect restore(couple, id) fails e and e.message == refusal
    }

    withdraw(couple, id)
    restore(couple, id)
    expect ids_in(clerk, :waiting) == [id] and ids_in(clerk, :turned_down) == [junk]
  })
}

test "a couple who have placed 50 orders can restore one, and still can't place another" {
  play(() => {
    (_, ann) = (open_typical_office(), joined("ann"))
    ids = List.filled_by(50, _ => order_for(ann, [("Passport", 8)]))
    withdraw(ann, ids[49])
    restore(ann, ids[49])
    expect ann.send(Server.orders.mine()).count(it => it.progress.status == :waiting) == 50
    expect order_for(ann, [("Passport", 8)]) fails e
      and e.message == "One account can place up to 50 orders, so please ask at the counter."
  })
}

test "an earlier release's order is restored with its copies, and takes its errands off the form" {
  play_on(old_data, () => {
    ann = signed_in("ann")
    id = ann.send(Server.orders.mine())[0].id
    withdraw(ann, id)
    ann.send(Server.orders.plan_again(id))
    restore(ann, id)
    expect ann.send(Server.orders.one(id)).summary.total == 30 and names_on_form(ann).is_empty()
  })
}

// ## Copies that the couple already had

// Each order needs a new copy, and this errand is the only one of its kind.
const petition: (Str, Int) = ("Green card petition", 40)

// Gives the date of each errand that the order has on the couple's own copies.
fn days_on_own_copies(couple: TestClient, id: Str) -> List<Date> {
  own = couple.send(Server.orders.one(id)).copies.filter(it => not it.is_new())
  own.flat_map(it => it.errands).map(it => it.date)
}

test "a restored order books the couple's copy again, and the form plans around it" {
  play(() => {
    (_, ann) = (open_typical_office(), joined("ann"))
    _ = add_copy(ann)
    id = withdrawn_order(ann, [("Social Security card", 3), petition])
    tick(ann, "Bank account", 17)
    expect ann.send(Server.errands.mine()).copies.map(it => it.is_new()) == [false]
    restore(ann, id)
    expect listed_for(ann) == ["Standard from 2027-03-18"]
    expect ann.send(Server.errands.mine()).copies.map(it => it.is_new()) == [true]
  })
}

// The withdrawn order has the copy from March 10, and gets it back on March 24.
table Rival           | errands: List<(Str, Int)>                       | clashes: Bool {
  back_the_day_before | [("Health insurance", 2)]                       | false
  back_that_day       | [("Health insurance", 3)]                       | true
  handed_back_first   | [("Bank account", 10)]                          | false
  while_it_is_out     | [("Bank account", 11)]                          | true
  as_it_comes_back    | [("Bank account", 24)]                          | true
  the_day_after       | [("Bank account", 25)]                          | false
  kept_before         | [("House deed or mortgage", 2)]                 | true
  kept_after          | [("House deed or mortgage", 25)]                | false
  before_and_after    | [("Bank account", 2), ("Driver's license", 30)] | true
}

test "an order isn't restored if it would clash with one that has since booked its copy" {
  play(() => {
    (clerk, ann) = (open_typical_office(), joined("ann"))
    (rival, is_added) = (each(Rival.all), each(true, false))
    if is_added { _ = add_copy(ann) } else { _ = ready_order(clerk, ann, [("Bank account", 1)]) }
    id = withdrawn_order(ann, [("Social Security card", 10), petition])
    other = order_for(ann, rival.errands + [petition])
    expect days_on_own_copies(ann, other) == rival.errands.map(it => march(it.1))
    as_placed = ann.send(Server.orders.one(other))

    if rival.clashes {
      expect_refusal(ann, id, "its copy 1 is now booked for order {reference(other)}")
      withdraw(ann, other)
      restore(ann, id)
      expect_refusal(ann, other, "its copy 1 is now booked for order {reference(id)}")
    } else {
      restore(ann, id)
      expect ann.send(Server.orders.one(other)) == as_placed
    }
  })
}

test "an order that keeps a copy isn't restored ahead of one that needs it later" {
  play(() => {
    (clerk, ann) = (open_typical_office(), joined("ann"))
    _ = add_copy(ann)
    id = withdrawn_order(ann, [("House deed or mortgage", 5), petition])
    other = order_for(ann, [("Bank account", 30), petition])
    mark_as(clerk, other, :ready)
    mark_as(clerk, other, :collected)
    expect_refusal(ann, id, "its copy 1 is now booked for order {reference(other)}")
  })
}

test "an order goes back between the orders that were planned around it" {
  play(() => {
    (_, ann) = (open_typical_office(), joined("ann"))
    _ = add_copy(ann)
    ids = [2, 10, 18].map(day => order_for(ann, [("Health insurance", day), petition]))
    expect ids.flat_map(id => days_on_own_copies(ann, id)) == [march(2), march(10), march(18)]
    withdraw(ann, ids[1])
    restore(ann, ids[1])
    expect listed_for(ann) == ["Standard from 2027-03-26"]
  })
}

test "an order isn't restored if its copy is late for its errand, or has been removed" {
  play(() => {
    (clerk, ann) = (open_typical_office(), joined("ann"))
    own = if each(true, false) {
      add_copy(ann)
    } else {
      CopyId.made(ready_order(clerk, ann, [("Bank account", 1)]), 0)
    }

    id = withdrawn_order(ann, [("Passport", 8), petition])
    _ = ann.send(late_call(ann, own, 9))
    expect_refusal(ann, id, "you've said that its copy 1 isn't free until 2027-03-09")
    _ = ann.send(late_call(ann, own, 8))
    restore(ann, id)

    withdraw(ann, id)
    ann.send(Server.own_copies.remove(own))
    expect_refusal(ann, id, "you've removed its copy 1 from your list")
  })
}

test "an order that counts on another's copy is only restored while that one stands" {
  play(() => {
    (clerk, ann) = (open_typical_office(), joined("ann"))
    first = ready_order(clerk, ann, [("Bank account", 2)])
    second = withdrawn_order(ann, [("Passport", 8), petition])
    mark_as(clerk, first, :waiting)
    withdraw(ann, first)
    why = "its copy 1 was to come from order {reference(first)}, which won't be prepared"
    expect_refusal(ann, second, why)
    restore(ann, first)
    restore(ann, second)

    // The second order's booking is no bar to the order that makes the copy.
    withdraw(ann, first)
    restore(ann, first)
    withdraw(ann, second)
    turn_down_as(clerk, first)
    expect_refusal(ann, second, why)
  })
}

test "what a couple has said about an order's new copy doesn't stop it, and still holds" {
  play(() => {
    (clerk, ann) = (open_typical_office(), joined("ann"))
    id = ready_order(clerk, ann, [("Passport", 8)])
    (own, is_lost) = (CopyId.made(id, 0), each(true, false))
    _ = ann.send(late_call(ann, own, 62))
    if is_lost { ann.send(Server.own_copies.remove(own)) }
    mark_as(clerk, id, :waiting)
    withdraw(ann, id)
    restore(ann, id)
    mark_as(clerk, id, :ready)
    expect listed_for(ann) == if is_lost { [] } else { ["Standard from 2027-05-01"] }
  })
}

test "an order is restored even if the kind of the couple's copy is no longer on offer" {
  play(() => {
    (office, ann) = (open_office(), joined("ann"))
    _ = ann.send(Server.own_copies.add(office.apostille, march(1)))
    id = withdrawn_order(ann, [("Visa", 5), ("Bank", 5)])
    office.remove_use(office.visa)
    office.remove_apostille()
    restore(ann, id)
    expect days_on_own_copies(ann, id) == [march(5)] and listed_for(ann).is_empty()
  })
}

// ## People who act at once

test "if two orders want one copy at the same time, only one of them gets it" {
  play(() => {
    (clerk, ann) = (open_typical_office(), joined("ann"))
    _ = add_copy(ann)
    ids = [8, 9].map(day => withdrawn_order(ann, [("Passport", day), petition]))
    tick(ann, "Bank account", 10)
    tick(ann, petition.0, petition.1)
    racing = [
      ann.new_call(restore_call(ann, ids[0])),
      ann.new_call(restore_call(ann, ids[1])),
      ann.new_call(submission(ann)),
    ]

    replies = simulate(only: [], () => tasks.map_index(3, i => racing[i].send().status()))
    expect replies.count(status => status == 200) == ids_in(clerk, :waiting).size == 1
  })
}

test "partners who both restore an order get one, and the second is asked to look again" {
  play(() => {
    (clerk, ann) = (open_typical_office(), joined("ann"))
    id = withdrawn_order(ann, [("Passport", 8)])
    call = restore_call(ann, id)
    replies = simulate(only: [], () => tasks.map_index(2, _ => ann.post_call(call)))
    expect replies.count(reply => reply.status() == 200) == 1
    expect replies.count(reply => reply.contains("Please look again.")) == 1
    expect ids_in(clerk, :waiting) == [id] and progress_of(ann, id).moves == 2
  })
}

test "a late call doesn't undo a restore, or a second withdrawal" {
  play(() => {
    (clerk, ann) = (open_typical_office(), joined("ann"))
    id = order_for(ann, [("Passport", 8)])
    as_submitted = Seen.of(progress_of(ann, id))
    withdraw(ann, id)
    late = restore_call(ann, id)
    restore(ann, id)
    expect ann.send(Server.orders.withdraw(as_submitted)) fails e and e.code == "changed_elsewhere"
    expect clerk.send(Server.desk.mark(as_submitted, :ready)) fails e
      and e.code == "changed_elsewhere"

    withdraw(ann, id)
    expect ann.send(late) fails e and e.message == "This order has changed. Please look again."
    expect progress_of(ann, id).status == :withdrawn
  })
}

test "if one partner restores an order as the other orders its errand, it's only ordered once" {
  play(() => {
    (clerk, ann) = (open_typical_office(), joined("ann"))
    id = withdrawn_order(ann, [("Passport", 8)])
    ann.send(Server.orders.plan_again(id))
    racing = [ann.new_call(restore_call(ann, id)), ann.new_call(submission(ann))]
    replies = simulate(only: [], () => tasks.map_index(2, i => racing[i].send().status()))
    expect replies == if progress_of(ann, id).status == :waiting { [200, 400] } else { [400, 200] }
    expect ids_in(clerk, :waiting).size == 1 and names_on_form(ann).is_empty()
  })
}

test "an order and its form are restored together, even if the server crashes or its disk fails" {
  play(() => {
    (clerk, ann) = (open_typical_office(), joined("ann"))
    id = withdrawn_order(ann, [("Passport", 8)])
    ann.send(Server.orders.plan_again(id))
    (call, same_press) = (restore_call(ann, id), ann.with_header("idempotency-key", "press"))
    _ = simulate(() => same_press.post_call(call))
    expect names_on_form(ann).is_empty() == (progress_of(ann, id).status == :waiting)
    same_press.send(call)
    expect ids_in(clerk, :waiting) == [id] and names_on_form(ann).is_empty()
  })
}

// ## Through the page

test "a couple withdraws an order, restores it, and can withdraw it again" with test_tabs {
  play(() => {
    (clerk, ann) = (open_typical_office(), joined("ann"))
    id = order_for(ann, [("Passport", 8)])
    (tab, desk_tab) = (ann.open_tab("/orders/{id}"), clerk.open_tab("/desk"))
    as_submitted = tab.screen()
    wait(24h)
    for _ in 0..2 {
      expect not tab.is_visible("Restore the order")
      tab.click("Withdraw the order")
      tab.click("Withdraw")
      expect becomes_true(5s, () => not desk_tab.is_visible("Ann & Sam"))
      expect not clerk.open_tab("/desk/{id}").is_visible("Restore the order")
      tab.click("Restore the order")
      expect tab.screen() == as_submitted and tab.is_visible("Being prepared")
      expect tab.texts(css(".total")) == ["1 copy for 1 errand $15.00"]
      expect becomes_true(5s, () => desk_tab.is_visible("Ann & Sam"))
    }
  })
}

test "an order is restored once, whatever the network does" with test_tabs {
  play(() => {
    (_, ann) = (open_typical_office(), joined("ann"))
    id = withdrawn_order(ann, [("Passport", 8)])
    tab = ann.open_tab("/orders/{id}")
    tab.set_network(each(:lost_request(1), :lost_reply(1), :repeat(5s)), only: "orders/restore")
    tab.click("Restore the order")
    wait(45s)
    expect progress_of(ann, id) == Progress { id, status: :waiting, moves: 2 }
    expect tab.is_visible("Being prepared") and not tab.has_text(css("body"), "look again")
  })
}

test "the page says why an order can't be restored, and still puts its errands back"
    with test_tabs {
  play(() => {
    (_, ann) = (open_typical_office(), joined("ann"))
    id = withdrawn_order(ann, [("Bank account", 3)])
    wait(72h)
    tab = ann.open_tab("/orders/{id}")
    tab.click("Restore the order")
    expect tab.is_visible(
      "This order can't be restored, since Bank account has a date that has passed."
    )
    expect tab.is_visible("You withdrew this order on Mar 1, 2027.")
    tab.click("Put its errands back on the form")
    expect tab.address() == "/plan" and tab.value("Date for Bank account") == "2027-03-03"
  })
}

test "an order that was turned down has no button to restore it" with test_tabs {
  play(() => {
    (clerk, ann) = (open_typical_office(), joined("ann"))
    id = order_for(ann, [("Passport", 8)])
    turn_down_as(clerk, id)
    expect ann.open_tab("/orders/{id}").texts(css(".news button"))
      == ["Put its errands back on the form"]
  })
}

test "a clerk whose page missed a withdrawal and a restore is asked to look again" with test_tabs {
  play(() => {
    (clerk, ann) = (open_typical_office(), joined("ann"))
    id = order_for(ann, [("Passport", 8)])
    (tab, is_marking) = (clerk.open_tab("/desk/{id}"), each(true, false))
    if not is_marking {
      tab.click("Turn down")
      tab.type("Reason", "Junk.")
    }

    tab.set_network(:late_request(5s))
    tab.click(if is_marking { "Mark ready: Ann & Sam" } else { "Turn it down" })
    withdraw(ann, id)
    restore(ann, id)
    wait(10s)
    expect tab.is_visible("This order has changed. Please look again.")
    expect progress_of(ann, id) == Progress { id, status: :waiting, moves: 2 }

    tab.set_network(:ok)
    if not is_marking {
      // This button hasn't been refused yet, so the page stops its first press as well.
      tab.click("Cancel")
      tab.click("Mark ready: Ann & Sam")
      expect tab.has_text(css("body"), "changed") and not tab.has_text(css("body"), "clerk")
    }

    tab.click("Mark ready: Ann & Sam")
    expect progress_of(ann, id).status == :ready
  })
}

test "if a partner restores an order and withdraws it again, the first press is stopped"
    with test_tabs {
  play(() => {
    (_, ann) = (open_typical_office(), joined("ann"))
    id = withdrawn_order(ann, [("Passport", 8)])
    (tab, pause) = (ann.open_tab("/orders/{id}"), each(0s, 3s))
    restore(ann, id)
    wait(pause)
    withdraw(ann, id)
    wait(pause)
    tab.click("Restore the order")
    expect tab.has_text(css("body"), "changed") and progress_of(ann, id).status == :withdrawn
    tab.click("Restore the order")
    expect progress_of(ann, id).status == :waiting
  })
}
