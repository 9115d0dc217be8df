// Restoring an order that was withdrawn. A scene starts on March 1, 2027, which is day 1.
import calls { Edit, ExportCall, Seen }
import tasks
import extra/data_table { Query }
import server/scenarios { TestClient, checkpoint, kill, start, wait }
import ../share/certificates { KindDetails }
import ../share/order_number { reference }
import ../share/planner { march }
import ./account { joined, signed_in }
import ./desk { mark_as, progress_of, turn_down_as }
import ./errands
import ./kinds
import ./main { old_data, play, play_in_zone, play_on }
import ./order { Progress, Status }
import ./orders { marriage_of, submission }
import ./own_copies { put_on }
import ./typical_list { open_typical_office, use_named }
import ./uses

with scenarios

// Orders these uses from the typical list, and whatever else is on the form.
fn order_of(couple: TestClient, ticked: [(Str, Int)]) -> Text {
  for (name, day) in ticked { put_on(couple, name, day) }
  couple.send(submission(couple, marriage_of("Ann", -1)))
}

fn withdraw(couple: TestClient, id: Str) {
  couple.send(Server.orders.withdraw(Seen.of(progress_of(couple, id))))
}

fn withdrawn_order_of(couple: TestClient, ticked: [(Str, Int)]) -> Text {
  id = order_of(couple, ticked)
  withdraw(couple, id)
  id
}

// The call that a couple's page would make for the order as it stands now.
fn restore_call(couple: TestClient, id: Str) -> ExportCall<()> {
  Server.orders.restore(Seen.of(progress_of(couple, id)))
}

fn restore(couple: TestClient, id: Str) { couple.send(restore_call(couple, id)) }

// Also checks that the refusal changes nothing.
fn expect_refusal(couple: TestClient, id: Str, why: Str) {
  (form, placed) = (couple.send(Server.errands.mine()), couple.send(Server.orders.mine()))
  expect restore(couple, id) fails e and e.message == "This order can't be restored, since {why}."
  expect couple.send(Server.errands.mine()) == form and couple.send(Server.orders.mine()) == placed
}

fn names_on_form(couple: TestClient) -> List<Text> {
  couple.send(Server.errands.mine()).rows.map(row => row.name)
}

fn ids_in(clerk: TestClient, tray: Status) -> List<Text> {
  clerk.send(Server.desk.list(tray, Query {})).rows.map(row => row.id)
}

test "a restored order has its number and its place on the desk, and is only mailed when ready" {
  play(() => {
    (clerk, ann, bo) = (open_typical_office(), joined("ann"), joined("bo"))
    (id, later) = (order_of(ann, [("Passport", 8)]), order_of(bo, [("Passport", 8)]))
    (submitted, since) = (ann.send(Server.orders.one(id)), checkpoint())
    withdraw(ann, id)
    wait(24h)
    restore(ann, id)
    kill()
    start([])

    restored = ann.send(Server.orders.one(id))
    expect restored.summary.progress.status == :waiting and restored.summary.total == 15
    expect restored.summary.reference == submitted.summary.reference
    expect restored.submitted_at == submitted.submitted_at and restored.copies == submitted.copies
    expect ids_in(clerk, :waiting) == [id, later] and ids_in(clerk, :withdrawn).is_empty()
    expect clerk.send(Server.desk.workload()).copies_to_make == 2

    wait(10m)
    expect since.outgoing_calls("MAIL ann@example.com").is_empty()
    mark_as(clerk, id, :ready)
    wait(10m)
    expect since.outgoing_calls("MAIL ann@example.com").size == 1
  })
}

test "a restored order has its own plan and fees, whatever the clerk has done to the list" {
  play(() => {
    (clerk, ann) = (open_typical_office(), joined("ann"))
    id = withdrawn_order_of(ann, [("Passport", 8)])
    standard = clerk.send(Server.kinds.list())[0]
    dearer = KindDetails { ..standard.details(), name: "Certified", fee: 20 }
    _ = clerk.send(Server.kinds.update(standard.id, Edit.of(standard.details(), dearer)))
    for listed in clerk.send(Server.uses.list()) {
      if listed.use.name == "Passport" {
        clerk.send(Server.uses.remove(listed.id, Seen.of(listed.use)))
      }
    }

    restore(ann, id)
    restored = ann.send(Server.orders.one(id))
    expect restored.summary.lines.map(it => "{it.count} {it.kind.name}") == ["1 Standard"]
    expect restored.copies.flat_map(it => it.errands).map(it => "{it.name} {it.last_day()}")
      == ["Passport 2027-04-19"]
    expect restored.summary.total == 15
  })
}

test "errands that were put back come off the form, even if they've been changed" {
  play(() => {
    (_, ann) = (open_typical_office(), joined("ann"))
    id = withdrawn_order_of(ann, [("Social Security card", 3), ("House deed or mortgage", 10)])
    ann.send(Server.orders.plan_again(id))
    put_on(ann, "House deed or mortgage", 18)
    put_on(ann, "Green card petition", 12)
    restore(ann, id)

    restored = ann.send(Server.orders.one(id))
    expect restored.copies.flat_map(it => it.errands).map(it => "{it.name} {it.date}")
      == ["Social Security card 2027-03-03", "House deed or mortgage 2027-03-10"]
    expect restored.summary.total == 30 and names_on_form(ann) == ["Green card petition"]
  })
}

test "an errand that was ticked afresh stays on the form, and ordering it doesn't stop a restore" {
  play(() => {
    (_, ann) = (open_typical_office(), joined("ann"))
    id = withdrawn_order_of(ann, [("Passport", 8)])
    _ = order_of(ann, [("Passport", 8)])
    put_on(ann, "Passport", 8)
    restore(ann, id)
    expect names_on_form(ann) == ["Passport"]
  })
}

test "an order isn't restored while one of its errands is in another that stands" {
  play(() => {
    (clerk, ann) = (open_typical_office(), joined("ann"))
    first = withdrawn_order_of(ann, [("Passport", 8)])
    ann.send(Server.orders.plan_again(first))
    second = order_of(ann, [("Passport", 9)])
    ann.send(Server.orders.plan_again(first))
    for status in [Status.ready, :collected, :ready, :waiting] {
      mark_as(clerk, second, status)
      expect_refusal(ann, first, "Passport has been ordered again, in order {reference(second)}")
    }

    is_withdrawn = each(true, false)
    if is_withdrawn { withdraw(ann, second) } else { turn_down_as(clerk, second) }
    restore(ann, first)
    if is_withdrawn {
      expect_refusal(ann, second, "Passport has been ordered again, in order {reference(first)}")
    }

    expect ids_in(clerk, :waiting) == [first]
  })
}

test "an order can be restored until its first errand's day is over, by the office's time zone" {
  // A scene starts just after 09:00 UTC on March 1. This is how long it is until March 4.
  (zone, hours) = each(("UTC0", 63), ("HST10", 73), ("LINT-14", 49))
  play_in_zone(zone, () => {
    (_, ann) = (open_typical_office(), joined("ann"))
    id = withdrawn_order_of(ann, [("Bank account", 3)])
    wait(1h * hours - 20m)
    restore(ann, id)
    withdraw(ann, id)
    wait(20m)
    expect_refusal(ann, id, "Bank account has a date that has passed")

    // It's the order's date that counts, and not the form's.
    ann.send(Server.orders.plan_again(id))
    put_on(ann, "Bank account", 9)
    expect_refusal(ann, id, "Bank account has a date that has passed")
    expect progress_of(ann, id).status == :withdrawn and names_on_form(ann) == ["Bank account"]
  })
}

test "to another couple or a clerk, an order to restore is like one that doesn't exist" {
  play(() => {
    (clerk, ann) = (open_typical_office(), joined("ann"))
    id = withdrawn_order_of(ann, [("Passport", 8)])
    seen = progress_of(ann, id)
    for other in [joined("bo"), copy clerk] {
      missing = other.post_call(Server.orders.restore(Seen.of(Progress { ..seen, id: "none" })))
      for guess in [seen, Progress { ..seen, moves: 7 }] {
        reply = other.post_call(Server.orders.restore(Seen.of(guess)))
        expect reply.status() == missing.status() == 404 and reply.body == missing.body
      }
    }

    expect mark_as(clerk, id, :waiting) fails e
      and e.message == "The couple has withdrawn this order."
    expect progress_of(ann, id) == seen
  })
}

test "only a withdrawn order is restored, even if it's a clerk's own" {
  play(() => {
    clerk = open_typical_office()
    couple = if each(true, false) { joined("ann") } else { copy clerk }
    (id, junk) = (order_of(couple, [("Passport", 8)]), order_of(couple, [("Passport", 9)]))
    turn_down_as(clerk, junk)
    refusal = "Only an order that you've withdrawn can be restored."
    expect restore(couple, junk) fails e and e.message == refusal
    for status in [Status.ready, :collected, :ready, :waiting] {
      mark_as(clerk, id, status)
      expect restore(couple, id) fails e and e.message == refusal
    }

    withdraw(couple, id)
    restore(couple, id)
    expect ids_in(clerk, :waiting) == [id] and ids_in(clerk, :turned_down) == [junk]
  })
}

test "a couple who have placed 50 orders can restore one, and still can't place another" {
  play(() => {
    (_, ann) = (open_typical_office(), joined("ann"))
    ids = List.filled_by(50, _ => order_of(ann, [("Passport", 8)]))
    withdraw(ann, ids[49])
    restore(ann, ids[49])
    expect ann.send(Server.orders.mine()).count(it => it.progress.status == :waiting) == 50
    expect order_of(ann, [("Passport", 8)]) fails e
      and e.message == "One account can place up to 50 orders, so please ask at the counter."
  })
}

test "an earlier release's order is restored with its copies, and takes its errands off the form" {
  play_on(old_data, () => {
    ann = signed_in("ann")
    id = ann.send(Server.orders.mine())[0].id
    withdraw(ann, id)
    ann.send(Server.orders.plan_again(id))
    restore(ann, id)
    expect ann.send(Server.orders.one(id)).summary.total == 30 and names_on_form(ann).is_empty()
  })
}

// ## People who act at once

test "partners who both restore an order get one, and the second is asked to look again" {
  play(() => {
    (clerk, ann) = (open_typical_office(), joined("ann"))
    id = withdrawn_order_of(ann, [("Passport", 8)])
    call = restore_call(ann, id)
    replies = simulate(only: [], () => tasks.map_index(2, _ => ann.post_call(call)))
    expect replies.count(reply => reply.status() == 200) == 1
    expect replies.count(reply => reply.contains("Please look again.")) == 1
    expect ids_in(clerk, :waiting) == [id] and progress_of(ann, id).moves == 2
  })
}

test "a late call doesn't undo a restore, or a second withdrawal" {
  play(() => {
    (clerk, ann) = (open_typical_office(), joined("ann"))
    id = order_of(ann, [("Passport", 8)])
    as_submitted = Seen.of(progress_of(ann, id))
    withdraw(ann, id)
    late = restore_call(ann, id)
    restore(ann, id)
    expect ann.send(Server.orders.withdraw(as_submitted)) fails e and e.code == "changed_elsewhere"
    expect clerk.send(Server.desk.mark(as_submitted, :ready)) fails e
      and e.code == "changed_elsewhere"

    withdraw(ann, id)
    expect ann.send(late) fails e and e.message == "This order has changed. Please look again."
    expect progress_of(ann, id).status == :withdrawn
  })
}

test "if one partner restores an order as the other orders its errand, it's only ordered once" {
  play(() => {
    (clerk, ann) = (open_typical_office(), joined("ann"))
    id = withdrawn_order_of(ann, [("Passport", 8)])
    ann.send(Server.orders.plan_again(id))
    racing = [ann.new_call(restore_call(ann, id)), ann.new_call(submission(ann))]
    replies = simulate(only: [], () => tasks.map_index(2, i => racing[i].send().status()))
    expect replies == if progress_of(ann, id).status == :waiting { [200, 400] } else { [400, 200] }
    expect ids_in(clerk, :waiting).size == 1 and names_on_form(ann).is_empty()
  })
}

test "an order and its form are restored together, even if the server crashes or its disk fails" {
  play(() => {
    (clerk, ann) = (open_typical_office(), joined("ann"))
    id = withdrawn_order_of(ann, [("Passport", 8)])
    ann.send(Server.orders.plan_again(id))
    (call, same_press) = (restore_call(ann, id), ann.with_header("idempotency-key", "press"))
    _ = simulate(() => same_press.post_call(call))
    expect names_on_form(ann).is_empty() == (progress_of(ann, id).status == :waiting)
    same_press.send(call)
    expect ids_in(clerk, :waiting) == [id] and names_on_form(ann).is_empty()
  })
}
