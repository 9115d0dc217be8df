// Planning with the copies that a couple already has. April 20 is day 51.
import calls { Seen }
import tasks
import test_tabs { BrowserTab, css }
import extra/data_table { Query }
import server/scenarios { TestClient, becomes_true, kill, start, wait }
import ../share/certificates { KindDetails }
import ../share/copies { PlannedCopy }
import ../share/order_number
import ../share/planner { march }
import ./desk
import ./errands
import ./main { old_data, play, play_in_zone, play_on }
import ./order { Status }
import ./orders
import ./scenes {
  add_copy, fill_in, joined, late_call, listed_for, mark_as, marriage_of, open_office,
  open_typical_office, order_for, ready_order, signed_in, submission, tick, tip_for, turn_down_as,
  withdraw,
}

with scenarios

// Gives each planned copy and its errands, as in "new: Passport".
fn routes(planned: [PlannedCopy]) -> List<Text> {
  planned.map(it => {
    whose = if it.is_new() { "new" } else { "own" }
    "{whose}: {it.errands.map(errand => errand.name).join(", ")}"
  })
}

fn plan_of(couple: TestClient) -> List<Text> { routes(couple.send(Server.errands.mine()).copies) }

// Gives the couple a copy, and a form that needs it and one more.
fn card_and_deed(couple: TestClient) -> CopyId {
  tick(couple, "Social Security card", 3)
  tick(couple, "House deed or mortgage", 10)
  add_copy(couple)
}

test "an order's copy is on the list while that's ready or collected, and free once it's back" {
  play(() => {
    (clerk, ann) = (open_typical_office(), joined("ann"))
    id = order_for(ann, [("Passport", 8)])
    expect listed_for(ann).is_empty()
    for status in [Status.ready, :collected, :ready] {
      mark_as(clerk, id, status)
      expect listed_for(ann) == ["Standard from 2027-04-20"]
    }

    tick(ann, "Bank account", 50)
    expect plan_of(ann) == ["new: Bank account"]
    tick(ann, "Bank account", 51)
    expect plan_of(ann) == ["own: Bank account"]
    expect ann.send(submission(ann)) fails e
      and e.message == "The copies that you have cover every errand, so there's nothing to order."
    expect ann.send(Server.errands.mine()).rows.size == ann.send(Server.orders.mine()).size == 1

    mark_as(clerk, id, :waiting)
    expect listed_for(ann).is_empty() and plan_of(ann) == ["new: Bank account"]
  })
}

test "a second order books the first's copy for as long as it stands, and only pays for new ones" {
  play(() => {
    (clerk, ann) = (open_typical_office(), joined("ann"))
    first = ready_order(clerk, ann, [("Bank account", 2)])
    tick(ann, "Social Security card", 20)
    tick(ann, "House deed or mortgage", 25)
    expect ann.send(submission(ann, marriage_of("Ann", 21))) fails e
      and e.message == "The wedding can't be after your first errand."
    second = ann.send(submission(ann))
    placed = clerk.send(Server.desk.one(second))
    expect routes(placed.copies) == ["own: Social Security card", "new: House deed or mortgage"]
    expect placed.summary.total == 15 and placed.summary.first_needed == march(25)
    expect clerk.send(Server.desk.workload()).copies_to_make == 1

    // The copy is at home on March 10, but is never fitted between its errands.
    mark_as(clerk, first, :waiting)
    mark_as(clerk, first, :ready)
    kill()
    start([])
    tick(ann, "Driver's license", 10)
    expect listed_for(ann) == ["Standard from 2027-04-04"]
    expect plan_of(ann) == ["new: Driver's license"]
    expect clerk.send(Server.desk.one(second)) == placed

    turn_down_as(clerk, second)
    expect listed_for(ann) == ["Standard from 2027-03-02"]
    expect plan_of(ann) == ["own: Driver's license"]
  })
}

test "a copy follows its kind when that's renamed or repriced, and leaves the list with it" {
  play(() => {
    (office, ann) = (open_office(), joined("ann"))
    mark_as(office.clerk, order_for(ann, [("Visa", 1)]), :ready)
    (was, now) = (KindDetails { name: "Apostille", fee: 40 }, KindDetails { name: "Hague", fee: 9 })
    _ = office.clerk.send(Server.kinds.update(office.apostille, Edit.of(was, now)))
    tick(ann, "Visa", 32)
    expect listed_for(ann) == ["Hague from 2027-04-01"] and plan_of(ann) == ["own: Visa"]

    office.remove_use(office.visa)
    office.clerk.send(Server.kinds.remove(office.apostille, Seen.of(now)))
    _ = office.clerk.send(Server.kinds.add(was))
    expect listed_for(ann).is_empty()
  })
}

test "a tip is refused if the copy that it waits for has gone, though the plan is the same" {
  play(() => {
    (clerk, ann) = (open_typical_office(), joined("ann"))
    id = ready_order(clerk, ann, [("Passport", 8)])
    taking = tip_for(ann, tick(ann, "Bank account", 50), 51)
    mark_as(clerk, id, :waiting)
    expect ann.send(taking) fails e and e.code == "changed_elsewhere"
    expect ann.send(Server.errands.mine()).rows[0].date == march(50)
  })
}

test "an earlier release's order is as it was on the desk, and its copy is listed if it's ready" {
  play_on(old_data, () => {
    expect listed_for(signed_in("bo")) == ["Standard from 2027-05-04"]
    expect listed_for(signed_in("ann")).is_empty()
    desk = [Status.waiting, :ready].flat_map(
      it => signed_in("admin").send(Server.desk.list(it, Query {})).rows
    )
    expect desk.map(it => "{it.couple} {it.first_needed} {it.lines[0].count} {it.total}")
      == ["Ann & Sam 2027-03-08 2 30.00", "Bo & Sam 2027-03-22 1 15.00"]
  })
}

// ## What a couple says about their copies

test "an order is first needed for its first new copy, and their own is booked until it's back" {
  play(() => {
    (clerk, ann, bo) = (open_typical_office(), joined("ann"), joined("bo"))
    _ = card_and_deed(ann)
    expect plan_of(ann) == ["own: Social Security card", "new: House deed or mortgage"]
    _ = ann.send(submission(ann))
    _ = order_for(bo, [("Passport", 5)], name: "Bo")
    desk = clerk.send(Server.desk.list(:waiting, Query {})).rows
    expect desk.map(it => "{it.couple} {it.first_needed} {it.lines[0].count} {it.total}")
      == ["Bo & Sam 2027-03-05 1 15.00", "Ann & Sam 2027-03-10 1 15.00"]
    workload = clerk.send(Server.desk.workload())
    expect workload.copies_to_make == 2 and workload.urgent == 1

    expect listed_for(ann) == ["Standard from 2027-03-18"]
    tick(ann, "Bank account", 17)
    expect plan_of(ann) == ["new: Bank account"]
    tick(ann, "Bank account", 18)
    expect plan_of(ann) == ["own: Bank account"]
  })
}

test "an order that's withdrawn or turned down releases their copy for the same plan" {
  play(() => {
    (clerk, ann) = (open_typical_office(), joined("ann"))
    _ = card_and_deed(ann)
    shown = ann.send(Server.errands.mine()).copies
    id = ann.send(submission(ann))
    if each(true, false) { withdraw(ann, id) } else { turn_down_as(clerk, id) }

    expect listed_for(ann) == ["Standard from 2027-03-01"]
    ann.send(Server.orders.plan_again(id))
    expect ann.send(Server.errands.mine()).copies == shown
    expect ann.send(Server.orders.one(ann.send(submission(ann)))).summary.total == 15
  })
}

test "a copy that a standing order keeps isn't listed" {
  play(() => {
    (clerk, ann) = (open_typical_office(), joined("ann"))
    kept = add_copy(ann)
    id = order_for(ann, [("Pension or life insurance", 5), ("Green card petition", 12)])
    summary = ann.send(Server.orders.one(id)).summary
    expect summary.lines.map(it => "{it.count} {it.kind.name}") == ["1 Extended"]
    expect summary.total == 35 and summary.first_needed == march(12)
    expect listed_for(ann).is_empty()
    expect ann.send(late_call(ann, kept, 90)) fails e and e.kind is :not_found

    mark_as(clerk, id, :ready)
    mark_as(clerk, id, :collected)
    tick(ann, "Bank account", 93)
    expect listed_for(ann).is_empty() and plan_of(ann) == ["new: Bank account"]
  })
}

test "a copy can be late, but never early, and once it's removed it stays so" {
  play(() => {
    (clerk, ann) = (open_typical_office(), joined("ann"))
    order_id = ready_order(clerk, ann, [("Passport", 8)])
    (id, placed) = (CopyId.made(order_id, 0), ann.send(Server.orders.one(order_id)))
    for (day, free) in [(some(62), "05-01"), (32, "04-20"), (731, "02-28"), (none, "04-20")] {
      _ = ann.send(late_call(ann, id, day))
      expect listed_for(ann) == ["Standard from {if day == 731 { 2029 } else { 2027 }}-{free}"]
    }

    ann.send(Server.own_copies.remove(id))
    expect ann.send(Server.orders.one(order_id)) == placed
    mark_as(clerk, order_id, :waiting)
    mark_as(clerk, order_id, :ready)
    kill()
    start([])
    tick(ann, "Bank account", 62)
    expect listed_for(ann).is_empty() and plan_of(ann) == ["new: Bank account"]
  })
}

test "the list holds 20 added copies, each of a kind on offer and free within 730 days" {
  play(() => {
    (clerk, ann) = (open_typical_office(), joined("ann"))
    made = CopyId.made(ready_order(clerk, ann, [("Passport", 8)]), 0)
    too_far = "Choose a date in the next two years."
    expect add_copy(ann, 732) fails e and e.message == too_far
    expect ann.send(late_call(ann, made, 732)) fails e and e.message == too_far
    expect ann.send(Server.own_copies.add("gone", march(1))) fails e
      and e.message == "That kind is no longer on offer. Choose another."

    added = List.filled_by(20, i => add_copy(ann, if i == 0 { -400 } else { 731 }))
    expect add_copy(ann) fails e
      and e.message == "Your list can hold up to 20 copies from elsewhere."
    expect listed_for(ann).size == 21

    // A copy that has left the list makes room, whether it was removed or is to be kept.
    ann.send(Server.own_copies.remove(added[5]))
    _ = order_for(ann, [("Pension or life insurance", 5), ("Green card petition", 12)])
    _ = (add_copy(ann), add_copy(ann))
    expect add_copy(ann) fails e and e.kind is :invalid
  })
}

test "to another couple or a clerk, a couple's copy is like one that doesn't exist" {
  play(() => {
    (clerk, ann) = (open_typical_office(), joined("ann"))
    ids = [CopyId.made(ready_order(clerk, ann, [("Passport", 8)]), 0), add_copy(ann)]
    before = ann.send(Server.errands.mine())
    for other in [joined("bo"), clerk] {
      missing = other.post_call(Server.own_copies.remove(:added("none")))
      for id in ids {
        for reply in [
          other.post_call(late_call(other, id, 90)),
          other.post_call(late_call(other, id, 900)),
          other.post_call(Server.own_copies.remove(id)),
        ] {
          expect reply.status() == missing.status() == 404 and reply.body == missing.body
        }
      }

      tick(other, "Bank account", 90)
      expect listed_for(other).is_empty() and plan_of(other) == ["new: Bank account"]
    }

    expect ann.send(Server.errands.mine()) == before
  })
}

test "an order that's placed on a late copy doesn't give a clerk the date that the couple gave" {
  play(() => {
    (clerk, ann) = (open_typical_office(), joined("ann"))
    _ = ann.send(late_call(ann, CopyId.made(ready_order(clerk, ann, [("Passport", 8)]), 0), 56))
    id = order_for(ann, [("Bank account", 62), ("Green card petition", 70)])
    sent = clerk.post_call(Server.desk.one(id))
    expect sent.contains("2027-05-01") and not sent.contains("2027-04-25")
    expect routes(clerk.send(Server.desk.one(id)).copies)
      == ["own: Bank account", "new: Green card petition"]
  })
}

// ## Partners who act at once

test "if one partner removes a copy as the other submits, the order is as shown or is refused" {
  play(() => {
    (_, ann) = (open_typical_office(), joined("ann"))
    id = card_and_deed(ann)
    racing = [ann.new_call(submission(ann)), ann.new_call(Server.own_copies.remove(id))]
    replies = simulate(only: [], () => tasks.map_index(2, i => racing[i].send()))
    expect replies[1].status() == 200 and listed_for(ann).is_empty()
    totals = ann.send(Server.orders.mine()).map(it => it.total)
    if replies[0].status() == 200 {
      expect totals == [15]
    } else {
      expect totals.is_empty() and replies[0].contains("Please look again.")
      expect plan_of(ann) == ["new: Social Security card", "new: House deed or mortgage"]
    }
  })
}

test "a date that arrives late doesn't undo the one that a partner has given" {
  play(() => {
    (_, ann) = (open_office(), joined("ann"))
    id = add_copy(ann)
    stale = late_call(ann, id, 10)
    _ = ann.send(late_call(ann, id, 20))
    expect ann.send(stale) fails e and e.code == "changed_elsewhere"
    expect listed_for(ann) == ["Standard from 2027-03-20"]
  })
}

test "partners who both submit a plan that uses their copy get one order" {
  play(() => {
    (_, ann) = (open_typical_office(), joined("ann"))
    _ = card_and_deed(ann)
    call = submission(ann)
    replies = simulate(only: [], () => tasks.map_index(2, _ => ann.post_call(call).status()))
    expect replies.sorted() == [200, 400] and ann.send(Server.orders.mine()).size == 1
  })
}

test "partners who both add a copy to a list with room for one get one" {
  play(() => {
    (office, ann) = (open_office(), joined("ann"))
    for _ in 0..19 { _ = add_copy(ann) }
    call = Server.own_copies.add(office.standard, march(1))
    replies = simulate(only: [], () => tasks.map_index(2, _ => ann.post_call(call).status()))
    expect replies.sorted() == [200, 400] and listed_for(ann).size == 20
  })
}

// ## Through the page

test "a tip waits for their copy, and there's then a plan to print and nothing to order"
    with test_tabs {
  play(() => {
    (clerk, ann) = (open_typical_office(), joined("ann"))
    id = ready_order(clerk, ann, [("Passport", 8)])
    tick(ann, "Bank account", 50)
    tab = ann.open_tab("/plan")
    expect tab.texts(css(".total")) == ["1 copy for 1 errand $15.00"]
    expect tab.count(css(".lane")) == 1 and tab.count(css(".already")) == 0
    tab.click("Move Bank account to Apr 20")
    expect tab.texts(css(".already, .origin"))
      == ["Already yours", "From order {order_number.reference(id)}, copy 1"]
    expect tab.texts(css(".order-lines li"))
      == ["Uses 1 copy that you already have No charge", "0 new copies for 1 errand $0.00"]

    nothing = "Your copies cover every errand, so there's nothing to order."
    for address in ["/plan/review", "/plan"] {
      tab.visit(address)
      expect tab.is_visible(nothing) and tab.is_visible("Print the plan")
      expect not tab.is_visible("Review and order") and not tab.is_visible("Submit the order")
    }

    tab.set_printing(true)
    expect tab.is_visible("Already yours") and tab.is_visible("Apr 20, back the same day")
    expect not tab.is_visible("Your errands") and not tab.is_visible("Print the plan")
    tab.set_printing(false)

    // An errand with no date may still need a copy.
    tab.click("Passport")
    expect not tab.is_visible(nothing) and tab.is_disabled("Review and order")
    tab.click("Passport")

    mark_as(clerk, id, :waiting)
    expect becomes_true(5s, () => tab.texts(css(".total")) == ["1 copy for 1 errand $15.00"])
    expect not tab.is_visible(nothing) and tab.is_enabled("Review and order")
  })
}

const check_your_copy = "This plan counts on 1 copy that you already have, so please check that you'll have it. On the form, remove any copy that's gone, or say that it's late."

const books_nothing = "This plan books nothing, so we'll go on offering these copies as free."

test "a plan with nothing to order books nothing, so the next asks them to check their copy"
    with test_tabs {
  play(() => {
    (_, ann) = (open_typical_office(), joined("ann"))
    _ = add_copy(ann)
    tick(ann, "House deed or mortgage", 3)
    tab = ann.open_tab("/plan")
    expect tab.is_visible(books_nothing)
    tab.set_printing(true)
    expect tab.is_visible(books_nothing)
    tab.close()

    wait(72h)
    later_tab = ann.open_tab("/plan")
    later_tab.click("House deed or mortgage")
    tick(ann, "Bank account", 10)
    tick(ann, "Green card petition", 10)
    for (total, is_asked) in [
      ("1 new copy for 2 errands $35.00", true),
      ("2 copies for 2 errands $50.00", false),
    ] {
      if not is_asked {
        later_tab.click("Remove Standard copy 1")
        later_tab.click("Remove")
      }

      for address in ["/plan/review", "/plan"] {
        later_tab.visit(address)
        expect later_tab.texts(css(".total")) == [total]
        expect later_tab.is_visible(check_your_copy) == is_asked
        expect not later_tab.is_visible(books_nothing)
      }
    }
  })
}

test "any plan that uses their copies asks them to check, and any with no order says so"
    with test_tabs {
  set_time_limit(2m)
  play(() => {
    (clerk, ann) = (open_typical_office(), joined("ann"))
    (has_made, added_day) = (each(false, true), each(1, 20))
    if has_made { _ = ready_order(clerk, ann, [("Bank account", 1)]) }
    _ = add_copy(ann, added_day)
    tick(ann, "Passport", 8)
    tick(ann, "Health insurance", each(9, 0, 60))

    tab = ann.open_tab("/plan")
    for address in ["/plan", "/plan/review"] {
      tab.visit(address)
      used = tab.count(css(".already"))
      is_covered = tab.is_visible("Print the plan")
      for is_printed in [true, false] {
        tab.set_printing(is_printed)
        expect tab.has_text(css("main"), "please check that you'll have") == (used > 0)
        expect tab.has_text(css("main"), "This plan counts on {used} cop") == (used > 0)
        expect tab.is_visible(books_nothing) == is_covered
      }
    }
  })
}

test "an errand that shares its day with an earlier order's is done last" with test_tabs {
  play(() => {
    (clerk, ann) = (open_typical_office(), joined("ann"))
    _ = ready_order(clerk, ann, [("Bank account", 8)])
    standard = clerk.send(Server.kinds.list())[0]
    dearer = KindDetails { ..standard.details(), name: "Certified", fee: 20 }
    _ = clerk.send(Server.kinds.update(standard.id, Edit.of(standard.details(), dearer)))

    tick(ann, "Passport", 9)
    tab = ann.open_tab("/plan")
    expect tab.count(css(".already")) == 1 and tab.count(css(".do-last, .track .at-home")) == 0
    tab.type("Date for Passport", "2027-03-08")
    expect tab.texts(css("#copy-1 :is(h3, .already, .do-last)"))
      == ["Copy 1 Certified", "Already yours", "Do this last that day"]

    tab.click("Driver's license")
    tab.type("Date for Driver's license", "2027-03-09")
    expect tab.texts(css(".total")) == ["1 new copy for 2 errands $20.00"]
    tab.click("Military spouse benefits")
    tab.type("Date for Military spouse benefits", "2027-03-02")
    expect tab.texts(css(".order-lines li")) == [
      "1 × Certified at $20.00 $20.00",
      "1 × Extended at $35.00 $35.00",
      "Uses 1 copy that you already have No charge",
      "2 new copies for 3 errands $55.00",
    ]

    id = ann.send(submission(ann))
    expect ann.open_tab("/orders/{id}").texts(css("#copy-2 .do-last")) == ["Do this last that day"]
  })
}

test "a clerk sees just the copy that an order uses, marked as not to be made" with test_tabs {
  play(() => {
    (clerk, ann) = (open_typical_office(), joined("ann"))
    _ = (add_copy(ann, 90), card_and_deed(ann))
    id = ann.send(submission(ann))
    tab = clerk.open_tab("/desk")
    expect tab.texts(css(".needed, .lines, .to-pay")) == ["Mar 10, 2027", "1 Standard", "$15.00"]
    tab.click("Ann & Sam")
    expect tab.texts(css(".lane :is(h3, .already, .origin)"))
      == ["Copy 1 Standard", "Already theirs, not to be made", "From elsewhere", "Copy 2 Standard"]
    expect tab.texts(css(".order-lines li")) == [
      "1 × Standard at $15.00 $15.00",
      "Uses 1 copy that the couple already has No charge",
      "1 new copy for 2 errands $15.00",
    ]

    expect ann.open_tab("/orders/{id}").texts(css(".already")) == ["Already yours"]
  })
}

test "if a partner removes a copy during the review, the couple looks again" with test_tabs {
  play(() => {
    (_, ann) = (open_typical_office(), joined("ann"))
    id = card_and_deed(ann)
    tab = ann.open_tab("/plan/review")
    fill_in(tab)
    ann.send(Server.own_copies.remove(id))
    wait(each(0s, 3s))
    tab.click("Submit the order")
    expect tab.has_text(css("body"), "changed") and ann.send(Server.orders.mine()).is_empty()
    expect becomes_true(5s, () => tab.texts(css(".total")) == ["2 copies for 2 errands $30.00"])
  })
}

fn rows_on(tab: BrowserTab) -> List<Text> { tab.texts(css(".own-copies .titled > *")) }

test "a couple adds copies, which are free today unless they say otherwise" with test_tabs {
  play_in_zone("HST10", () => {
    (_, ann) = (open_typical_office(), joined("ann"))
    tick(ann, "Bank account", 0)
    tab = ann.open_tab("/plan")
    expect tab.is_visible("Copies you already have") and rows_on(tab).is_empty()
    tab.click("Add a copy from elsewhere")
    expect tab.value("Free from") == "2027-02-28"
    tab.type("Its kind", "Standard")
    tab.click("Save")
    tab.click("Add a copy from elsewhere")
    tab.type("Its kind", "Apostille")
    tab.type("Free from", "2028-01-05")
    tab.click("Save")
    expect rows_on(tab) == [
      "Standard", "From elsewhere", "Free today",
      "Apostille", "From elsewhere", "Free from Jan 5, 2028",
    ]

    expect tab.texts(css(".lane h3, .already")) == ["Copy 1 Standard", "Already yours"]
    tab.resize(390, 800)
    expect tab.texts(css(".running-total")) == ["See your 1 copy · $0.00"]

    for _ in 0..18 { _ = add_copy(ann) }
    tab.click("Add a copy from elsewhere")
    tab.type("Its kind", "Standard")
    tab.click("Save")
    expect tab.is_visible("Your list can hold up to 20 copies from elsewhere.")
  })
}

fn say_late(tab: BrowserTab, date: Str) {
  tab.click("It's late: Standard copy 1")
  tab.type("Not free until", date)
  tab.click("Save")
}

test "a couple says that a copy is late and then lost, and its order's page stays as it was"
    with test_tabs {
  play(() => {
    (clerk, ann) = (open_typical_office(), joined("ann"))
    id = ready_order(clerk, ann, [("Passport", 8)])
    tick(ann, "Bank account", 56)
    (tab, order_tab) = (ann.open_tab("/plan"), ann.open_tab("/orders/{id}"))
    as_ordered = order_tab.screen()
    expect rows_on(tab)
      == ["Standard", "From order {order_number.reference(id)}, copy 1", "Free from Apr 20"]

    say_late(tab, "2027-05-01")
    expect tab.texts(css(".free")) == ["Free from May 1, as you said"]
    expect tab.texts(css(".total")) == ["1 copy for 1 errand $15.00"]
    tab.click("Move Bank account to May 1")
    expect tab.texts(css(".total")) == ["0 new copies for 1 errand $0.00"]
    order_tab.reload()
    expect order_tab.screen() == as_ordered

    say_late(tab, "2027-04-01")
    expect tab.texts(css(".free")) == ["Free from Apr 20, though you said Apr 1"]
    tab.click("It's late: Standard copy 1")
    expect tab.value("Not free until") == "2027-04-01"
    tab.click("Clear the date")
    expect tab.texts(css(".free")) == ["Free from Apr 20"]

    tab.click("Remove Standard copy 1")
    tab.click("Remove")
    expect rows_on(tab).is_empty() and tab.texts(css(".total")) == ["1 copy for 1 errand $15.00"]
    order_tab.reload()
    expect order_tab.screen() == as_ordered
  })
}

test "a late copy's date is cleared whatever its field holds" with test_tabs {
  play(() => {
    (_, ann) = (open_typical_office(), joined("ann"))
    _ = ann.send(late_call(ann, add_copy(ann), 20))
    tab = ann.open_tab("/plan")
    tab.click("It's late: Standard copy 1")
    tab.press_in("Not free until", each("backspace", "0", "up"))
    tab.click("Clear the date")
    expect tab.texts(css(".free")) == ["Free today"] and tab.count(css("dialog[open]")) == 0
  })
}

test "only a clerk is warned that their account's copies may be another couple's" with test_tabs {
  play(() => {
    (clerk, is_clerk) = (open_typical_office(), each(true, false))
    user = if is_clerk { copy clerk } else { joined("ann") }
    _ = ready_order(clerk, user, [("Passport", 8)])
    expect user.open_tab("/plan").has_text(css("main"), "another couple") == is_clerk
  })
}
