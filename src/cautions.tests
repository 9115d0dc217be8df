// What a couple is cautioned about on an order's page. May 1 is day 62.
import test_tabs { BrowserTab, css }
import server/scenarios { TestClient, checkpoint, wait }
import ../share/certificates { Name, Use }
import ../share/copies { CopyId }
import ../share/order_number { reference }
import ./desk
import ./main { play, play_in_zone }
import ./orders
import ./own_copies
import ./scenes {
  add_copy, expect_refusal, joined, late_call, mark_as, open_office, open_typical_office, order_for,
  ready_order, restore, turn_down_as, withdraw, withdrawn_order,
}

with scenarios, test_tabs

// The page is left open, so this gives it time to follow a change.
fn warnings_on(tab: BrowserTab) -> List<Text> {
  wait(5s)
  tab.texts(css(".doubt"))
}

test "the warnings are sent under the name that earlier releases' pages read" {
  play(() => {
    (_, ann) = (open_office(), joined("ann"))
    reply = ann.post_call(Server.cautions.for_order(order_for(ann, [("Bank", 10)])))
    expect reply.body == `{"doubts":[],"do_last":[]}`
  })
}

test "an order warns of a copy whose own order is withdrawn or turned down, and stays as it is" {
  play(() => {
    (clerk, ann) = (open_typical_office(), joined("ann"))
    first = ready_order(clerk, ann, [("Passport", 8)])
    second = order_for(ann, [("Bank account", 62), ("Green card petition", 70)])
    (tab, as_placed) = (ann.open_tab("/orders/{second}"), ann.send(Server.orders.one(second)))
    mark_as(clerk, first, :waiting)
    expect warnings_on(tab).is_empty()

    warning = "Don't count on copy 1 for Bank account on May 1, since it was to come from order {reference(first)}"
    withdraw(ann, first)
    expect warnings_on(tab) == ["{warning}, which you've withdrawn."]
    restore(ann, first)
    expect warnings_on(tab).is_empty()
    turn_down_as(clerk, first)
    expect warnings_on(tab) == ["{warning}, which was turned down."]
    expect ann.send(Server.orders.one(second)) == as_placed
    expect tab.is_visible("Being prepared")
    expect tab.texts(css(".total")) == ["1 new copy for 2 errands $35.00"]

    withdraw(ann, second)
    expect warnings_on(tab).is_empty()
  })
}

test "an order warns of a copy that's late or removed until its errand's day is over" {
  // A scene starts just after 09:00 UTC on March 1. This is how long it is until March 11.
  (zone, hours) = each(("UTC0", 231), ("LINT-14", 217))
  play_in_zone(zone, () => {
    (clerk, ann) = (open_typical_office(), joined("ann"))
    own = add_copy(ann)
    id = order_for(ann, [("Bank account", 10), ("Green card petition", 12)])
    (tab, since) = (ann.open_tab("/orders/{id}"), checkpoint())
    on_desk = clerk.post_call(Server.desk.one(id)).body
    warning = "Don't count on copy 1 for Bank account on Mar 10, since"

    _ = ann.send(late_call(ann, own, 10))
    expect warnings_on(tab).is_empty()
    _ = ann.send(late_call(ann, own, 11))
    expect warnings_on(tab) == ["{warning} you've said that it isn't free until Mar 11."]
    expect clerk.post_call(Server.desk.one(id)).body == on_desk
    _ = ann.send(late_call(ann, own, none))
    expect warnings_on(tab).is_empty()

    ann.send(Server.own_copies.remove(own))
    expect warnings_on(tab) == ["{warning} you've removed it from your list."]
    expect clerk.post_call(Server.desk.one(id)).body == on_desk
    desk_tab = clerk.open_tab("/desk/{id}")
    expect warnings_on(desk_tab).is_empty()
    expect clerk.send(Server.cautions.for_order(id)) fails e and e.kind is :forbidden
    expect joined("bo").send(Server.cautions.for_order(id)) fails e and e.kind is :not_found

    // An open tab would ask for changes all through these days.
    tab.close()
    desk_tab.close()
    wait(1h * hours - 20m)
    later_tab = ann.open_tab("/orders/{id}")
    expect warnings_on(later_tab).size == 1
    wait(20m)
    expect warnings_on(later_tab).is_empty()
    expect since.outgoing_calls("MAIL ann@example.com").is_empty()
  })
}

test "a warning that names the longest errand fits a phone, and is printed" {
  play(() => {
    (office, ann) = (open_office(), joined("ann"))
    (own, name) = (add_copy(ann), Name("W".repeat(80)))
    office.change_use(office.bank, Use { ..office.use(office.bank), name })
    id = order_for(ann, [(name, 10), ("Visa", 12)])
    ann.send(Server.own_copies.remove(own))
    tab = ann.open_tab("/orders/{id}")
    tab.resize(390, 800)
    expect not tab.overflows_horizontally(css("html"))
    tab.set_printing(true)
    expect warnings_on(tab)
      == ["Don't count on copy 1 for {name} on Mar 10, since you've removed it from your list."]
  })
}

test "a collected order only warns of the errands that are still to come" {
  play(() => {
    (clerk, ann) = (open_typical_office(), joined("ann"))
    own = add_copy(ann)
    id = order_for(ann, [
      ("Bank account", 3),
      ("Health insurance", 10),
      ("Green card petition", 12),
    ])
    ann.send(Server.own_copies.remove(own))
    mark_as(clerk, id, :ready)
    mark_as(clerk, id, :collected)
    wait(72h)
    expect warnings_on(ann.open_tab("/orders/{id}")) == [
      "Don't count on copy 1 for Health insurance on Mar 10, since you've removed it from your list.",
    ]
  })
}

// ## Several reasons at once

// The second order has two errands on the first's copy, which is then late for the earlier one. It
// may be removed as well, and the first order is withdrawn.
fn orders_on_a_late_copy(ann: TestClient, is_removed: Bool) -> (Text, Text) {
  clerk = open_typical_office()
  first = ready_order(clerk, ann, [("Bank account", 3)])
  second = order_for(ann, [
    ("Driver's license", 10),
    ("Health insurance", 15),
    ("Green card petition", 20),
  ])
  _ = ann.send(late_call(ann, CopyId.made(first, 0), 12))
  if is_removed { ann.send(Server.own_copies.remove(:made(first, 0))) }
  mark_as(clerk, first, :waiting)
  withdraw(ann, first)
  (first, second)
}

const for_both =
  "Don't count on copy 1 for Driver's license on Mar 10 and Health insurance on Mar 15, since"

test "an order that has ended comes before a late copy, in the warnings and in a refusal" {
  play(() => {
    ann = joined("ann")
    (first, second) = orders_on_a_late_copy(ann, is_removed: false)
    from_first = "was to come from order {reference(first)}"
    expect warnings_on(ann.open_tab("/orders/{second}")) == [
      "{for_both} it {from_first}, which you've withdrawn.",
      "Don't count on copy 1 for Driver's license on Mar 10, since you've said that it isn't free until Mar 12.",
    ]

    withdraw(ann, second)
    expect_refusal(ann, second, "its copy 1 {from_first}, which won't be prepared")
    restore(ann, first)
    expect_refusal(ann, second, "you've said that its copy 1 isn't free until 2027-03-12")
  })
}

test "a removed copy comes after an order that has ended in the warnings, but before it in a refusal" {
  play(() => {
    ann = joined("ann")
    (first, second) = orders_on_a_late_copy(ann, is_removed: true)
    expect warnings_on(ann.open_tab("/orders/{second}")) == [
      "{for_both} it was to come from order {reference(first)}, which you've withdrawn.",
      "{for_both} you've removed it from your list.",
    ]

    withdraw(ann, second)
    expect_refusal(ann, second, "you've removed its copy 1 from your list")
    restore(ann, first)
    expect_refusal(ann, second, "you've removed its copy 1 from your list")
  })
}

// ## Which errand to do last

test "of two orders that have a copy on one day, the one that parts with it says to do that last" {
  play(() => {
    (clerk, ann) = (open_typical_office(), joined("ann"))
    _ = add_copy(ann)
    names: List<Text> = [each(Text("House deed or mortgage"), "Passport"), "Bank account"]
    restored = each(0, 1)
    first = withdrawn_order(ann, [(names[restored], 10), ("Green card petition", 12)])
    second = order_for(ann, [(names[1 - restored], 10), ("Green card petition", 12)])
    (parting, bank) = if restored == 0 { (first, second) } else { (second, first) }
    tab = ann.open_tab("/orders/{parting}")
    expect tab.count(css(".do-last")) == 0

    restore(ann, first)
    wait(5s)
    expect tab.texts(css("#copy-1 :is(strong, .do-last)")) == [names[0], "Do this last that day"]
    expect tab.count(css(".do-last")) == 1
    expect ann.open_tab("/orders/{bank}").count(css(".do-last")) == 0
    expect clerk.open_tab("/desk/{parting}").count(css(".do-last")) == 0

    withdraw(ann, bank)
    wait(5s)
    expect tab.count(css(".do-last")) == 0
  })
}

test "a mark that an order was planned with stays once the other order is withdrawn" {
  play(() => {
    (clerk, ann) = (open_typical_office(), joined("ann"))
    _ = add_copy(ann)
    first = order_for(ann, [("Bank account", 10), ("Green card petition", 12)])
    second = order_for(ann, [("House deed or mortgage", 10), ("Green card petition", 12)])
    withdraw(ann, first)
    for tab in [ann.open_tab("/orders/{second}"), clerk.open_tab("/desk/{second}")] {
      expect tab.texts(css("#copy-1 :is(strong, .do-last)"))
        == ["House deed or mortgage", "Do this last that day"]
    }
  })
}
