// A couple's scenes with an order, through the page. orders.tests calls the server directly.
import test_tabs { css }
import server/scenarios { wait }
import ../share/certificates { Use }
import ../share/order_number
import ./errands
import ./main { old_data, play, play_on }
import ./orders
import ./scenes { fill_in, joined, mark_as, open_office, order_for, signed_in, tick, withdraw }

with scenarios, test_tabs

test "a couple reviews their order, submits it and finds it again" {
  play(() => {
    (_, ann) = (open_office(), joined("ann"))
    tick(ann, "Visa", 9)
    tick(ann, "Passport", 20)
    tick(ann, "Bank", 22)
    tab = ann.open_tab("/")
    tab.click("Review and order")
    fill_in(tab)
    tab.type("Anything the clerk should know", "Lee was Li on the license.")
    tab.click("Submit the order")

    id = ann.send(Server.orders.mine())[0].id
    expect tab.address() == "/orders/{id}" and tab.texts(css("h1")) == ["Ann Lee & Sam Roy"]
    expect tab.texts(css(".facts dd")) == [
      "Mar 9, 2027",
      "Feb 14, 2027",
      "Mar 1, 2027",
      "ann@example.com",
      "Lee was Li on the license.",
    ]
    expect tab.texts(css(".lane strong")) == ["Visa", "Passport", "Bank"]
    expect tab.texts(css(".total")) == ["3 copies for 3 errands $70.00"]

    tab.click("Your orders")
    expect tab.texts(css(".orders strong")) == ["2 Standard, 1 Apostille · $70.00"]
    expect tab.texts(css(".orders small")) == ["First needed Mar 9, 2027"]
    expect tab.is_visible("Order {order_number.reference(id)}") and tab.is_visible("Being prepared")
  })
}

test "the form says what's left to do before it can be ordered" {
  play(() => {
    (_, ann) = (open_office(), joined("ann"))
    tick(ann, "Visa", 9)
    tick(ann, "Bank", -3)
    tab = ann.open_tab("/plan")
    expect tab.is_visible("Before you order, date or remove Bank.")
      and tab.is_disabled("Review and order")
    tab.visit("/plan/review")
    fill_in(tab)
    tab.type("Wedding date", "0027-02-14")
    tab.click("Submit the order")
    expect tab.is_visible("Enter the year in full.")
    fill_in(tab)
    tab.click("Submit the order")
    expect tab.is_visible("Bank has a date that has passed.")
    expect tab.value("One spouse's full name") == "Ann Lee"
  })
}

test "a change that arrives during the review stops the first press" {
  play(() => {
    (office, ann) = (open_office(), joined("ann"))
    tick(ann, "Bank", 9)
    tab = ann.open_tab("/plan/review")
    fill_in(tab)
    office.change_use(office.bank, Use { ..office.use(office.bank), kind_id: office.apostille })
    wait(3s)
    tab.click("Submit the order")
    expect tab.has_text(css("body"), "changed") and ann.send(Server.orders.mine()).is_empty()
    tab.click("Submit the order")
    expect ann.send(Server.orders.mine())[0].total == 40
  })
}

test "an order is placed once, whatever the network does" {
  play(() => {
    (_, ann) = (open_office(), joined("ann"))
    tick(ann, "Bank", 9)
    tab = ann.open_tab("/plan/review")
    fill_in(tab)
    tab.set_network(each(:lost_request(1), :lost_reply(1), :repeat(5s)), only: "orders/submit")
    tab.click("Submit the order")
    wait(45s)
    [placed] = ann.send(Server.orders.mine()) else panic("there should be just one")
    expect tab.address() == "/orders/{placed.id}"
  })
}

test "a stranger who has an order's address sees nothing of it" {
  play(() => {
    _ = open_office()
    id = order_for(joined("ann"), [("Bank", 9)])
    tab = joined("bo").open_tab("/orders/{id}")
    expect tab.is_visible("You have no order at this address.")
    tab.visit("/orders")
    expect tab.is_visible("You haven't ordered any certificates yet.")
  })
}

test "a couple withdraws an order, and starts over from its errands" {
  play(() => {
    (_, ann) = (open_office(), joined("ann"))
    id = order_for(ann, [("License", 4), ("Bank", 20)])
    tick(ann, "Passport", 30)
    wait(24h)
    tab = ann.open_tab("/orders/{id}")
    tab.click("Withdraw the order")
    tab.click("Withdraw")
    expect tab.is_visible("You withdrew this order on Mar 2, 2027.")
    tab.click("Put its errands back on the form")
    ann.send(Server.orders.plan_again(id))
    expect tab.texts(css(".lane strong")) == ["License", "Bank", "Passport"]
    expect ann.send(Server.errands.mine()).rows.size == 3
  })
}

test "an order from before a day's errands could share a copy keeps its copies and its fee" {
  play_on(old_data, () => {
    (desk_tab, tab) = (signed_in("admin").open_tab("/desk"), signed_in("ann").open_tab("/orders"))
    expect desk_tab.texts(css(".lines")) == ["2 Standard"]
    expect desk_tab.texts(css(".to-pay")) == ["$30.00"]
    expect tab.texts(css(".orders strong")) == ["2 Standard · $30.00"]
    desk_tab.click("Ann & Sam")
    tab.click(css(".orders a"))
    expect desk_tab.texts(css(".total")) == ["2 copies for 2 errands $30.00"]
    expect tab.texts(css(".total")) == ["2 copies for 2 errands $30.00"]

    tab.click("Withdraw the order")
    tab.click("Withdraw")
    tab.click("Put its errands back on the form")
    expect tab.address() == "/plan" and tab.texts(css(".total")) == ["1 copy for 2 errands $15.00"]
  })
}

test "a couple whose order is ready is told what to ask for and what to pay" {
  play(() => {
    (office, ann) = (open_office(), joined("ann"))
    id = order_for(ann, [("Visa", 20)])
    mark_as(office.clerk, id, :ready)
    tab = ann.open_tab("/orders/{id}")
    expect tab.texts(css(".news p")) == [
      "Your order is ready. Ask for {order_number.reference(id)} at the counter, where you'll pay $40.00.",
    ]
    expect not tab.is_visible("Withdraw the order")
    expect withdraw(ann, id) fails e
      and e.message == "The office has already made your copies, so please ask at the counter."
  })
}
