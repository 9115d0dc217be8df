// Follows the example in README.md through the page.
import test_tabs { css, open_tab }
import time
import server/scenarios { checkpoint, move_clock, wait }
import ./main { play }
import ./scenes { join_by_form, sign_in_by_form }

with scenarios, test_tabs

test "the README's example runs as shown, even at the end of a year or before a leap day" {
  set_time_limit(2m)
  play(() => {
    move_clock(24h * each(0, 305, 364))
    (clerk, couple) = (open_tab("/"), open_tab("/", browser: "private"))
    sign_in_by_form(clerk, "admin", "a-password")
    clerk.click("The list")
    clerk.click("Start from a typical list")

    join_by_form(couple, "ann")
    now = Moment.checked_from_ms(checkpoint().at) else panic("that's a time")
    for (name, days) in [
      ("Driver's license", 1),
      ("Bank account", 2),
      ("Passport", 3),
      ("Green card petition", 3),
    ] {
      couple.click(name)
      couple.type("Date for {name}", "{time.date(now + 24h * days)}")
    }

    expect couple.texts(css(".lane :is(h3, strong)")) == [
      "Copy 1 Standard", "Driver's license", "Bank account", "Passport",
      "Copy 2 Extended", "Green card petition",
    ]
    expect couple.texts(css(".order-lines li")) == [
      "1 × Standard at $15.00 $15.00",
      "1 × Extended at $35.00 $35.00",
      "2 copies for 4 errands $50.00",
    ]

    couple.click("Review and order")
    couple.type("One spouse's full name", "Ann Lee")
    couple.type("The other's full name", "Sam Roy")
    couple.type("Wedding date", "{time.date(now - 24h)}")
    couple.click("Submit the order")
    expect couple.is_visible("Being prepared")

    since = checkpoint()
    clerk.click("Desk")
    expect clerk.texts(css("tbody a, .lines, .to-pay"))
      == ["Ann Lee & Sam Roy", "1 Standard, 1 Extended", "$50.00"]
    clerk.click("Mark ready: Ann Lee & Sam Roy")
    wait(70s)
    expect couple.is_visible("Ready to collect")
    expect since.outgoing_calls("MAIL ann@example.com").size == 1
  })
}
