import tasks
import test_tabs { BrowserTab, css }
import server/scenarios { TestClient, becomes_true, kill, start, wait }
import ../share/planner { march }
import ./main { play, play_in_zone }
import ./scenes { joined, open_office, open_typical_office, tick, tip_for, typical_form }

with scenarios

fn problems(couple: TestClient) -> List<Problem?> {
  couple.send(Server.errands.mine()).rows.map(row => row.problem)
}

test "the order follows a couple's ticks and dates" with test_tabs {
  play(() => {
    _ = open_office()
    tab = joined("ann").open_tab("/plan")
    expect tab.texts(css(".checklist small")) == [
      "Standard · Handed straight back",
      "Standard · Returned after 10 days",
      "Standard · Kept",
      "Apostille · Returned after 30 days",
    ]

    expect tab.texts(css(".answer li")) == ["Standard $15.00 a copy", "Apostille $40.00 a copy"]
    for (name, date) in [
      ("Visa", "2027-03-02"), ("License", "2027-03-05"), ("Passport", "2027-03-15"),
    ] {
      tab.click(name)
      expect tab.is_visible("When will you hand it over?")
      tab.type("Date for {name}", date)
    }

    expect tab.texts(css(".order-lines li")) == [
      "2 × Standard at $15.00 $30.00",
      "1 × Apostille at $40.00 $40.00",
      "3 copies for 3 errands $70.00",
    ]

    tab.type("Date for Passport", "2027-03-16")
    expect tab.texts(css(".order-lines .total")) == ["2 copies for 3 errands $55.00"]
    tab.resize(390, 800)
    expect tab.texts(css(".running-total")) == ["See your 2 copies · $55.00"]
    tab.click("Visa")
    tab.reload()
    expect tab.texts(css(".order-lines .total")) == ["1 copy for 2 errands $15.00"]
    expect tab.value("Date for License") == "2027-03-05" and not tab.is_checked("Visa")
  })
}

// Gives where each match starts and ends, in days along a track that's `days` long.
fn days_covered(tab: BrowserTab, selector: Str, days: F64) -> List<(F64, F64)> {
  track = tab.bounding_boxes(css(".track"))[0]
  tab.bounding_boxes(css(selector)).map(box => {
    from = (box.x - track.x) * days / track.width
    (from.round(), (from + box.width * days / track.width).round())
  })
}

test "the timeline shows which copy goes where, and for which days" with test_tabs {
  play(() => {
    (_, ann) = (open_office(), joined("ann"))
    for (use, day) in [("Passport", 20), ("Visa", 5), ("Bank", 8), ("License", 1)] {
      tick(ann, use, day)
    }

    tab = ann.open_tab("/plan")
    expect tab.texts(css(".lane h3")) == ["Copy 1 Standard", "Copy 2 Apostille", "Copy 3 Standard"]
    expect tab.texts(css("#copy-1 strong")) == ["License", "Passport"]
    expect tab.texts(css(".lane small"))
      == ["Mar 1, back Mar 11", "Mar 20, kept", "Mar 5, back Apr 4", "Mar 8, back the same day"]

    // The visa's copy is out until the 35th day, so the drawing is 40 days wide.
    expect days_covered(tab, ".track .bar", 40.0)
      == [(0.0, 11.0), (19.0, 40.0), (4.0, 35.0), (7.0, 8.0)]
    expect days_covered(tab, ".track .at-home", 40.0) == [(11.0, 19.0)]
    expect tab.texts(css(".axis span")) == ["Mar 1", "Mar 8", "Mar 15", "Mar 22", "Mar 29"]
    expect days_covered(tab, ".axis span", 40.0).map(it => it.0) == [0.0, 7.0, 14.0, 21.0, 28.0]
  })
}

test "a day's errands share a copy, and the timeline says which to do last" with test_tabs {
  play(() => {
    tab = typical_form([("Passport", 8), ("Driver's license", 8), ("Bank account", 8)])
    expect tab.texts(css(".order-lines li"))
      == ["1 × Standard at $15.00 $15.00", "1 copy for 3 errands $15.00"]
    expect tab.texts(css(".lane strong")) == ["Driver's license", "Bank account", "Passport"]
    expect tab.texts(css("#copy-1 li:last-child .do-last")) == ["Do this last that day"]
    expect tab.count(css(".do-last")) == 1 and tab.count(css(".track .at-home")) == 0
    expect tab.is_visible(
      "A copy that's handed straight back can go out again that day. Any other can go out the day after it's back."
    )

    // The deed has a copy to itself, so it can be done at any time that day.
    tab.click("House deed or mortgage")
    tab.type("Date for House deed or mortgage", "2027-03-08")
    expect tab.texts(css(".total")) == ["2 copies for 4 errands $30.00"]
    expect tab.texts(css("#copy-2 strong")) == ["House deed or mortgage"]
    expect tab.count(css(".do-last")) == 1
  })
}

test "a copy that comes back in the mail is still no use until the next day" with test_tabs {
  play(() => {
    tab = typical_form([("Health insurance", 1), ("Bank account", 8)])
    expect tab.texts(css(".total")) == ["2 copies for 2 errands $30.00"]
    tab.click("Move Bank account to Mar 9")
    expect tab.texts(css(".total")) == ["1 copy for 2 errands $15.00"]
    expect tab.count(css(".do-last")) == 0
  })
}

test "a tip can move an errand onto the day of one that hands its copy back" with test_tabs {
  play(() => {
    tab = typical_form([("House deed or mortgage", 8), ("Bank account", 10)])
    expect tab.texts(css(".total")) == ["2 copies for 2 errands $30.00"]
    tab.click("Move House deed or mortgage to Mar 10")
    expect tab.texts(css(".total")) == ["1 copy for 2 errands $15.00"]
    expect tab.texts(css(".lane strong")) == ["Bank account", "House deed or mortgage"]
    expect tab.texts(css("#copy-1 li:last-child .do-last")) == ["Do this last that day"]
  })
}

test "nothing is to be done last if the copy's errand before it was on another day" with test_tabs {
  play(() => {
    tab = typical_form([("Bank account", 7), ("Passport", 8)])
    expect tab.count(css(".lane")) == 1 and tab.count(css(".do-last")) == 0
  })
}

test "on a wide screen, the tips are in sight whenever the total is" with test_tabs {
  play(() => {
    // The first four take a copy each, and the last two bring a second tip.
    ticked: [(Str, Int)] = [
      ("Social Security card", 3), ("Passport", 5), ("Health insurance", 8), ("Bank account", 10),
      ("Visa for another country", 4), ("Registering the marriage abroad", 9),
    ]
    tab = typical_form(ticked[..each(4, 6)])
    tab.resize(1280, 800)
    expect tab.count(css(".tip")) == tab.count(css(".lane")) / 2 - 1
    for (scrolled, distance) in [("h1", 0.0), ("h1", 300.0), ("#copies", 2_000.0)] {
      tab.scroll_by(css(scrolled), 0.0, distance)
      (checkout, total) = (tab.bounding_box(css(".checkout")), tab.bounding_box(css(".total")))
      panel = tab.bounding_box(css("#copies"))

      // The checkout is drawn over the timeline, so a tip can only be seen if it's in there.
      for tip in tab.bounding_boxes(css(".tip")) {
        expect max(0.0, max(panel.y, checkout.y)) <= tip.y and tip.y + tip.height <= total.y
      }
    }
  })
}

test "on a phone, the running total covers neither the date being typed nor the button below"
    with test_tabs {
  play(() => {
    tab = typical_form([("Passport", 5), ("Bank account", 10), ("Green card petition", 12)])
    tab.resize(390, 800)
    running_total = css(".running-total")
    expect tab.bounding_box(running_total).y < 800.0

    expect tab.texts(css(".running-total small")) == ["A tip could save you a copy"]

    target = each("Date for Green card petition", "Add an errand of your own")
    if target.starts_with("Date") { tab.focus(target) }
    tab.scroll_by(css("html"), 0.0, -5_000.0)
    for _ in 0..40 {
      expect not tab.bounding_box(running_total).overlaps(tab.bounding_box(target))
      tab.scroll_by(css("html"), 0.0, 40.0)
    }

    expect tab.bounding_box(target).y < 400.0
  })
}

test "a date in another year says so" with test_tabs {
  play(() => {
    (_, ann) = (open_office(), joined("ann"))
    tick(ann, "Visa", 300)
    expect ann.open_tab("/plan").texts(css(".lane small")) == ["Dec 25, back Jan 24, 2028"]
  })
}

test "a first errand that's dated next year says so before it's ordered" with test_tabs {
  play(() => {
    (_, ann) = (open_office(), joined("ann"))
    tick(ann, "Passport", 375)
    expect ann.open_tab("/plan/review").texts(css(".lane small")) == ["Mar 9, 2028, kept"]
  })
}

test "until it's ordered, each date has its year unless that's this year" with test_tabs {
  play(() => {
    (_, ann) = (open_office(), joined("ann"))

    // These are in 2027, 2028 and 2029, and each copy is back in the year that it goes out.
    days = [9, 375, 700]
    (first, second) = (each(0..3), each(0..3))
    tick(ann, "License", days[first])
    tick(ann, "Visa", days[second])
    trips = ann.open_tab(each("/plan", "/plan/review")).texts(css(".lane small"))
    for i, year in ["2027", "2028", "2029"] {
      dates = if i == 0 { 0 } else { 2 * [first, second].count(it => it == i) }
      expect trips.sum(trip => trip.split_text(year).list().size - 1) == dates
    }
  })
}

test "a couple takes a tip, and needs one copy fewer" with test_tabs {
  play(() => {
    (_, ann) = (open_office(), joined("ann"))
    tick(ann, "License", 1)
    tick(ann, "Passport", 9)
    tab = ann.open_tab("/plan")

    // Their own change doesn't stop the press, as a partner's would.
    if each(false, true) { tab.type("Date for Passport", "2027-03-10") }
    expect tab.texts(css(".tip p"))
      == ["If Passport can wait until Mar 12, you'll need one copy fewer and save $15.00."]
    tab.click("Move Passport to Mar 12")
    expect tab.texts(css(".total")) == ["1 copy for 2 errands $15.00"]
    expect tab.value("Date for Passport") == "2027-03-12" and tab.count(css(".tip")) == 0
  })
}

test "a tip that arrives late doesn't bring forward a date that a partner has set" with test_tabs {
  play(() => {
    (_, ann) = (open_office(), joined("ann"))
    (_, passport) = (tick(ann, "License", 1), tick(ann, "Passport", 9))
    tab = ann.open_tab("/plan")
    tab.set_network(:late_request(5s))
    tab.click("Move Passport to Mar 12")
    ann.send(Server.errands.set_date(passport, march(40)))
    wait(20s)
    expect ann.send(Server.errands.mine()).rows[1].date == march(40)
  })
}

type NearDay = Int where 1 <= it <= 20

test "whichever date a partner changes first, a tip is only taken for the plan that it was for" (
  is_passport: Bool,
  day: NearDay?,
) with test_tabs {
  set_time_limit(2m)
  play(() => {
    (_, ann) = (open_office(), joined("ann"))
    (license, passport) = (tick(ann, "License", 1), tick(ann, "Passport", 9))
    tab = ann.open_tab("/plan")
    tab.set_network(:late_request(5s))
    shown = ann.send(Server.errands.mine())
    tab.click("Move Passport to Mar 12")
    changed = if is_passport { passport } else { license }
    ann.send(Server.errands.set_date(changed, day.map(it => march(it))))
    before = ann.send(Server.errands.mine())
    wait(20s)

    after = ann.send(Server.errands.mine())
    if before == shown {
      expect after.rows[1].date == march(12) and after.copies.size == 1
    } else {
      expect after == before and tab.has_text(css("body"), "changed")
    }
  })
}

test "a date can be typed a key at a time on a slow connection" with test_tabs {
  play(() => {
    (_, ann) = (open_office(), joined("ann"))
    tick(ann, "Bank", 9)
    tab = ann.open_tab("/plan")
    tab.set_network(:late_request(300ms))
    tab.focus("Date for Bank")
    for key in "04052027".chars {
      tab.press("{key}")
      wait(200ms)
    }

    wait(5s)
    expect tab.value("Date for Bank") == "2027-04-05"
    expect ann.send(Server.errands.mine()).rows[0].date == march(36)
  })
}

// Clicks the month in Passport's date, and presses each key in turn.
fn type_over(tab: BrowserTab, keys: Str, pause: Duration = 0s) {
  tab.point_at("Date for Passport", 18.0, 18.0)
  tab.pointer_down()
  tab.pointer_up()
  for key in keys.chars {
    tab.press("{key}")
    wait(pause)
  }
}

test "an impossible or unfinished date leaves the errand with none, which stops the order"
    with test_tabs {
  set_time_limit(2m)
  play(() => {
    tab = typical_form([("Passport", 8), ("Green card petition", 12)])
    type_over(tab, each("04312027", "060128", "040"), pause: each(0s, 3s))
    tab.click(css("h1"))
    for _ in 0..2 {
      expect tab.value("Date for Passport") == "" and tab.is_disabled("Review and order")
      expect tab.texts(css(".lane small")) == ["Mar 12, kept"]
      tab.reload()
    }
  })
}

test "a good date that's typed over another is saved by the time that it's left" with test_tabs {
  play(() => {
    tab = typical_form([("Passport", 8)])
    type_over(tab, "04152027")
    tab.click(each(css("h1"), Text("Review and order")))
    expect tab.texts(css(".lane small")) == ["Apr 15, back May 27"]
    tab.visit("/plan")
    expect tab.value("Date for Passport") == "2027-04-15"
  })
}

test "a leap day can be typed over a date in a year that has none" with test_tabs {
  play(() => {
    tab = typical_form([("Passport", 8)])
    type_over(tab, "02292028")
    tab.click(css("h1"))
    expect tab.texts(css(".lane small")) == ["Feb 29, 2028, back Apr 11, 2028"]
    tab.reload()
    expect tab.value("Date for Passport") == "2028-02-29"
  })
}

test "a good date is saved while the couple is still in its field" with test_tabs {
  play(() => {
    tab = typical_form([("Passport", 8)])
    tab.set_network(each(:ok, :late_request(900ms)))
    type_over(tab, "0415", pause: 200ms)
    wait(5s)
    expect tab.texts(css(".lane small")) == ["Apr 15, back May 27"]
    tab.set_network(:ok)
    tab.press("left")
    tab.press("up")
    expect tab.texts(css(".lane small")) == ["Apr 16, back May 28"]
  })
}

test "a date that's refused is gone from the errand before its field is left" with test_tabs {
  play(() => {
    tab = typical_form([("Passport", 8), ("Green card petition", 12)])
    type_over(tab, "0431", pause: 3s)
    tab.reload()
    expect tab.value("Date for Passport") == "" and tab.is_disabled("Review and order")
  })
}

test "tabbing out of a date doesn't finish it" with test_tabs {
  play(() => {
    tab = typical_form([("Passport", 8), ("Green card petition", 12)])
    type_over(tab, "040")
    for _ in 0..3 { tab.press("tab") }
    expect not tab.is_focused("Date for Passport")
    expect tab.value("Date for Passport") == "" and tab.is_disabled("Review and order")
  })
}

test "leaving a date as it was doesn't undo a partner's change to it" with test_tabs {
  play(() => {
    (_, ann) = (open_office(), joined("ann"))
    id = tick(ann, "Bank", 9)
    tab = ann.open_tab("/plan")
    tab.focus("Date for Bank")
    ann.send(Server.errands.set_date(id, march(20)))
    wait(each(0s, 3s))
    tab.click(css("h1"))
    wait(5s)
    expect ann.send(Server.errands.mine()).rows[0].date == march(20)
    expect tab.value("Date for Bank") == "2027-03-20"
  })
}

type Digit = Int where 0 <= it <= 9
type Stroke = digit(Digit) | backspace | up | right | pause
type Strokes = List<Stroke> where it.size <= 8

test "whatever is typed in a date, the errand gets the one that's left there, or else none" (
  month: Digit,
  day: Digit,
  strokes: Strokes,
) with test_tabs {
  set_time_limit(5m)
  play(() => {
    (_, ann) = (open_typical_office(), joined("ann"))
    tick(ann, "Passport", 8)
    tab = ann.open_tab("/plan")

    // The field reads several whole dates on the way, and the couple meant none of them.
    type_over(tab, "0{month}{day}", pause: 200ms)
    meanwhile = ann.send(Server.errands.mine()).rows[0].date
    expect meanwhile is none or meanwhile == march(8)

    for stroke in strokes {
      match stroke {
        :digit(digit) => tab.press("{digit}")
        :backspace => tab.press("backspace")
        :up => tab.press("up")
        :right => tab.press("right")
        :pause => wait(3s)
      }
    }

    left = Date.parse(tab.value("Date for Passport"))
    given = if left is some(date) and date.year >= 1_000 { left } else { none }
    tab.click(css("h1"))
    wait(3s)
    expect ann.send(Server.errands.mine()).rows[0].date == given
    expect Date.parse(tab.value("Date for Passport")) == given
  })
}

test "both partners can run the same errand, each with a copy" with test_tabs {
  play(() => {
    (_, ann) = (open_office(), joined("ann"))
    tick(ann, "Passport", 3)
    tab = ann.open_tab("/plan")
    tab.click("Add another Passport")
    tab.type("Whose Passport 2", "Sam")
    tab.type("Date for Passport 2", "2027-03-09")
    expect tab.texts(css(".lane strong")) == ["Passport", "Passport (Sam)"]
    expect tab.texts(css(".total")) == ["2 copies for 2 errands $30.00"]
    tab.click("Remove Passport")
    expect tab.texts(css(".lane strong")) == ["Passport (Sam)"]
  })
}

test "an errand of a couple's own shares copies, for as long as its kind is offered"
    with test_tabs {
  play(() => {
    (office, ann) = (open_office(), joined("ann"))
    tick(ann, "Visa", 1)
    tab = ann.open_tab("/plan")
    tab.click("Add an errand of your own")
    tab.type("What it's for", "Parish register")
    tab.type("Kind it needs", "Apostille")
    tab.click("It's kept")
    tab.click("Save")
    tab.type("Date for Parish register", "2027-04-01")
    expect tab.texts(css("#copy-1 strong")) == ["Visa", "Parish register"]

    office.remove_use(office.visa)
    office.remove_apostille()
    expect problems(ann) == [some(:not_offered), some(:not_offered)]
    own = Use { name: "Consulate", kind_id: office.apostille, handling: :kept }
    expect ann.send(Server.errands.add_own(own)) fails e
      and e.message.contains("no longer on offer")
  })
}

test "a form holds 30 errands" with test_tabs {
  play(() => {
    (office, ann) = (open_office(), joined("ann"))
    for _ in 0..30 { ann.send(Server.errands.add_another(office.license)) }
    for i, row in ann.send(Server.errands.mine()).rows {
      ann.send(Server.errands.set_date(row.id, march(1 + i)))
    }

    // Each copy is out for 11 days, and the errands are a day apart.
    expect ann.open_tab("/plan").texts(css(".total")) == ["11 copies for 30 errands $165.00"]
    expect ann.send(Server.errands.set_ticked(office.visa, true)) fails e
      and e.message == "One order can cover up to 30 errands."
  })
}

test "a date can be from today to two years ahead" {
  play(() => {
    (_, ann) = (open_office(), joined("ann"))
    tick(ann, "Bank", 0)
    tick(ann, "License", 1)
    tick(ann, "Passport", 731)
    tick(ann, "Visa", 732)
    expect problems(ann) == [some(:date_passed), none, none, some(:too_far_ahead)]
    wait(24h)
    expect problems(ann) == [some(:date_passed), some(:date_passed), none, none]
  })
}

test "today is the office's date, and not UTC's" {
  play_in_zone("HST10", () => {
    (_, ann) = (open_office(), joined("ann"))
    tick(ann, "Bank", 0)
    expect problems(ann) == [none]
    wait(1h)
    expect problems(ann) == [some(:date_passed)]
  })
}

test "a form follows the clerk's changes, and says when an errand has gone" with test_tabs {
  play(() => {
    (office, ann) = (open_office(), joined("ann"))
    tick(ann, "Bank", 2)
    tick(ann, "Passport", 9)
    tab = ann.open_tab("/plan")
    office.change_use(office.bank, Use { ..office.use(office.bank), kind_id: office.apostille })
    expect becomes_true(5s, () => tab.texts(css(".total")) == ["2 copies for 2 errands $55.00"])

    office.remove_use(office.bank)
    expect becomes_true(
      5s,
      () => tab.is_visible("The office no longer offers this. Please remove it."),
    )
    tab.click("Remove Bank")
    expect problems(ann) == [none]
    expect ann.send(Server.errands.set_ticked(office.bank, true)) fails e
      and e.message == "The office no longer lists that errand."
  })
}

test "partners who tick at the same time lose nothing, and get no errand twice" {
  play(() => {
    (office, ann) = (open_office(), joined("ann"))
    ticked = [office.bank, office.visa, office.bank]
    simulate(only: [], () => {
      _ = tasks.map_index(3, i => ann.post_call(Server.errands.set_ticked(ticked[i], true)))
    })

    kill()
    start([])
    expect ann.send(Server.errands.mine()).rows.map(row => row.name).sorted() == ["Bank", "Visa"]
  })
}

test "nobody else sees or changes a couple's form, not even a clerk" {
  play(() => {
    (office, ann) = (open_office(), joined("ann"))
    id = tick(ann, "Bank", 2)
    for other in [joined("bo"), office.clerk] {
      expect other.send(Server.errands.mine()).rows.is_empty()
      expect other.send(Server.errands.set_date(id, none)) fails e and e.kind is :not_found
      expect other.send(tip_for(other, id, 9)) fails e and e.kind is :not_found
      other.send(Server.errands.remove(id))
    }

    expect problems(ann) == [none]
  })
}
