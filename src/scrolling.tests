// That all of the form's plan can be scrolled into view.
import test_tabs { BrowserTab, css }
import server/scenarios { TestClient }
import ../share/certificates { KindDetails, Name, Use }
import ../share/planner { march }
import ./errands
import ./kinds
import ./main { play }
import ./scenes { joined, signed_in, typical_form }

with scenarios, test_tabs

// Gives the top and the bottom of the part of the window where `target` could be seen just now.
fn clear_part(tab: BrowserTab, target: Str, height: Int) -> (F64, F64) {
  (header, nav) = (tab.bounding_box(css(".shell > header")), tab.bounding_box(css("nav")))
  var top = max(0.0, header.y + header.height)
  var bottom = if nav.y > top { nav.y } else { F64(height) }
  for box in tab.bounding_boxes(css(":is(#copies, .checkout, .tips):has({target})")) {
    top = max(top, box.y)
    bottom = min(bottom, box.y + box.height)
  }

  // The tips and the bill are drawn over any of the timeline that they overlap.
  if target.starts_with("#copy-") { bottom = min(bottom, tab.bounding_box(css(".checkout")).y) }
  (top, bottom)
}

fn is_in_sight(tab: BrowserTab, target: Str, height: Int) -> Bool {
  (box, (top, bottom)) = (tab.bounding_box(css(target)), clear_part(tab, target, height))
  top - 1.0 <= box.y and box.y + box.height <= bottom + 1.0
}

// Turns the wheel over the target, which scrolls whatever it's in, and then the page.
fn can_scroll_to(tab: BrowserTab, target: Str, height: Int) -> Bool {
  for _ in 0..8 {
    if is_in_sight(tab, target, height) { return true }
    (box, (top, bottom)) = (tab.bounding_box(css(target)), clear_part(tab, target, height))
    distance = if box.y < top - 1.0 { box.y - top } else { box.y + box.height - bottom }
    tab.scroll_by(css(target), 0.0, distance)
  }

  false
}

fn tips_on(tab: BrowserTab) -> List<Text> {
  List.filled_by(tab.count(css(".tip")), i => ".tip:nth-child({i + 1})")
}

// Gives each errand, tip, total and button that no scrolling brings wholly into view.
fn out_of_reach(tab: BrowserTab, width: Int, height: Int) -> List<Text> {
  tab.resize(width, height)
  var targets = List<Text>()
  for lane in 1..=tab.count(css(".lane")) {
    for leg in 1..=tab.count(css("#copy-{lane} li")) {
      targets.push("#copy-{lane} li:nth-child({leg})")
    }
  }

  targets += tips_on(tab) + [".total", "button.primary.end"]
  targets.filter(target => not can_scroll_to(tab, target, height))
}

// These bring three tips, if the couple has a copy already.
const six_errands: [(Str, Int)] = [
  ("Social Security card", 3), ("Passport", 8), ("Green card petition", 10),
  ("Military spouse benefits", 13), ("Visa for another country", 15),
  ("Registering the marriage abroad", 20),
]

test "in a short window, the tips and the bill don't cover the timeline" {
  set_time_limit(2m)
  play(() => {
    tab = typical_form(six_errands, has_copy: true)
    expect tab.count(css(".tip")) == 3 and tab.count(css(".lane li")) == 6
    expect tab.texts(css(".total")) == ["5 new copies for 6 errands $195.00"]
    (width, height) = each((1093, 500), (1280, 400))
    expect out_of_reach(tab, width, height) == []
  })
}

test "in a taller one, the tips and the total still follow the couple" {
  play(() => {
    tab = typical_form(six_errands, has_copy: true)
    tab.resize(1280, 800)
    for (scrolled, distance) in [("h1", 200.0), ("h1", 300.0), ("#copy-1", 100.0)] {
      tab.scroll_by(css(scrolled), 0.0, distance)
      expect (tips_on(tab) + [".total"]).all(target => is_in_sight(tab, target, 800))
    }
  })
}

// Each kind brings a line of the bill, a tip, and two errands whose names are as long as any.
fn form_with_kinds(ann: TestClient, count: Int) -> BrowserTab {
  clerk = signed_in("admin")
  for i in 0..count {
    name = Name("{i} {"Whom Women Welcome ".repeat(5)}".first_bytes(80))
    kind_id = clerk.send(Server.kinds.add(KindDetails { name, fee: 15 }))
    for _ in 0..2 {
      ann.send(Server.errands.add_own(Use { name, kind_id, handling: :returned(365) }))
    }
  }

  for row in ann.send(Server.errands.mine()).rows {
    ann.send(Server.errands.set_date(row.id, march(9)))
    ann.send(Server.errands.set_whose(row.id, "Women Whom We Welcome Warmly"))
  }

  ann.open_tab("/plan")
}

// The sizes are on both sides of each width and height at which the layout changes.
test "however long the tips and the bill are, all of the plan can be reached in any window" {
  set_time_limit(5m)
  play(() => {
    tab = form_with_kinds(joined("ann"), each(1, 6))
    width = each(390, 700, 959, 960, 1280)
    for height in [400, 767, 768] { expect out_of_reach(tab, width, height) == [] }
  })
}
