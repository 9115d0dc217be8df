// Takes drawn steps, and then compares each order's page with the model: its warnings, and which
// errands it says to do last.
import test_tabs { BrowserTab, css }
import server/scenarios
import ./main { play }
import ./model { Model }
import ./model_server { Away, Day, Pick, Rival, Scene, Step }
import ./scenes { joined, open_office }

// Gives a line for each errand that a warning names, in the model's words.
fn warnings_read_from(tab: BrowserTab) -> List<Text> {
  reasons: List<Text> =
    ["withdrawn", "turned down", "removed"] + List.filled_by(6, i => "until Mar {i + 1}")
  var warnings = List<Text>()
  for text in tab.texts(css(".doubt")) {
    why = reasons.first_where(it => text.contains(it)) else panic("it gives no reason")
    number = (text.cut_text("copy ").1 else panic("it names no copy")).cut(' ').0
    for day in 1..=6 {
      if text.contains("Bank on Mar {day}") { warnings.push("{number}, Mar {day}: {why}") }
    }
  }

  warnings.sorted()
}

// Takes the steps, which are all Ann's or the clerk's, and then reads each order's page.
fn compare_pages(steps: [Step]) {
  play(() => {
    scene = Scene { office: open_office(), couples: [joined("ann"), joined("bo")] }
    var model = Model {}
    for step in steps { scene.take_step(edit model, step) }
    scene.expect_same_as(model)
    for placed in model.orders {
      tab = scene.couples[0].open_tab("/orders/{placed.id}")
      expect warnings_read_from(tab) == model.warnings(placed)
      expect tab.texts(css(".lane li")).map(it => it.contains("Do this last that day"))
        == model.to_do_last(placed)
    }
  })
}

type Mishap =
  | late(Pick, Day?)
  | lost(Pick)
  | sent_back
  | withdrawn(Pick)
  | restored(Pick)
  | turned_down(Pick)
  | next_day

type Mishaps = List<Mishap> where it.size <= 8

table Mishap.steps(self) -> List<Step> {
  :late(pick, day)   => [:set_late(:ann, pick, day)]
  :lost(pick)        => [:remove_copy(:ann, pick)]
  :sent_back         => [:mark(0, :waiting)]
  :withdrawn(pick)   => [:mark(pick, :waiting), :withdraw(:ann, pick)]
  :restored(pick)    => [:restore(:ann, pick), :mark(pick, :ready)]
  :turned_down(pick) => [:mark(pick, :waiting), :turn_down(pick)]
  :next_day          => [:next_day]
}

// The second order has the first's copy on days 2 and 4, and one from elsewhere on days 3 and 5.
const counting_on_two_copies: List<Step> = [
  :add(:ann, :bank, 1), :submit(:ann, 0), :mark(0, :ready), :add_copy(:ann, false, 1),
  :change_use(:bank, false, 1),
  :add(:ann, :bank, 2), :add(:ann, :bank, 3), :add(:ann, :bank, 4), :add(:ann, :bank, 5),
  :add(:ann, :visa, 6), :submit(:ann, 0),
]

test "whatever becomes of a couple's copies, each order warns of just what the model does" (
  mishaps: Mishaps,
) with scenarios, test_tabs {
  set_time_limit(2m)
  compare_pages(counting_on_two_copies + mishaps.flat_map(it => it.steps()))
}

// There are few days and few copies, so that orders often share both.
data Sharer { is_second_day: Bool, days_away: Away?, is_withdrawn: Bool }
type Sharers = List<Sharer> where 2 <= it.size <= 4
type Picks = List<Pick> where it.size <= 4

test "however orders come to share a copy's day, each marks just what the model does last" (
  sharers: Sharers,
  restored: Picks,
  has_two_copies: Bool,
) with scenarios, test_tabs {
  set_time_limit(2m)
  var steps = List.filled(1 + Int(has_two_copies), Step.add_copy(:ann, false, 1))
  for i, Sharer { is_second_day, days_away, is_withdrawn } in sharers {
    day: Day = if is_second_day { 2 } else { 1 }
    steps += Rival { day, second_day: none, days_away, is_withdrawn }.steps(Pick(i))
  }

  compare_pages(steps + restored.map(pick => Step.restore(:ann, pick)))
}
