// How amounts, days and the like are put into words, so that every screen says them alike.
import locale
import time { Date }
import ../../share/bill
import ../../share/certificates { Dollars, Handling }
import ../../share/copies { CopyId, Errand }
import ../../share/order_number
import ../../src/choices { Problem }
import ../../src/order { Status }

pub fn money(amount: Dollars) -> Text { locale.money(amount, "USD") }

pub fn handling(how: Handling) -> Text {
  match how {
    :kept => "Kept"
    :returned(0) => "Handed straight back"
    :returned(days) => "Returned after {days.with_noun("day", "days")}"
  }
}

pub fn copies(count: Int) -> Text { count.with_noun("copy", "copies") }
pub fn new_copies(count: Int) -> Text { count.with_noun("new copy", "new copies") }
pub fn errands(count: Int) -> Text { count.with_noun("errand", "errands") }

pub table problem(why: Problem) -> Str {
  :not_offered   => "The office no longer offers this. Please remove it."
  :no_date       => "When will you hand it over?"
  :date_passed   => "That date has passed."
  :too_far_ahead => "Choose a date in the next two years."
}

// Leaves out the year if it's the same as that of `near`.
pub fn short_date(date: Date, near: Date) -> Text {
  locale.date(date, if date.year == near.year { :month_and_day } else { :medium })
}

pub fn trip(errand: Errand, near: Date) -> Text {
  out = short_date(errand.date, near)
  match errand.handling {
    :kept => "{out}, kept"
    :returned(0) => "{out}, back the same day"
    :returned(_) => "{out}, back {short_date(errand.last_day(), near)}"
  }
}

// The number is the one on that order's timeline.
pub fn origin(id: CopyId) -> Text {
  match id {
    :made(order_id, position) =>
      "From order {order_number.reference(order_id)}, copy {position + 1}"
    :added(_) => "From elsewhere"
  }
}

// `late_until` is the date that the couple gave, if any.
pub fn free(from: Date, late_until: Date?, today: Date) -> Text {
  if from <= today { return "Free today" }

  when = "Free from {short_date(from, today)}"
  given = late_until else return when
  if given < from {
    "{when}, though you said {short_date(given, today)}"
  } else {
    "{when}, as you said"
  }
}

pub fn lines(ordered: [bill.Line]) -> Text {
  ordered.map(line => "{line.count} {line.kind.name}").join(", ")
}

pub table status(current: Status) -> Str {
  :waiting     => "Being prepared"
  :ready       => "Ready to collect"
  :collected   => "Collected"
  :withdrawn   => "Withdrawn"
  :turned_down => "Turned down"
}
