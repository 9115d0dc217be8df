// How amounts, days and the like are put into words, so that every screen says them alike.
import locale
import ../../share/certificates { Dollars, Handling }

pub fn money(amount: Dollars) -> Text { locale.money(amount, "USD") }

pub fn handling(how: Handling) -> Text {
  match how {
    :kept => "Kept"
    :returned(0) => "Handed straight back"
    :returned(days) => "Returned after {days.with_noun("day", "days")}"
  }
}
