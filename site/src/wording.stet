// How amounts, days and the like are put into words, so that every screen says them alike.
import locale
import ../../share/certificates { Dollars }

pub fn money(amount: Dollars) -> Text { locale.money(amount, "USD") }
