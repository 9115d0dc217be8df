// An order as it's saved.
import time { Date }
import ../share/certificates { Name, Note }
import ../share/copies { PlannedCopy }

// What the clerk needs to find the record.
pub data Marriage { first_spouse: Name, second_spouse: Name, wedding_date: Date, note: Note = "" }

pub fn Marriage.couple(self) -> Text { "{@first_spouse.trim()} & {@second_spouse.trim()}" }

// What the couple submitted. The copies hold their own names, kinds, fees and days, so nothing
// here is ever looked up in the clerk's list.
pub data Contents { marriage: Marriage, copies: List<PlannedCopy>, submitted_at: Moment }
  where not copies.is_empty()

pub fn Contents.first_needed(self) -> Date { first_date(@copies) }

pub fn first_date(planned: [PlannedCopy]) -> Date {
  copies.errands_of(planned).map(errand => errand.date).min() else panic("an order has an errand")
}

pub type Status = waiting | ready | collected | withdrawn

pub data Order { contents: Contents, status: Status = :waiting, status_since: Moment }

// What a couple says at the counter. It's from the random end of the order's id.
pub fn reference(id: Str) -> Text { id[max(0, id.size - 6)..].upper_ascii() }
