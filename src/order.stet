// An order as it's saved.
import time { Date }
import ../share/certificates { Name, Note }
import ../share/copies { PlannedCopy }
import ../share/demand { served }
import ./choices { Choice }

// Anyone can join and no order is ever removed, so without a limit one account could fill the
// server. Orders that were withdrawn or turned down count too.
pub const max_per_couple = 50

// What the clerk needs to find the record.
pub data Marriage { first_spouse: Name, second_spouse: Name, wedding_date: Date, note: Note = "" }

pub fn Marriage.couple(self) -> Text { "{@first_spouse.trim()} & {@second_spouse.trim()}" }

// What the couple submitted. The copies hold their own names, kinds, fees and days, so nothing
// here is ever looked up in the clerk's list. `chosen` is the form as it was, for starting over.
pub data Contents {
  marriage: Marriage,
  email: Text,
  copies: List<PlannedCopy>,
  chosen: List<Choice>,
  submitted_at: Moment,
} where copies.any(it => it.is_new())

// When the office's work is first needed. The couple's own copies may go out before that.
pub fn Contents.first_needed(self) -> Date { first_date(copies.new_only(@copies)) }

pub fn Contents.has_errand(self, id: Str) -> Bool { @chosen.any(choice => choice.id == id) }

pub fn first_date(planned: [PlannedCopy]) -> Date {
  claim is_first_date(result, planned)

  copies.errands_of(planned).map(errand => errand.date).min() else panic("an order has an errand")
}

// Some errand has this date, and none has an earlier one.
pub spec fn is_first_date(date: Date, planned: [PlannedCopy]) -> Bool {
  served(planned).any(errand => errand.date == date)
    and served(planned).all(errand => date <= errand.date)
}

pub type Status = waiting | ready | collected | withdrawn | turned_down

// Why a clerk turned an order down.
pub type Grounds = Text
  where not it.is_blank() and it.char_count() <= 300, "Give a reason of up to 300 characters."

pub type Mover = clerk | couple | nobody

// A clerk can take a mark back, in case it was the wrong order. Turning one down is final.
pub table who_moves(from: Status, to: Status) -> Mover {
  :waiting   | :ready or :turned_down => :clerk
  :ready     | :waiting or :collected => :clerk
  :collected | :ready                 => :clerk
  :waiting   | :withdrawn             => :couple
  :withdrawn | :waiting               => :couple
  _          | _                      => :nobody
}

// `moves` counts the changes of status, so that one that's made and taken back still shows.
pub data Order {
  contents: Contents,
  status: Status = :waiting,
  status_since: Moment,
  moves: Int = 0,
  reason: Grounds? = none,
} where (status == :turned_down) == (reason is not none)

pub fn Order.stands(self) -> Bool { @status is not :withdrawn | :turned_down }

// What someone has seen of an order when they decide to move it. The rest can't change.
pub data Progress { key id: Text, status: Status, moves: Int }

pub fn Order.progress(self, id: Str) -> Progress { Progress { id, status: @status, moves: @moves } }
