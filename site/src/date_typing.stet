// When to save a date field. Its value alone doesn't say whether the couple has finished, so this
// follows their keys too.
import time { Date }

const digits_in_a_date = 8

// `digits_to_come` is how many more would finish the date that a run of digits has begun.
pub data Typing { digits_to_come: Int = 0, has_lone_zero: Bool = false }

pub fn Typing.key_down(edit self, key: Str) {
  if key.to_int() is none {
    @digits_to_come = 0
  } else if @digits_to_come == 0 {
    @digits_to_come = digits_in_a_date - 1
  } else {
    @digits_to_come -= 1
  }

  // Tab may be what leaves the zero, which has to be remembered until then.
  if key != "Tab" { @has_lone_zero = false }
}

// The field has taken the key by now, and `shown` is its date.
pub fn Typing.key_up(edit self, key: Str, shown: Date?) {
  @has_lone_zero = key == "0" and shown is none
}

pub type Saving = at_once | after_a_pause | as_no_date

pub fn Typing.saving(self, shown: Date?) -> Saving {
  // Chromium turns a day or a month of 0 into 1 as it's left, but the couple never gave that date.
  if @has_lone_zero { return :as_no_date }

  // A date that's being typed passes through others, as April 31 does through April 3.
  if shown is not none and @digits_to_come > 0 { return :after_a_pause }

  // It has been picked, typed in full or left, or else it's impossible or unfinished.
  :at_once
}
