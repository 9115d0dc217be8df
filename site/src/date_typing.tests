fn some_date() -> Date? { Date.of(2027, 4, 3) }

// Presses each key, after which the field shows this date.
fn typed(keys: Str, shown: Date?) -> Typing {
  var typing = Typing {}
  for key in keys.words() {
    typing.key_down(key)
    typing.key_up(key, shown)
  }

  typing
}

fn saving_after(keys: Str) -> Saving { typed(keys, some_date()).saving(some_date()) }

test saving_after {
  ""                                => :at_once
  "0 4 3"                           => :after_a_pause
  "0 4 3 ArrowUp"                   => :at_once
  "0 4 0 3 2 0 2"                   => :after_a_pause
  "0 4 0 3 2 0 2 7"                 => :at_once
  "0 4 0 3 2 0 2 7 1"               => :after_a_pause
  "0 4 0 3 2 0 2 7 0 4 0 3 2 0 2 7" => :at_once
}

test "a date that's impossible or unfinished is saved at once" {
  expect typed("0 4 3 1", none).saving(none) == :at_once
}

test "a lone zero isn't made into a date by leaving it, but is by another key" {
  var typing = typed("0 4 0", none)
  key = each("Tab", "ArrowUp")
  typing.key_down(key)
  expect typing.saving(some_date()) == if key == "Tab" { :as_no_date } else { :at_once }
}
