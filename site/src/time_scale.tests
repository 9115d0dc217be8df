import ../../share/planner { errand, march }

expect TimeScale.covering([]) is none

test "a short plan is drawn over two weeks" {
  scale = try TimeScale.covering([errand("bank", 5, :returned(0))])
  expect scale == TimeScale { first: march(5), days: 14 }
  expect scale.ticks() == [march(5), march(12)]
}

test "the scale runs past the last return, even if that isn't the last errand's" {
  scale = try TimeScale.covering([errand("deed", 20, :kept), errand("visa", 1, :returned(69))])
  expect scale == TimeScale { first: march(1), days: 80 }
  expect scale.ticks() == [march(1), march(15), march(29), march(43), march(57)]
}
