import ./planner { apostille, errand }

test "a copy that's used twice is paid for once" {
  planned = planner.plan([
    errand("bank", 1, :returned(0)),
    errand("deed", 2, :kept),
    errand("visa", 3, :kept, apostille),
    errand("pension", 4, :kept),
  ])

  expect lines(planned).map(line => "{line.count} {line.kind.name} {line.amount()}")
    == ["1 Apostille 40.00", "2 Standard 30.00"]
  expect total(planned) == 70
}

expect lines([]).is_empty() and total([]) == 0
