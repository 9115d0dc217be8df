import ./copies { Errand }
import ./planner { apostille, errand, own_copy, standard }

test "a copy that's used twice is paid for once" {
  planned = planner.plan(
    [
      errand("bank", 1, :returned(0)),
      errand("deed", 2, :kept),
      errand("visa", 3, :kept, apostille),
      errand("pension", 4, :kept),
    ],
    [],
  )

  expect lines(planned).map(line => "{line.count} {line.kind.name} {line.amount()}")
    == ["1 Apostille 40.00", "2 Standard 30.00"]
  expect total(planned) == 70
}

test "a copy that the couple already has isn't on the bill" {
  errands: List<Errand> = [
    errand("deed", 2, :kept),
    errand("pension", 4, :kept),
    errand("visa", 3, :kept, apostille),
  ]

  planned = planner.plan(errands, [own_copy("a", 1), own_copy("b", 1, apostille)])
  expect lines(planned).map(line => "{line.count} {line.kind.name}") == ["1 Standard"]
  expect planned.size == 3 and total(planned) == 15
}

expect lines([]).is_empty() and total([]) == 0

test "kinds with one fee get a line each, a free one gets a line, and no cent is lost" {
  (card, wallet, free) = (
    Kind { ..standard, id: "2", name: "Card", fee: 7.35 },
    Kind { ..standard, id: "1", name: "Wallet", fee: 7.35 },
    Kind { ..standard, id: "3", name: "Free", fee: 0 },
  )

  planned =
    planner.plan([free, card, wallet, card, card].map(it => errand("deed", 1, :kept, it)), [])
  expect lines(planned).map(line => "{line.count} {line.kind.name} {line.amount()}")
    == ["1 Wallet 7.35", "3 Card 22.05", "1 Free 0.00"]
  expect total(planned) == 29.40
}

test "the dearest order that a form allows" {
  dearest = Kind { ..standard, fee: 1_000 }
  planned = planner.plan(List.filled(30, errand("deed", 1, :kept, dearest)), [])
  expect lines(planned).map(line => line.amount()) == [30_000] and total(planned) == 30_000
}
