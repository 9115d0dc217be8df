import ./planner { apostille, errand, march, own_copy }

fn found(
  errands: List<Errand>,
  owned: List<OwnCopy> = [],
  last_day: Int = 700,
) -> List<(Text, Date)> {
  find(errands, owned, march(last_day)).map(saving => (saving.errand.name, saving.new_date))
}

test "of the delays that save a copy, the shortest is offered" {
  errands: List<Errand> = [errand("passport", 1, :returned(42)), errand("bank", 3, :returned(0))]
  expect found(errands) == [("passport", march(3))]
}

test "an errand waits until the day after a copy is back, unless that's handed straight back" {
  bank = errand("bank", 8, :returned(0))
  expect found([errand("health", 1, :returned(7)), bank]) == [("bank", march(9))]
  expect found([errand("deed", 6, :kept), bank]) == [("deed", march(8))]
  expect found([errand("deed", 8, :kept), bank]).is_empty()
}

test "each kind gets a saving of its own, unless that would be too far ahead" {
  errands: List<Errand> = [
    errand("license", 1, :returned(10)),
    errand("deed", 9, :kept),
    errand("visa", 1, :returned(30), apostille),
    errand("register", 2, :kept, apostille),
  ]

  expect found(errands) == [("deed", march(12)), ("register", march(32))]
  expect found(errands, last_day: 31) == [("deed", march(12))]
}

test "nothing is offered if no delay would help" {
  expect found([errand("deed", 1, :kept), errand("pension", 5, :kept)]).is_empty()
  expect found([errand("bank", 1, :returned(0)), errand("deed", 2, :kept)]).is_empty()
}

test "an errand can wait for a copy that the couple has, if that's the shortest delay" {
  bank = errand("bank", 8, :returned(0))
  owned: List<OwnCopy> = [own_copy("a", 30), own_copy("b", 9, apostille), own_copy("c", 20)]
  expect found([bank], owned: owned) == [("bank", march(20))]
  expect found([bank], owned: owned, last_day: 19).is_empty()
  expect found([errand("deed", 6, :kept), bank], owned: owned) == [("deed", march(8))]
}

test "nothing is offered that would only spare a copy that the couple has" {
  errands: List<Errand> = [errand("deed", 6, :kept), errand("bank", 8, :returned(0))]
  expect found(errands, owned: [own_copy("a", 1), own_copy("b", 1)]).is_empty()
}

type Small = Int where 0 <= it <= 8

test "no shorter delay saves a new copy, trying every errand on every day" (
  drawn: List<(Small, Small?)>,
  free_days: List<Small>,
) {
  var errands = List<Errand>()
  for i, (day, away) in drawn[..min(drawn.size, 5)] {
    errands.push(errand("{i}", day, if away is some(days) { :returned(days) } else { :kept }))
  }

  owned = List.filled_by(min(free_days.size, each(0, 2, 6)), i => own_copy("{i}", 2 * free_days[i]))
  needed = copies.new_only(planner.plan(errands, owned)).size
  saves_a_copy = List.filled_by(20, i => i + 1).filter(delay => errands.any(moved => {
    later = Errand { ..moved, date: moved.date.plus_days(delay) else panic("that's a date") }
    copies.new_only(planner.plan(errands.filter(it => it != moved) + [later], owned)).size < needed
  }))

  expect find(errands, owned, march(700)).first().map(it => it.delay()) == saves_a_copy.first()
}
