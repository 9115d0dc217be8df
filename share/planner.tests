import time { Date }
import ./certificates { Handling }

pub const standard = Kind { id: "standard", name: "Standard", description: "", fee: 15, hue: 1 }
pub const apostille = Kind { id: "apostille", name: "Apostille", description: "", fee: 40, hue: 2 }

// Day 1 is March 1, 2027, and later days run on into April.
pub fn march(day: Int) -> Date {
  Date.of(2027, 3, 1)?.plus_days(day - 1) else panic("that's a date")
}

pub fn errand(name: Str, day: Int, handling: Handling, kind: Kind = standard) -> Errand {
  Errand { id: name, name, kind, date: march(day), handling }
}

// Gives each copy's errands, as in "bank passport".
fn routes(errands: List<Errand>) -> List<Text> {
  plan(errands).map(planned => planned.errands.map(it => it.name).join(" "))
}

expect plan([]).is_empty()

test "a copy is free the day after it comes back, and not on that day" {
  license = errand("license", 1, :returned(10))
  expect routes([license, errand("bank", 11, :returned(0))]) == ["license", "bank"]
  expect routes([license, errand("bank", 12, :returned(0))]) == ["license bank"]
}

test "a copy that's handed straight back can go out again that day" {
  (a, b) = (errand("a", 5, :returned(0)), errand("b", 5, :returned(0)))
  last = errand("last", 5, each(:kept, :returned(1), :returned(42)))
  expect routes([a, b]) == ["a b"]
  expect routes(each([last, a, b], [a, last, b], [a, b, last])) == ["a b last"]
  expect routes([last, a, errand("deed", 5, :kept), b]) == ["a b last", "deed"]
}

test "a copy that's away for just one day is out on both days" {
  overnight = errand("overnight", 5, :returned(1))
  expect routes([overnight, errand("bank", 6, :returned(0))]) == ["overnight", "bank"]
  expect routes([overnight, errand("deed", each(5, 6), :kept)]) == ["overnight", "deed"]
  expect routes([overnight, errand("bank", 7, :returned(0))]) == ["overnight bank"]
}

test "a copy can be kept at the end, but is never used after that" {
  bank = errand("bank", 5, :returned(0))
  expect routes([errand("deed", 6, :kept), bank]) == ["bank deed"]
  expect routes([bank, errand("deed", each(4, -9_000), :kept)]) == ["deed", "bank"]
}

test "a copy that's home doesn't stand in for another kind" {
  errands: List<Errand> = [errand("bank", 1, :returned(0)), errand("visa", 9, :kept, apostille)]
  expect plan(errands).map(it => it.kind.name) == ["Standard", "Apostille"]
}

// ## Against a slow model

type Soon = Int where 1 <= it <= 12
type Brief = Int where 0 <= it <= 5

data Drawn { day: Soon, days_away: Brief?, is_abroad: Bool }

fn Drawn.last_day(self) -> Int {
  if @days_away is some(days) { @day + days } else { 1_000 }
}

fn can_share(a: Drawn, b: Drawn) -> Bool {
  are_apart = a.last_day() < b.day or b.last_day() < a.day
  can_share_a_day = a.day == b.day and (a.days_away == 0 or b.days_away == 0)
  a.is_abroad == b.is_abroad and (are_apart or can_share_a_day)
}

// Tries every way of dealing the errands into piles.
fn fewest_piles(left: [Drawn], piles: List<List<Drawn>>) -> Int {
  next = left.first() else return piles.size
  var with_new_pile = copy piles
  with_new_pile.push([next])
  var fewest = fewest_piles(left[1..], with_new_pile)
  for i, pile in piles {
    if not pile.all(other => can_share(other, next)) { continue }
    var joined = copy piles
    joined[i].push(next)
    fewest = min(fewest, fewest_piles(left[1..], joined))
  }

  fewest
}

test "no way of dealing out the errands takes fewer copies" (all_drawn: List<Drawn>) {
  drawn = all_drawn[..min(all_drawn.size, 7)]
  errands = drawn.map(
    it => errand(
      "errand",
      it.day,
      if it.days_away is some(days) { :returned(days) } else { :kept },
      if it.is_abroad { apostille } else { standard },
    )
  )

  planned = plan(errands)
  expect planned.size == fewest_piles(drawn, [])
  expect planned.sum(it => it.errands.size) == drawn.size
  expect plan(errands.reversed()).size == planned.size
}
