import time { Date }
import ./certificates { Handling }
import ./copies { Existing }

pub const standard = Kind { id: "standard", name: "Standard", description: "", fee: 15, hue: 1 }
pub const apostille = Kind { id: "apostille", name: "Apostille", description: "", fee: 40, hue: 2 }

// Day 1 is March 1, 2027, and later days run on into April.
pub fn march(day: Int) -> Date {
  Date.of(2027, 3, 1)?.plus_days(day - 1) else panic("that's a date")
}

pub fn errand(name: Str, day: Int, handling: Handling, kind: Kind = standard) -> Errand {
  Errand { id: name, name, kind, date: march(day), handling }
}

pub fn own_copy(name: Str, free_day: Int, kind: Kind = standard) -> OwnCopy {
  OwnCopy { kind, existing: Existing { id: :added(name), free_from: march(free_day) } }
}

// Gives each copy's errands, as in "bank passport", after its name if the couple already has it.
fn routes(errands: List<Errand>, owned: List<OwnCopy> = []) -> List<Text> {
  plan(errands, owned).map(planned => {
    names = planned.errands.map(it => it.name).join(" ")
    if planned.existing?.id is some(:added(name)) { "{name}: {names}" } else { names }
  })
}

expect plan([], []).is_empty() and plan([], [own_copy("a", 1)]).is_empty()

test "a copy is free the day after it comes back, and not on that day" {
  license = errand("license", 1, :returned(10))
  expect routes([license, errand("bank", 11, :returned(0))]) == ["license", "bank"]
  expect routes([license, errand("bank", 12, :returned(0))]) == ["license bank"]
}

test "a copy that's handed straight back can go out again that day" {
  (a, b) = (errand("a", 5, :returned(0)), errand("b", 5, :returned(0)))
  last = errand("last", 5, each(:kept, :returned(1), :returned(42)))
  expect routes([a, b]) == ["a b"]
  expect routes(each([last, a, b], [a, last, b], [a, b, last])) == ["a b last"]
  expect routes([last, a, errand("deed", 5, :kept), b]) == ["a b last", "deed"]
}

test "a copy that's away for just one day is out on both days" {
  overnight = errand("overnight", 5, :returned(1))
  expect routes([overnight, errand("bank", 6, :returned(0))]) == ["overnight", "bank"]
  expect routes([overnight, errand("deed", each(5, 6), :kept)]) == ["overnight", "deed"]
  expect routes([overnight, errand("bank", 7, :returned(0))]) == ["overnight bank"]
}

test "a copy can be kept at the end, but is never used after that" {
  bank = errand("bank", 5, :returned(0))
  expect routes([errand("deed", 6, :kept), bank]) == ["bank deed"]
  expect routes([bank, errand("deed", each(4, -9_000), :kept)]) == ["deed", "bank"]
}

test "a copy that's home doesn't stand in for another kind" {
  errands: List<Errand> = [errand("bank", 1, :returned(0)), errand("visa", 9, :kept, apostille)]
  expect plan(errands, []).map(it => it.kind.name) == ["Standard", "Apostille"]
}

test "a copy that the couple has is used from the day that it's free, for its own kind" {
  bank = errand("bank", 5, each(:returned(0), :returned(3), :kept))
  expect routes([bank], owned: [own_copy("a", each(-400, 5))]) == ["a: bank"]
  expect routes([bank], owned: [each(own_copy("a", 6), own_copy("a", 1, apostille))]) == ["bank"]
}

test "their copy takes the earlier errand, so that the new one is needed later" {
  (card, deed) = (errand("card", 3, :returned(14)), errand("deed", 10, :kept))
  expect routes([deed, card], owned: [own_copy("a", 1)]) == ["a: card", "deed"]
}

test "no more of their copies are used than the errands need" {
  (bank, deed) = (errand("bank", 3, :returned(0)), errand("deed", 10, :kept))
  expect routes([bank, deed], owned: [own_copy("a", 9), own_copy("b", 1), own_copy("c", 1)])
    == ["b: bank deed"]
}

// ## Against a slow model

type Soon = Int where 1 <= it <= 12
type Brief = Int where 0 <= it <= 5

data Drawn { day: Soon, days_away: Brief?, is_abroad: Bool }

fn Drawn.last_day(self) -> Int {
  if @days_away is some(days) { @day + days } else { 1_000 }
}

fn can_share(a: Drawn, b: Drawn) -> Bool {
  are_apart = a.last_day() < b.day or b.last_day() < a.day
  can_share_a_day = a.day == b.day and (a.days_away == 0 or b.days_away == 0)
  a.is_abroad == b.is_abroad and (are_apart or can_share_a_day)
}

// A copy's errands. One that the couple already has can only take those from its free day.
data Pile { drawn: List<Drawn>, own: DrawnCopy? = none }
data DrawnCopy { free_day: Soon, is_abroad: Bool }

fn Pile.can_take(self, next: Drawn) -> Bool {
  if @own is some(own) and (own.is_abroad != next.is_abroad or next.day < own.free_day) {
    return false
  }

  @drawn.all(other => can_share(other, next))
}

// The number of new copies, and then how soon the first is needed. Less is better.
fn cost(first_days: [Int]) -> (Int, Int) { (first_days.size, 0 - (first_days.min() else 0)) }

// Tries every way of dealing the errands into piles.
fn least_cost(left: [Drawn], piles: List<Pile>) -> (Int, Int) {
  next = left.first() else {
    new_piles = piles.filter(it => it.own is none)
    return cost(new_piles.filter_map(pile => pile.drawn.map(it => Int(it.day)).min()))
  }

  var least = least_cost(left[1..], piles + [Pile { drawn: [next] }])
  for i, pile in piles {
    if not pile.can_take(next) { continue }
    var joined = copy piles
    joined[i].drawn.push(next)
    tried = least_cost(left[1..], joined)
    if tried < least { least = tried }
  }

  least
}

fn cost_of(planned: [PlannedCopy]) -> (Int, Int) {
  cost(copies.new_only(planned).map(it => Int(it.errands[0].date.day)))
}

test "no way of dealing out the errands takes fewer new copies, or needs the first later" (
  all_drawn: List<Drawn>,
  all_own: List<DrawnCopy>,
) {
  (drawn, own) = (all_drawn[..min(all_drawn.size, 7)], all_own[..min(all_own.size, each(0, 3))])
  errands = drawn.map(
    it => errand(
      "errand",
      it.day,
      if it.days_away is some(days) { :returned(days) } else { :kept },
      if it.is_abroad { apostille } else { standard },
    )
  )

  owned = List.filled_by(own.size, i => {
    own_copy("{i}", own[i].free_day, if own[i].is_abroad { apostille } else { standard })
  })

  planned = plan(errands, owned)
  expect cost_of(planned) == least_cost(drawn, own.map(it => Pile { drawn: [], own: it }))
  expect planned.sum(it => it.errands.size) == drawn.size
  expect cost_of(plan(errands.reversed(), owned.reversed())) == cost_of(planned)
}
