// A plain model of NOTES.md, which shares no code with the server. model_server.tests compares the
// server's answers with it, and model_pages.tests an order's page.
import ../share/copies { CopyId }
import ./order { Status }

pub type Couple = ann | bo
pub type Listed = bank | visa

pub data Terms { is_abroad: Bool, days_away: Int? }
pub data Ticked { id: Text, use: Listed, day: Int? }

// An errand with all that it takes from the list. A copy that's kept is out until day 1,000.
pub data Trip { id: Text, is_abroad: Bool, fee: Int, first_day: Int, last_day: Int }

// A copy that the couple has, and the first day that it can go out.
pub data Spare { id: CopyId, is_abroad: Bool, free_day: Int }

// Many plans are as good as each other, so `legs` has the one that the server chose.
// `legs_before` has those of the orders that stood when it was placed.
pub data Placed {
  id: Text,
  couple: Couple,
  form: List<Ticked>,
  trips: List<Trip>,
  spares: List<Spare>,
  legs: List<(CopyId, Trip)>,
  legs_before: List<(CopyId, Trip)>,
  wedding: Int,
  status: Status,
}

// It starts as `open_office` leaves things. The lists go by the position of a Listed or a Couple.
pub data Model {
  today: Int = 1,
  standard_fee: Int = 15,
  terms: List<Terms> = [
    Terms { is_abroad: false, days_away: 0 },
    Terms { is_abroad: true, days_away: 30 },
  ],
  forms: List<List<Ticked>> = [[], []],
  orders: List<Placed> = [],
  added: List<List<Spare>> = [[], []],
  late_days: Map<CopyId, Int> = Map(),
  removed: List<CopyId> = [],
}

pub fn Model.trips(self, couple: Couple) -> List<Trip> {
  @forms[Int(couple)].filter_map(ticked => {
    (day, terms) = (try ticked.day, @terms[Int(ticked.use)])
    if day < @today { return none }
    Trip {
      id: ticked.id,
      is_abroad: terms.is_abroad,
      fee: if terms.is_abroad { 40 } else { @standard_fee },
      first_day: day,
      last_day: if terms.days_away is some(days) { day + days } else { 1_000 },
    }
  })
}

fn Trip.is_straight_back(self) -> Bool { @last_day == @first_day }

// Whether the copy is back from this trip in time for a later one.
pub fn Trip.is_home_for(self, later: Trip) -> Bool {
  @last_day < later.first_day or (@is_straight_back() and @last_day == later.first_day)
}

fn Model.standing(self, couple: Couple) -> List<Placed> {
  @orders.filter(it => it.couple == couple and it.status is :waiting | :ready | :collected)
}

// These go by their days, since a restored order may have a copy after one that was placed later.
pub fn Model.standing_legs(self, couple: Couple) -> List<(CopyId, Trip)> {
  @standing(couple).flat_map(it => it.legs).sorted_by(it => (it.1.first_day, it.1.last_day))
}

fn Placed.trips_on(self, id: CopyId) -> List<Trip> {
  @legs.filter(it => it.0 == id).map(it => it.1)
}

pub fn Model.may_restore(self, placed: Placed) -> Bool {
  others = @standing(placed.couple)
  placed.status == :withdrawn
    and placed.trips.all(trip => trip.first_day >= @today)
    and placed.trips.all(trip => others.all(other => other.trips.all(it => it.id != trip.id)))
    and placed.spares.all(spare => @may_book_again(spare.id, placed.trips_on(spare.id), others))
}

fn Model.may_book_again(self, id: CopyId, trips: [Trip], others: [Placed]) -> Bool {
  if trips.is_empty() { return true }
  if @removed.has(id) or trips.any(it => it.first_day < (@late_days.get(id) else 0)) {
    return false
  }

  if id is :made(order_id, _) and others.all(it => it.id != order_id) { return false }
  others.all(other => {
    theirs = other.trips_on(id)
    trips.all(trip => theirs.all(it => trip.is_home_for(it)))
      or trips.all(trip => theirs.all(it => it.is_home_for(trip)))
  })
}

pub fn Model.spares(self, couple: Couple) -> List<Spare> {
  var spares = List<Spare>()
  for placed in @orders {
    if placed.couple != couple or placed.status is not :ready | :collected { continue }
    for (id, trip) in placed.legs {
      if id is :made(order_id, _) and order_id == placed.id and spares.all(it => it.id != id) {
        spares.push(Spare { id, is_abroad: trip.is_abroad, free_day: 0 })
      }
    }
  }

  spares += @added[Int(couple)]
  for edit spare in spares {
    spare.free_day = max(spare.free_day, @late_days.get(spare.id) else 0)
  }

  for (id, trip) in @standing_legs(couple) {
    back = if trip.is_straight_back() { trip.last_day } else { trip.last_day + 1 }
    for edit spare in spares {
      if spare.id == id { spare.free_day = max(spare.free_day, back) }
    }
  }

  spares.filter(it => it.free_day < 1_000 and not @removed.has(it.id))
}

// A trip needs a copy besides those that are still out from earlier days. One that's handed
// straight back can share that with the rest of its day, and each of the day's others needs its
// own.
fn copies_needed(trip: Trip, of_kind: [Trip]) -> Int {
  still_out = of_kind.count(it => it.first_day < trip.first_day <= it.last_day)
  leaving = of_kind.count(it => it.first_day == trip.first_day and not it.is_straight_back())
  still_out + max(1, leaving)
}

// How many of those aren't among the couple's own.
fn shortfall(trip: Trip, trips: [Trip], spares: [Spare]) -> Int {
  copies_needed(trip, trips.filter(it => it.is_abroad == trip.is_abroad))
    - spares.count(it => it.is_abroad == trip.is_abroad and it.free_day <= trip.first_day)
}

// A kind takes as many new copies as it's short of on its worst day.
pub fn fewest_new(trips: [Trip], spares: [Spare], is_abroad: Bool) -> Int {
  of_kind = trips.filter(it => it.is_abroad == is_abroad)
  max(0, of_kind.map(trip => shortfall(trip, trips, spares)).max() else 0)
}

pub fn fewest_copies(trips: [Trip], spares: [Spare]) -> Int {
  fewest_new(trips, spares, false) + fewest_new(trips, spares, true)
}

pub fn first_short_day(trips: [Trip], spares: [Spare]) -> Int? {
  trips.filter(trip => shortfall(trip, trips, spares) > 0).map(trip => trip.first_day).min()
}

// ## What an order's page cautions its couple about

// Gives the order's copies as its timeline numbers them.
fn Placed.copy_ids(self) -> List<CopyId> { Set.of(@legs.map(it => it.0)).keys() }

pub fn Model.warnings(self, placed: Placed) -> List<Text> {
  var warnings = List<Text>()
  if placed.status is :withdrawn | :turned_down { return warnings }
  for i, id in placed.copy_ids() {
    if placed.spares.all(it => it.id != id) { continue }
    for day in placed.trips_on(id).map(it => it.first_day).filter(it => it >= @today) {
      for why in @reasons_to_warn(id, day) { warnings.push("{i + 1}, Mar {day}: {why}") }
    }
  }

  warnings.sorted()
}

fn Model.reasons_to_warn(self, id: CopyId, day: Int) -> List<Text> {
  var reasons = List<Text>()
  for maker in @orders {
    if id is :made(order_id, _) and order_id == maker.id {
      if maker.status == :withdrawn { reasons.push("withdrawn") }
      if maker.status == :turned_down { reasons.push("turned down") }
    }
  }

  if @removed.has(id) {
    reasons.push("removed")
  } else if @late_days.get(id) is some(late) and day < late {
    reasons.push("until Mar {late}")
  }

  reasons
}

// Says of each errand on the timeline whether doing it first would leave another with no copy.
pub fn Model.to_do_last(self, placed: Placed) -> List<Bool> {
  var known = placed.legs + placed.legs_before
  if placed.status is not :withdrawn | :turned_down { known += @standing_legs(placed.couple) }
  placed.legs.map(((id, trip)) => known.any(((other_id, other)) => {
    other_id == id
      and other.is_home_for(trip)
      and other.first_day == trip.first_day
      and not trip.is_home_for(other)
  }))
}
