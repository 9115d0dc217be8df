// Takes drawn steps on both the server and the model, and compares them after each. It covers what
// no claim does: the edits to a form, to a couple's copies and to the clerk's list, and which moves
// are accepted.
import calls { Edit, Seen }
import time
import server/scenarios { TestClient, kill, start, wait }
import ../share/certificates { Handling, KindDetails, Use }
import ../share/copies { CopyId, PlannedCopy }
import ../share/planner { march }
import ./desk
import ./errands
import ./kinds
import ./main { play }
import ./model {
  Couple, Listed, Model, Placed, Spare, Terms, Ticked, Trip, fewest_copies, fewest_new,
  first_short_day,
}
import ./order { Progress, Status }
import ./orders
import ./own_copies
import ./scenes {
  Office, add_copy, joined, late_call, marriage_of, open_office, progress_of, restore, submission,
  tip_for, withdraw,
}

pub type Day = Int where 1 <= it <= 6
type Wedding = Int where 0 <= it <= 3
pub type Away = Int where 0 <= it <= 2

// A position in a list, which wraps around, so that a step seldom has nothing to act on.
pub type Pick = Int where 0 <= it <= 5

pub type Step =
  | add(Couple, Listed, Day)
  | redate(Couple, Pick, Day?)
  | take_tip(Couple, Pick, Day)
  | remove(Couple, Pick)
  | untick(Couple, Listed)
  | submit(Couple, Wedding)
  | mark(Pick, Status)
  | turn_down(Pick)
  | withdraw(Couple, Pick)
  | restore(Couple, Pick)
  | plan_again(Couple, Pick)
  | add_copy(Couple, is_abroad: Bool, Day)
  | set_late(Couple, Pick, Day?)
  | remove_copy(Couple, Pick)
  | change_use(Listed, is_abroad: Bool, days_away: Away?)
  | raise_fee
  | next_day
  | crash

type Steps = List<Step> where it.size <= 20

fn day_of(date: time.Date) -> Int { time.days_between(march(0), date) }

fn legs_of(order_id: Str, planned: [PlannedCopy]) -> List<(CopyId, Trip)> {
  var legs = List<(CopyId, Trip)>()
  for position, it in planned {
    for errand in it.errands {
      first_day = day_of(errand.date)
      trip = Trip {
        id: errand.id,
        is_abroad: errand.kind.name == "Apostille",
        fee: errand.kind.fee.units / 100,
        first_day,
        last_day: if errand.handling is :returned(days) { first_day + days } else { 1_000 },
      }

      legs.push((it.existing?.id else :made(order_id, position), trip))
    }
  }

  legs
}

fn expect_copies_for(planned: [PlannedCopy], trips: [Trip], spares: [Spare]) {
  legs = legs_of("", planned)
  expect legs.map(it => it.1).sorted_by(it => it.id[..]) == trips.sorted_by(it => it.id[..])
  expect planned.count(it => it.existing is none) == fewest_copies(trips, spares)

  var days_on_new = List<Int>()
  for (id, trip) in legs {
    if id is :made("", _) {
      days_on_new.push(trip.first_day)
    } else {
      expect spares.any(it => {
        it.id == id and it.is_abroad == trip.is_abroad and it.free_day <= trip.first_day
      })
    }
  }

  expect days_on_new.min() == first_short_day(trips, spares)
}

// This doesn't go by the list, or by when a copy is said to be free.
fn expect_no_clash(legs: [(CopyId, Trip)]) {
  for i, (id, later) in legs {
    for (other_id, earlier) in legs[..i] { expect id != other_id or earlier.is_home_for(later) }
  }
}

pub data Scene { office: Office, couples: List<TestClient> }

fn Scene.use_id(self, use: Listed) -> Str {
  if use == :bank { @office.bank } else { @office.visa }
}

fn Scene.seen(self, placed: Placed) -> Seen<Progress> {
  Seen.of(progress_of(@couples[Int(placed.couple)], placed.id))
}

pub fn Scene.expect_same_as(self, model: Model) {
  for couple in Couple.all {
    client = @couples[Int(couple)]
    sheet = client.send(Server.errands.mine())
    expect sheet.rows.map(row => (row.id, row.date))
      == model.forms[Int(couple)].map(it => (it.id, it.day.map(day => march(day))))
    expect model.spares(couple) == sheet.owned.map(it => Spare {
      id: it.existing.id,
      is_abroad: it.kind.name == "Apostille",
      free_day: day_of(it.existing.free_from),
    })

    expect_copies_for(sheet.copies, model.trips(couple), model.spares(couple))
    expect_no_clash(model.standing_legs(couple) + legs_of("", sheet.copies))
    expect client.send(Server.orders.mine()).map(it => (it.id, it.progress.status))
      == model.orders.filter(it => it.couple == couple).map(it => (it.id, it.status)).reversed()
  }

  for placed in model.orders {
    details = @office.clerk.send(Server.desk.one(placed.id))
    expect_copies_for(details.copies, placed.trips, placed.spares)
    expect legs_of(placed.id, details.copies) == placed.legs
    expect day_of(details.summary.first_needed) == first_short_day(placed.trips, placed.spares)
    expect details.summary.total.units
      == 100 * [false, true].sum(is_abroad => {
        fee = placed.trips.first_where(it => it.is_abroad == is_abroad)?.fee else 0
        fee * fewest_new(placed.trips, placed.spares, is_abroad)
      })
  }

  workload = @office.clerk.send(Server.desk.workload())
  for tray in workload.trays {
    expect tray.count == model.orders.count(it => it.status == tray.status)
  }

  expect workload.copies_to_make == model.orders
    .filter(it => it.status == :waiting)
    .sum(it => fewest_copies(it.trips, it.spares))
}

// A stranger is told that there's no such order, whatever its status.
fn Placed.reply_to(self, sender: Couple, is_allowed: Bool) -> Int {
  if sender != @couple { 404 } else if is_allowed { 200 } else { 400 }
}

// The copy may be either couple's, or may have been removed.
fn Model.picked_copy(self, pick: Pick) -> CopyId {
  ids = (@spares(:ann) + @spares(:bo)).map(it => it.id) + @removed
  if ids.is_empty() { :added("none") } else { ids[pick % ids.size] }
}

fn Model.reply_about(self, id: CopyId, sender: Couple) -> Int {
  if @spares(sender).any(it => it.id == id) { 200 } else { 404 }
}

pub fn Scene.take_step(self, edit model: Model, step: Step) {
  match step {
    :add(couple, use, day) => {
      client = @couples[Int(couple)]
      client.send(Server.errands.add_another(@use_id(use)))
      row = client.send(Server.errands.mine()).rows.last() else panic("it was just added")
      client.send(Server.errands.set_date(row.id, march(day)))
      model.forms[Int(couple)].push(Ticked { id: row.id, use, day: Int(day) })
    }
    :redate(couple, pick, day) => {
      edit form = model.forms[Int(couple)]
      if form.is_empty() { return }
      edit ticked = form[pick % form.size]
      @couples[Int(couple)].send(Server.errands.set_date(ticked.id, day.map(it => march(it))))
      ticked.day = day.map(it => Int(it))
    }
    :take_tip(couple, pick, day) => {
      edit form = model.forms[Int(couple)]
      if form.is_empty() { return }
      edit ticked = form[pick % form.size]
      client = @couples[Int(couple)]
      client.send(tip_for(client, ticked.id, day))
      ticked.day = Int(day)
    }
    :remove(couple, pick) => {
      edit form = model.forms[Int(couple)]
      if form.is_empty() { return }
      @couples[Int(couple)].send(Server.errands.remove(form.remove(pick % form.size).id))
    }
    :untick(couple, use) => {
      @couples[Int(couple)].send(Server.errands.set_ticked(@use_id(use), false))
      model.forms[Int(couple)].retain(it => it.use != use)
    }
    :submit(couple, wedding) => @submit(edit model, couple, wedding)
    :mark(pick, status) => if not model.orders.is_empty() {
      edit placed = model.orders[pick % model.orders.size]
      is_one_step = (Int(placed.status) - Int(status)).abs() == 1
        and placed.status is :waiting | :ready | :collected
        and status is :waiting | :ready | :collected
      is_allowed = is_one_step and (placed.status != :waiting or placed.wedding <= model.today)
      reply = @office.clerk.post_call(Server.desk.mark(@seen(placed), status))
      expect reply.status() == if is_allowed { 200 } else { 400 }
      if is_allowed { placed.status = status }
    }
    :turn_down(pick) => if not model.orders.is_empty() {
      edit placed = model.orders[pick % model.orders.size]
      reply = @office.clerk.post_call(Server.desk.turn_down(@seen(placed), "Junk."))
      expect reply.status() == if placed.status == :waiting { 200 } else { 400 }
      if placed.status == :waiting { placed.status = :turned_down }
    }
    :withdraw(couple, pick) => if not model.orders.is_empty() {
      edit placed = model.orders[pick % model.orders.size]
      reply = @couples[Int(couple)].post_call(Server.orders.withdraw(@seen(placed)))
      expect reply.status() == placed.reply_to(couple, placed.status is :waiting | :withdrawn)
      if reply.status() == 200 { placed.status = :withdrawn }
    }
    :restore(couple, pick) => if not model.orders.is_empty() {
      at = pick % model.orders.size
      placed = copy model.orders[at]
      reply = @couples[Int(couple)].post_call(Server.orders.restore(@seen(placed)))
      expect reply.status() == placed.reply_to(couple, model.may_restore(placed))
      if reply.status() != 200 { return }
      model.orders[at].status = :waiting
      model.forms[Int(couple)].retain(ticked => placed.form.all(it => it.id != ticked.id))
    }
    :plan_again(couple, pick) => if not model.orders.is_empty() {
      placed = model.orders[pick % model.orders.size]
      reply = @couples[Int(couple)].post_call(Server.orders.plan_again(placed.id))
      expect reply.status() == placed.reply_to(couple, placed.status is :withdrawn | :turned_down)
      if reply.status() != 200 { return }
      edit form = model.forms[Int(couple)]
      for ticked in placed.form {
        if form.all(it => it.id != ticked.id) { form.push(ticked) }
      }
    }
    :add_copy(couple, is_abroad, day) => {
      kind_id = if is_abroad { @office.apostille } else { @office.standard }
      id = @couples[Int(couple)].send(Server.own_copies.add(kind_id, march(day)))
      model.added[Int(couple)].push(Spare { id, is_abroad, free_day: day })
    }
    :set_late(couple, pick, day) => {
      id = model.picked_copy(pick)
      client = @couples[Int(couple)]
      reply = client.post_call(late_call(client, id, day.map(it => Int(it))))
      expect reply.status() == model.reply_about(id, couple)
      if reply.status() == 200 { model.late_days[id] = day else 0 }
    }
    :remove_copy(couple, pick) => {
      id = model.picked_copy(pick)
      reply = @couples[Int(couple)].post_call(Server.own_copies.remove(id))
      expect reply.status() == model.reply_about(id, couple)
      if reply.status() == 200 { model.removed.push(id) }
    }
    :change_use(use, is_abroad, days_away) => {
      kind_id = if is_abroad { @office.apostille } else { @office.standard }
      handling: Handling = if days_away is some(days) { :returned(days) } else { :kept }
      @office.change_use(@use_id(use), Use { ..@office.use(@use_id(use)), kind_id, handling })
      model.terms[Int(use)] = Terms { is_abroad, days_away: days_away.map(it => Int(it)) }
    }
    :raise_fee => {
      was = @office.clerk.send(Server.kinds.list())[0].details()
      raising = Edit.of(was, KindDetails { ..was, fee: was.fee + 1 })
      _ = @office.clerk.send(Server.kinds.update(@office.standard, raising))
      model.standard_fee += 1
    }
    :next_day => {
      wait(24h)
      model.today += 1
    }
    :crash => {
      kill()
      start([])
    }
  }
}

fn Scene.submit(self, edit model: Model, couple: Couple, wedding: Int) {
  (client, form, trips) = (@couples[Int(couple)], model.forms[Int(couple)], model.trips(couple))
  (shown, spares) = (client.send(Server.errands.mine()).copies, model.spares(couple))
  reply = client.post_call(submission(client, marriage_of("Ann", wedding)))
  is_complete = trips.size == form.size
    and trips.all(it => wedding <= it.first_day)
    and fewest_copies(trips, spares) > 0
  expect reply.status() == if is_complete { 200 } else { 400 }
  if is_complete {
    model.orders.push(Placed {
      id: reply.text_at(""),
      couple,
      form,
      trips,
      spares,
      legs: legs_of(reply.text_at(""), shown),
      legs_before: model.standing_legs(couple),
      wedding,
      status: :waiting,
    })

    model.forms[Int(couple)] = []
  }
}

// Drawn steps alone would seldom get as far as an order, so every run starts with these.
const opening: List<Step> = [
  :add(:ann, :bank, 3), :add(:ann, :bank, 4), :submit(:ann, 0), :withdraw(:ann, 0),
  :add(:bo, :visa, 2), :submit(:bo, 0), :add(:bo, :bank, 2), :submit(:bo, 2),
  :add(:bo, :bank, 5), :add(:bo, :bank, 5), :add(:bo, :visa, 4), :add_copy(:bo, false, 4),
  :add(:ann, :bank, 2), :submit(:ann, 0), :mark(3, :ready),
  :add(:ann, :visa, 6), :add(:ann, :bank, 3), :submit(:ann, 0),
  :add(:ann, :visa, 6), :add(:ann, :bank, 2),
]

fn compare(first_steps: [Step], steps: [Step]) {
  play(() => {
    scene = Scene { office: open_office(), couples: [joined("ann"), joined("bo")] }
    var model = Model {}
    for step in first_steps { scene.take_step(edit model, step) }
    for step in steps {
      scene.take_step(edit model, step)
      scene.expect_same_as(model)
    }
  })
}

test "the server agrees with a plain model of forms and orders" (steps: Steps) with scenarios {
  set_time_limit(2m)
  compare(opening, steps)
}

// Drawn steps seldom give two orders a claim on one copy, so this draws whole orders that want it.
pub data Rival { day: Day, second_day: Day?, days_away: Away?, is_withdrawn: Bool }
type Rivals = List<Rival> where 2 <= it.size <= 3

pub fn Rival.steps(self, pick: Pick) -> List<Step> {
  var steps: List<Step> = [:change_use(:bank, false, @days_away), :add(:ann, :bank, @day)]
  if @second_day is some(day) { steps.push(:add(:ann, :bank, day)) }
  steps += [:add(:ann, :visa, 6), :submit(:ann, 0)]
  if @is_withdrawn { steps.push(:withdraw(:ann, pick)) }
  steps
}

test "it agrees on which orders can be restored, when they want the same copy" (
  rivals: Rivals,
  late_day: Day?,
) with scenarios {
  set_time_limit(2m)
  var placing: List<Step> = [:add_copy(:ann, false, 1)]
  for i, rival in rivals { placing += rival.steps(Pick(i)) }
  compare(placing, [
    :set_late(:ann, 0, late_day), :restore(:ann, 0), :restore(:ann, 1), :restore(:ann, 2),
    :withdraw(:ann, 0), :restore(:ann, 2), :restore(:ann, 1), :restore(:ann, 0),
  ])
}
