// The list of copies that a couple already has. It's worked out from their orders each time, so an
// order's bookings come and go with its status, and nothing has to release them.
import time { Date }
import server/backend { User }
import ../share/copies { CopyId, Errand, Existing, OwnCopy, PlannedCopy }
import ./access
import ./drawer { Added, Drawer }
import ./order { Order }
import ./own_copy_rules { is_home_for, is_free_on, is_list_of, kind_of, standing_order }
import ./own_orders { OwnOrder }
import ./state { State }

part copy_list_proof

// What one standing order plans for one copy. `is_ready` is also true once it's collected.
data Booking { order_id: Text, position: Int, planned: PlannedCopy, is_ready: Bool }

fn Booking.copy_id(self) -> CopyId { @planned.id_in(@order_id, @position) }

// A copy as it came to the couple, whatever has become of it since.
data Source { id: CopyId, kind_id: Text, since: Date }

pub fn for_couple(db: State, user: User) -> List<OwnCopy> {
  claim succeeds and is_list_of(result, db, user.id)

  (booked, said) = (bookings(db, user), access.own_drawer(db, user))
  found = sources(booked, said)
  listed = entries(db, booked, said, found)
  proof is_the_list(listed, booked, said, found, db, user.id)
  listed
}

fn bookings(db: State, user: User) -> List<Booking> {
  claim succeeds and are_bookings_of(result, db, user.id)

  oldest_first(own_orders.all(db, user))
}

fn oldest_first(theirs: [OwnOrder]) -> List<Booking> {
  proved require theirs.strictly_sorted((a, b) => a.id > b.id)
  claim are_bookings_from(result, theirs, 0)

  var booked = List<Booking>()
  for at, it in reverse theirs {
    invariant are_bookings_from(booked, theirs, at)

    booked.append(bookings_in(it.id, it.saved))
  }

  booked
}

fn bookings_in(order_id: Str, saved: Order) -> List<Booking> {
  claim every it in result { is_booking_in(it, order_id, saved) }
  claim every id: Text {
    every position: Int {
      times_in(result, id, position) == Int(id == order_id and books(saved, position))
    }
  }

  var booked = List<Booking>()
  if not saved.stands() { return booked }

  is_ready = saved.status is :ready | :collected
  for done, planned in saved.contents.copies {
    invariant every it in booked { is_booking_in(it, order_id, saved) }

    booked.push(Booking { order_id, position: done, planned, is_ready })
  }

  booked
}

fn sources(booked: [Booking], said: Drawer) -> List<Source> {
  claim are_sources(result, booked, said)

  made = booked.filter_map(it => made_by(it, said))
  added =
    said.added.map((id, it) => Source { id: :added(id), kind_id: it.kind_id, since: it.free_from })
  prove every id: CopyId {
    made.count(it => it.id == id) <= booked.count(it => CopyId.made(it.order_id, it.position) == id)
  } by {
    fewer_after(
      booked,
      it => made_by(it, said),
      it => CopyId.made(it.order_id, it.position) == id,
      it => it.id == id,
    )
  }

  prove every id: CopyId { added.count(it => it.id == id) <= Int(id is :added(_)) }
  made + added
}

fn made_by(booking: Booking, said: Drawer) -> Source? {
  (id, planned) = (booking.copy_id(), booking.planned)
  if not booking.is_ready or not planned.is_new() or said.removed.has(id) { return none }
  Source { id, kind_id: planned.kind.id, since: planned.errands[0].date }
}

// This reads only the clerk's list from `db`, which privacy.stet relies on.
fn entries(db: State, booked: [Booking], said: Drawer, found: [Source]) -> List<OwnCopy> {
  claim are_entries(result, db, booked, said, found)

  errands = errands_by_copy(booked)
  var listed = List<OwnCopy>()
  for done, source in found {
    invariant are_entries(listed, db, booked, said, found[..done])

    if entry(db, said, source, errands.get(source.id) else []) is some(own) { listed.push(own) }
  }

  listed
}

fn errands_by_copy(booked: [Booking]) -> Map<CopyId, List<Errand>> {
  claim has_errands_of(result, booked)

  var errands = Map<CopyId, List<Errand>>()
  for done, it in booked {
    invariant has_errands_of(errands, booked[..done])

    errands.get_or_insert(it.copy_id(), []).extend(it.planned.errands)
  }

  errands
}

// Gives none if one of its errands keeps the copy, or its kind is no longer on offer.
fn entry(db: State, said: Drawer, source: Source, errands: [Errand]) -> OwnCopy? {
  claim if result is some(own) {
    own.existing.id == source.id and db.kinds.row(source.kind_id) == own.kind
  }

  claim every date: Date {
    (result is some(own) and own.existing.free_from <= date)
      == (db.kinds.has(source.kind_id)
        and is_due(source, said, date)
        and are_back_for(errands, date))
  }

  kind = try db.kinds.get(source.kind_id)
  var free_from = max(source.since, said.late_until.get(source.id) else source.since)
  for done, errand in errands {
    invariant every date: Date {
      (free_from <= date) == (is_due(source, said, date) and are_back_for(errands[..done], date))
    }

    free_from = max(free_from, try errand.free_again())
  }

  back_on = errands.map(errand => errand.last_day()).max()
  OwnCopy { kind, existing: Existing { id: source.id, free_from, back_on } }
}
