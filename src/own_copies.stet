// The copies that a couple already has. The list is worked out from their orders each time, so an
// order's bookings come and go with its status, and nothing has to release them.
import calls { Edit }
import time { Date }
import server/backend { Now, ServerZone, Tx, User }
import server/private_rows { Private }
import ../share/copies { CopyId, Errand, Existing, OwnCopy, PlannedCopy }
import ./access
import ./choices
import ./drawer { Added, Drawer, max_added }
import ./kinds
import ./office_day
import ./order { Order }
import ./orders
import ./state { State }

// What one standing order plans for one copy. `is_made` says that the office has made the copy for
// that order.
data Booking { id: CopyId, planned: PlannedCopy, is_made: Bool }

// A copy as it came to the couple, whatever has become of it since.
data Source { id: CopyId, kind_id: Text, since: Date }

pub fn list(db: State, user: User) -> List<OwnCopy> {
  (booked, said) = (bookings(db, user), access.own_drawer(db, user))
  errands = errands_by_copy(booked)
  sources(booked, said)
    .filter_map(source => entry(db, said, source, errands.get(source.id) else []))
}

// Gives the oldest order's first.
fn bookings(db: State, user: User) -> List<Booking> {
  orders.own_ids(db, user).reversed().flat_map(id => bookings_in(id, access.order(db, user, id)))
}

fn bookings_in(order_id: Str, saved: Order) -> List<Booking> {
  if not saved.stands() { return [] }

  planned = saved.contents.copies
  List.filled_by(planned.size, at => Booking {
    id: planned[at].id_in(order_id, at),
    planned: planned[at],
    is_made: planned[at].is_new() and saved.status is :ready | :collected,
  })
}

fn errands_by_copy(booked: [Booking]) -> Map<CopyId, List<Errand>> {
  var errands = Map<CopyId, List<Errand>>()
  for booking in booked {
    errands.get_or_insert(booking.id, []).extend(booking.planned.errands)
  }

  errands
}

fn sources(booked: [Booking], said: Drawer) -> List<Source> {
  made = booked.filter(it => it.is_made and not said.removed.has(it.id))
  made.map(it => Source {
    id: it.id,
    kind_id: it.planned.kind.id,
    since: it.planned.errands[0].date,
  })
    + said.added.map((id, it) => Source {
      id: :added(id),
      kind_id: it.kind_id,
      since: it.free_from,
    })
}

// Gives none if one of its errands keeps the copy, or its kind is no longer on offer.
fn entry(db: State, said: Drawer, source: Source, errands: [Errand]) -> OwnCopy? {
  kind = try db.kinds.get(source.kind_id)
  var free_from = max(source.since, said.late_until.get(source.id) else source.since)
  for errand in errands { free_from = max(free_from, try errand.free_again()) }

  back_on = errands.map(errand => errand.last_day()).max()
  OwnCopy { kind, existing: Existing { id: source.id, free_from, back_on } }
}

// Adds a copy from elsewhere.
export mutation add(
  user: User,
  edit db: State,
  edit tx: Tx,
  now: Now,
  zone: ServerZone,
  kind_id: Text,
  free_from: Date,
) -> CopyId {
  kinds.check_offered(db, kind_id)
  check_not_too_far(free_from, office_day.today(zone, now))
  if list(db, user).count(own => own.existing.id is :added(_)) >= max_added {
    fail calls.invalid("Your list can hold up to {max_added} copies from elsewhere.")
  }

  id = tx.new_id()
  var said = access.own_drawer(db, user)
  said.added[id] = Added { kind_id, free_from }
  save(edit db, tx, said)
  :added(id)
}

pub data Lateness { free_from: Date? }

// Says that a copy won't be free until a date, or takes that back.
export mutation set_late(
  user: User,
  edit db: State,
  edit tx: Tx,
  now: Now,
  zone: ServerZone,
  id: CopyId,
  change: Edit<Lateness>,
) -> Lateness {
  check_listed(db, user, id)
  var said = access.own_drawer(db, user)
  late = change.over(Lateness { free_from: said.late_until.get(id) })
  if late.free_from is some(date) {
    check_not_too_far(date, office_day.today(zone, now))
    said.late_until[id] = date
  } else {
    _ = said.late_until.swap_remove(id)
  }

  save(edit db, tx, said)
  late
}

export mutation remove(user: User, edit db: State, edit tx: Tx, id: CopyId) {
  check_listed(db, user, id)
  var said = access.own_drawer(db, user)
  _ = said.late_until.swap_remove(id)
  match id {
    :made(_, _) => _ = said.removed.add(id)
    :added(added_id) => said.added.retain((other, _) => other != added_id)
  }

  save(edit db, tx, said)
}

// This only looks at the caller's list, so someone else's copy is refused like one that never was.
fn check_listed(db: State, user: User, id: CopyId) {
  if not list(db, user).any(own => own.existing.id == id) {
    fail calls.not_found("That copy is no longer on your list.")
  }
}

fn check_not_too_far(free_from: Date, today: Date) {
  if free_from > choices.last_allowed(today) {
    fail calls.invalid("Choose a date in the next two years.", field: "free_from")
  }
}

fn save(edit db: State, tx: Tx, said: Drawer) {
  db.drawers.put(tx.user_id, Private(tx.user_id, said))
}
