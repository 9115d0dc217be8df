// The copies that a couple already has. The list is worked out from their orders each time, so an
// order's bookings come and go with its status, and nothing has to release them.
import calls { Edit }
import time { Date }
import server/backend { Now, ServerZone, Tx, User }
import server/private_rows { Private }
import ../share/copies { CopyId, Errand, Existing, OwnCopy, PlannedCopy }
import ./access
import ./choices
import ./drawer { Added, Drawer, max_added }
import ./kinds
import ./office_day
import ./order { Order }
import ./own_copy_rules { is_home_for, is_free_on, is_list_of, kind_of, standing_order }
import ./own_orders { OwnOrder }
import ./state { State }

// What one standing order plans for one copy. `is_ready` is also true once it's collected.
data Booking { order_id: Text, position: Int, planned: PlannedCopy, is_ready: Bool }

fn Booking.copy_id(self) -> CopyId { @planned.id_in(@order_id, @position) }

// A copy as it came to the couple, whatever has become of it since.
data Source { id: CopyId, kind_id: Text, since: Date }

pub fn list(db: State, user: User) -> List<OwnCopy> {
  claim succeeds and is_list_of(result, db, user.id)

  (booked, said) = (bookings(db, user), access.own_drawer(db, user))
  found = sources(booked, said)
  listed = entries(db, booked, said, found)
  proof is_the_list(listed, booked, said, found, db, user.id)
  listed
}

fn bookings(db: State, user: User) -> List<Booking> {
  claim succeeds and are_bookings_of(result, db, user.id)

  oldest_first(own_orders.all(db, user))
}

fn oldest_first(theirs: [OwnOrder]) -> List<Booking> {
  proved require theirs.strictly_sorted((a, b) => a.id > b.id)
  claim are_bookings_from(result, theirs, 0)

  var booked = List<Booking>()
  for at, it in reverse theirs {
    invariant are_bookings_from(booked, theirs, at)

    booked.append(bookings_in(it.id, it.saved))
  }

  booked
}

fn bookings_in(order_id: Str, saved: Order) -> List<Booking> {
  claim every it in result { is_booking_in(it, order_id, saved) }
  claim every id: Text {
    every position: Int {
      times_in(result, id, position) == Int(id == order_id and books(saved, position))
    }
  }

  var booked = List<Booking>()
  if not saved.stands() { return booked }

  is_ready = saved.status is :ready | :collected
  for done, planned in saved.contents.copies {
    invariant every it in booked { is_booking_in(it, order_id, saved) }

    booked.push(Booking { order_id, position: done, planned, is_ready })
  }

  booked
}

fn sources(booked: [Booking], said: Drawer) -> List<Source> {
  claim are_sources(result, booked, said)

  made = booked.filter_map(it => made_by(it, said))
  added =
    said.added.map((id, it) => Source { id: :added(id), kind_id: it.kind_id, since: it.free_from })
  prove every id: CopyId {
    made.count(it => it.id == id) <= booked.count(it => CopyId.made(it.order_id, it.position) == id)
  } by {
    fewer_after(
      booked,
      it => made_by(it, said),
      it => CopyId.made(it.order_id, it.position) == id,
      it => it.id == id,
    )
  }

  prove every id: CopyId { added.count(it => it.id == id) <= Int(id is :added(_)) }
  made + added
}

fn made_by(booking: Booking, said: Drawer) -> Source? {
  (id, planned) = (booking.copy_id(), booking.planned)
  if not booking.is_ready or not planned.is_new() or said.removed.has(id) { return none }
  Source { id, kind_id: planned.kind.id, since: planned.errands[0].date }
}

// This reads only the clerk's list from `db`, which privacy.stet relies on.
fn entries(db: State, booked: [Booking], said: Drawer, found: [Source]) -> List<OwnCopy> {
  claim are_entries(result, db, booked, said, found)

  errands = errands_by_copy(booked)
  var listed = List<OwnCopy>()
  for done, source in found {
    invariant are_entries(listed, db, booked, said, found[..done])

    if entry(db, said, source, errands.get(source.id) else []) is some(own) { listed.push(own) }
  }

  listed
}

fn errands_by_copy(booked: [Booking]) -> Map<CopyId, List<Errand>> {
  claim has_errands_of(result, booked)

  var errands = Map<CopyId, List<Errand>>()
  for done, it in booked {
    invariant has_errands_of(errands, booked[..done])

    errands.get_or_insert(it.copy_id(), []).extend(it.planned.errands)
  }

  errands
}

// Gives none if one of its errands keeps the copy, or its kind is no longer on offer.
fn entry(db: State, said: Drawer, source: Source, errands: [Errand]) -> OwnCopy? {
  claim if result is some(own) {
    own.existing.id == source.id and db.kinds.row(source.kind_id) == own.kind
  }

  claim every date: Date {
    (result is some(own) and own.existing.free_from <= date)
      == (db.kinds.has(source.kind_id)
        and is_due(source, said, date)
        and are_back_for(errands, date))
  }

  kind = try db.kinds.get(source.kind_id)
  var free_from = max(source.since, said.late_until.get(source.id) else source.since)
  for done, errand in errands {
    invariant every date: Date {
      (free_from <= date) == (is_due(source, said, date) and are_back_for(errands[..done], date))
    }

    free_from = max(free_from, try errand.free_again())
  }

  back_on = errands.map(errand => errand.last_day()).max()
  OwnCopy { kind, existing: Existing { id: source.id, free_from, back_on } }
}

// Adds a copy from elsewhere.
export mutation add(
  user: User,
  edit db: State,
  edit tx: Tx,
  now: Now,
  zone: ServerZone,
  kind_id: Text,
  free_from: Date,
) -> CopyId {
  kinds.check_offered(db, kind_id)
  check_not_too_far(free_from, office_day.today(zone, now))
  if list(db, user).count(own => own.existing.id is :added(_)) >= max_added {
    fail calls.invalid("Your list can hold up to {max_added} copies from elsewhere.")
  }

  id = tx.new_id()
  var said = access.own_drawer(db, user)
  said.added[id] = Added { kind_id, free_from }
  save(edit db, tx, said)
  :added(id)
}

pub data Lateness { free_from: Date? }

// Says that a copy won't be free until a date, or takes that back.
export mutation set_late(
  user: User,
  edit db: State,
  edit tx: Tx,
  now: Now,
  zone: ServerZone,
  id: CopyId,
  change: Edit<Lateness>,
) -> Lateness {
  check_listed(db, user, id)
  var said = access.own_drawer(db, user)
  late = change.over(Lateness { free_from: said.late_until.get(id) })
  if late.free_from is some(date) {
    check_not_too_far(date, office_day.today(zone, now))
    said.late_until[id] = date
  } else {
    _ = said.late_until.swap_remove(id)
  }

  save(edit db, tx, said)
  late
}

export mutation remove(user: User, edit db: State, edit tx: Tx, id: CopyId) {
  check_listed(db, user, id)
  var said = access.own_drawer(db, user)
  _ = said.late_until.swap_remove(id)
  match id {
    :made(_, _) => _ = said.removed.add(id)
    :added(added_id) => said.added.retain((other, _) => other != added_id)
  }

  save(edit db, tx, said)
}

// This only looks at the caller's list, so someone else's copy is refused like one that never was.
fn check_listed(db: State, user: User, id: CopyId) {
  if not list(db, user).any(own => own.existing.id == id) {
    fail calls.not_found("That copy is no longer on your list.")
  }
}

fn check_not_too_far(free_from: Date, today: Date) {
  if free_from > choices.last_allowed(today) {
    fail calls.invalid("Choose a date in the next two years.", field: "free_from")
  }
}

fn save(edit db: State, tx: Tx, said: Drawer) {
  db.drawers.put(tx.user_id, Private(tx.user_id, said))
}

// ## Why that's the right list

spec fn is_booking_in(booking: Booking, order_id: Str, saved: Order) -> Bool {
  booking.order_id == order_id
    and saved.stands()
    and saved.contents.copies.get(booking.position) == booking.planned
    and booking.is_ready == (saved.status != :waiting)
}

spec fn books(saved: Order, position: Int) -> Bool {
  saved.stands() and 0 <= position < saved.contents.copies.size
}

spec fn times_in(booked: [Booking], order_id: Str, position: Int) -> Int {
  booked.count(it => it.order_id == order_id and it.position == position)
}

// There's one for each copy in each of these orders that stands, from the one at `first` on.
spec fn are_bookings_from(booked: [Booking], theirs: [OwnOrder], first: Int) -> Bool {
  every it in booked {
    any i in first..theirs.size { is_booking_in(it, theirs[i].id, theirs[i].saved) }
  }
    and every order_id: Text {
      every position: Int {
        times_in(booked, order_id, position) == Int(any i in first..theirs.size {
          theirs[i].id == order_id and books(theirs[i].saved, position)
        })
      }
    }
}

// There's one for each copy in each of the couple's standing orders.
spec fn are_bookings_of(booked: [Booking], db: State, user_id: Str) -> Bool {
  every it in booked {
    standing_order(db, user_id, it.order_id) is some(saved)
      and is_booking_in(it, it.order_id, saved)
  }
    and every order_id: Text {
      every position: Int {
        times_in(booked, order_id, position)
          == Int(standing_order(db, user_id, order_id) is some(saved) and books(saved, position))
      }
    }
}

spec fn are_back_for(errands: [Errand], date: Date) -> Bool {
  errands.all(it => it.is_back_for(date))
}

spec fn is_back_from(booked: [Booking], id: CopyId, date: Date) -> Bool {
  booked.all(it => it.copy_id() != id or are_back_for(it.planned.errands, date))
}

spec fn has_errands_of(errands: Map<CopyId, List<Errand>>, booked: [Booking]) -> Bool {
  every id: CopyId {
    every date: Date {
      are_back_for(errands.get(id) else [], date) == is_back_from(booked, id, date)
    }
  }
}

// The couple has had the copy by this date, and hasn't said that it's later.
spec fn is_due(source: Source, said: Drawer, date: Date) -> Bool {
  source.since <= date and (said.late_until.get(source.id) is not some(late) or late <= date)
}

spec fn is_added(source: Source, said: Drawer) -> Bool {
  source.id is :added(id)
    and said.added.get(id) == Added { kind_id: source.kind_id, free_from: source.since }
}

spec fn are_sources(found: [Source], booked: [Booking], said: Drawer) -> Bool {
  every source: Source {
    found.has(source) == (is_added(source, said) or booked.any(it => made_by(it, said) == source))
  }
    and every id: CopyId {
      found.count(it => it.id == id) <= match id {
        :made(order_id, position) => times_in(booked, order_id, position)
        :added(_) => 1
      }
    }
}

spec fn can_go_out(source: Source, booked: [Booking], said: Drawer, date: Date) -> Bool {
  is_due(source, said, date) and is_back_from(booked, source.id, date)
}

spec fn are_entries(
  listed: [OwnCopy],
  db: State,
  booked: [Booking],
  said: Drawer,
  found: [Source],
) -> Bool {
  every id: CopyId {
    listed.count(it => it.existing.id == id) <= found.count(it => it.id == id)
  }
    and every own in listed {
      found.any(
        source => source.id == own.existing.id
          and db.kinds.row(source.kind_id) == own.kind
          and can_go_out(source, booked, said, own.existing.free_from)
      )
    }
    and every source in found {
      every date: Date {
        if db.kinds.has(source.kind_id) and can_go_out(source, booked, said, date) {
          listed.any(own => own.existing.id == source.id and own.existing.free_from <= date)
        }
      }
    }
}

proof fn fewer_after<A: Exact, B: Exact>(
  items: [A],
  f: fn(A) -> B?,
  was: fn(A) -> Bool,
  now: fn(B) -> Bool,
) {
  require every item in items { f(item) is not some(kept) or not now(kept) or was(item) }
  claim items.filter_map(f).count(now) <= items.count(was)

  if items.size > 0 { fewer_after(items[..items.size - 1], f, was, now) }
}

proof fn has_a_source(
  booked: [Booking],
  said: Drawer,
  found: [Source],
  db: State,
  user_id: Str,
  id: CopyId,
) {
  require are_bookings_of(booked, db, user_id),
    identical(said, state.drawer_of(db, user_id) else Drawer {})
  require are_sources(found, booked, said), kind_of(db, user_id, id) is not none
  claim found.any(it => it.id == id)

  match id {
    :added(added_id) => if said.added.get(added_id) is some(it) {
      prove found.has(Source { id, kind_id: it.kind_id, since: it.free_from })
    }
    :made(order_id, position) => {
      if booked.first_where(it => it.order_id == order_id and it.position == position) is some(it) {
        prove made_by(it, said) is some(source) and source.id == id and found.has(source)
      }
    }
  }
}

proof fn is_home_when_back(booked: [Booking], db: State, user_id: Str, id: CopyId, date: Date) {
  require are_bookings_of(booked, db, user_id)
  claim is_home_for(db, user_id, id, date) == is_back_from(booked, id, date)
}

proof fn is_the_list(
  listed: [OwnCopy],
  booked: [Booking],
  said: Drawer,
  found: [Source],
  db: State,
  user_id: Str,
) {
  require are_bookings_of(booked, db, user_id),
    identical(said, state.drawer_of(db, user_id) else Drawer {})
  require are_sources(found, booked, said), are_entries(listed, db, booked, said, found)
  claim is_list_of(listed, db, user_id)

  prove every source in found {
    kind_of(db, user_id, source.id) == db.kinds.row(source.kind_id)
  }

  prove every source in found {
    every date: Date {
      is_free_on(db, user_id, source.id, date) == can_go_out(source, booked, said, date)
    }
  } by {
    is_home_when_back(booked, db, user_id, source.id, date)
  }

  prove every id: CopyId {
    if kind_of(db, user_id, id) is not none { found.any(it => it.id == id) }
  } by {
    has_a_source(booked, said, found, db, user_id, id)
  }
}
