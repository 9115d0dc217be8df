// The copies that a couple already has. The list is worked out from their orders each time, so an
// order's bookings come and go with its status, and nothing has to release them.
import time { Date }
import server/backend { User }
import ../share/copies { CopyId, Errand, Existing, OwnCopy, PlannedCopy }
import ./access
import ./order { Order }
import ./orders
import ./state { State }

// What one standing order plans for one copy. `is_made` says that the office has made the copy for
// that order.
data Booking { id: CopyId, planned: PlannedCopy, is_made: Bool }

// A copy as it came to the couple, whatever has become of it since.
data Source { id: CopyId, kind_id: Text, since: Date }

pub fn list(db: State, user: User) -> List<OwnCopy> {
  booked = bookings(db, user)
  errands = errands_by_copy(booked)
  sources(booked).filter_map(source => entry(db, source, errands.get(source.id) else []))
}

// Gives the oldest order's first.
fn bookings(db: State, user: User) -> List<Booking> {
  orders.own_ids(db, user).reversed().flat_map(id => bookings_in(id, access.order(db, user, id)))
}

fn bookings_in(order_id: Str, saved: Order) -> List<Booking> {
  if not saved.stands() { return [] }

  planned = saved.contents.copies
  List.filled_by(planned.size, at => Booking {
    id: planned[at].id_in(order_id, at),
    planned: planned[at],
    is_made: planned[at].is_new() and saved.status is :ready | :collected,
  })
}

fn errands_by_copy(booked: [Booking]) -> Map<CopyId, List<Errand>> {
  var errands = Map<CopyId, List<Errand>>()
  for booking in booked {
    errands.get_or_insert(booking.id, []).extend(booking.planned.errands)
  }

  errands
}

fn sources(booked: [Booking]) -> List<Source> {
  booked
    .filter(it => it.is_made)
    .map(it => Source { id: it.id, kind_id: it.planned.kind.id, since: it.planned.errands[0].date })
}

// Gives none if one of its errands keeps the copy, or its kind is no longer on offer.
fn entry(db: State, source: Source, errands: [Errand]) -> OwnCopy? {
  kind = try db.kinds.get(source.kind_id)
  var free_from = source.since
  for errand in errands { free_from = max(free_from, try errand.free_again()) }

  back_on = errands.map(errand => errand.last_day()).max()
  OwnCopy { kind, existing: Existing { id: source.id, free_from, back_on } }
}
