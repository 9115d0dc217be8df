// Why copy_list.stet gives the list that own_copy_rules.stet asks for. Nothing here runs.
part of copy_list

spec fn is_booking_in(booking: Booking, order_id: Str, saved: Order) -> Bool {
  booking.order_id == order_id
    and saved.stands()
    and saved.contents.copies.get(booking.position) == booking.planned
    and booking.is_ready == (saved.status != :waiting)
}

spec fn books(saved: Order, position: Int) -> Bool {
  saved.stands() and 0 <= position < saved.contents.copies.size
}

spec fn times_in(booked: [Booking], order_id: Str, position: Int) -> Int {
  booked.count(it => it.order_id == order_id and it.position == position)
}

// There's one for each copy in each of these orders that stands, from the one at `first` on.
spec fn are_bookings_from(booked: [Booking], theirs: [OwnOrder], first: Int) -> Bool {
  every it in booked {
    any i in first..theirs.size { is_booking_in(it, theirs[i].id, theirs[i].saved) }
  }
    and every order_id: Text {
      every position: Int {
        times_in(booked, order_id, position) == Int(any i in first..theirs.size {
          theirs[i].id == order_id and books(theirs[i].saved, position)
        })
      }
    }
}

// There's one for each copy in each of the couple's standing orders.
spec fn are_bookings_of(booked: [Booking], db: State, user_id: Str) -> Bool {
  every it in booked {
    standing_order(db, user_id, it.order_id) is some(saved)
      and is_booking_in(it, it.order_id, saved)
  }
    and every order_id: Text {
      every position: Int {
        times_in(booked, order_id, position)
          == Int(standing_order(db, user_id, order_id) is some(saved) and books(saved, position))
      }
    }
}

spec fn are_back_for(errands: [Errand], date: Date) -> Bool {
  errands.all(it => it.is_back_for(date))
}

spec fn is_back_from(booked: [Booking], id: CopyId, date: Date) -> Bool {
  booked.all(it => it.copy_id() != id or are_back_for(it.planned.errands, date))
}

spec fn has_errands_of(errands: Map<CopyId, List<Errand>>, booked: [Booking]) -> Bool {
  every id: CopyId {
    every date: Date {
      are_back_for(errands.get(id) else [], date) == is_back_from(booked, id, date)
    }
  }
}

// The couple has had the copy by this date, and hasn't said that it's later.
spec fn is_due(source: Source, said: Drawer, date: Date) -> Bool {
  source.since <= date and (said.late_until.get(source.id) is not some(late) or late <= date)
}

spec fn is_added(source: Source, said: Drawer) -> Bool {
  source.id is :added(id)
    and said.added.get(id) == Added { kind_id: source.kind_id, free_from: source.since }
}

spec fn are_sources(found: [Source], booked: [Booking], said: Drawer) -> Bool {
  every source: Source {
    found.has(source) == (is_added(source, said) or booked.any(it => made_by(it, said) == source))
  }
    and every id: CopyId {
      found.count(it => it.id == id) <= match id {
        :made(order_id, position) => times_in(booked, order_id, position)
        :added(_) => 1
      }
    }
}

spec fn can_go_out(source: Source, booked: [Booking], said: Drawer, date: Date) -> Bool {
  is_due(source, said, date) and is_back_from(booked, source.id, date)
}

spec fn are_entries(
  listed: [OwnCopy],
  db: State,
  booked: [Booking],
  said: Drawer,
  found: [Source],
) -> Bool {
  every id: CopyId {
    listed.count(it => it.existing.id == id) <= found.count(it => it.id == id)
  }
    and every own in listed {
      found.any(
        source => source.id == own.existing.id
          and db.kinds.row(source.kind_id) == own.kind
          and can_go_out(source, booked, said, own.existing.free_from)
      )
    }
    and every source in found {
      every date: Date {
        if db.kinds.has(source.kind_id) and can_go_out(source, booked, said, date) {
          listed.any(own => own.existing.id == source.id and own.existing.free_from <= date)
        }
      }
    }
}

proof fn fewer_after<A: Exact, B: Exact>(
  items: [A],
  f: fn(A) -> B?,
  was: fn(A) -> Bool,
  now: fn(B) -> Bool,
) {
  require every item in items { f(item) is not some(kept) or not now(kept) or was(item) }
  claim items.filter_map(f).count(now) <= items.count(was)

  if items.size > 0 { fewer_after(items[..items.size - 1], f, was, now) }
}

proof fn has_a_source(
  booked: [Booking],
  said: Drawer,
  found: [Source],
  db: State,
  user_id: Str,
  id: CopyId,
) {
  require are_bookings_of(booked, db, user_id),
    identical(said, state.drawer_of(db, user_id) else Drawer {})
  require are_sources(found, booked, said), kind_of(db, user_id, id) is not none
  claim found.any(it => it.id == id)

  match id {
    :added(added_id) => if said.added.get(added_id) is some(it) {
      prove found.has(Source { id, kind_id: it.kind_id, since: it.free_from })
    }
    :made(order_id, position) => {
      if booked.first_where(it => it.order_id == order_id and it.position == position) is some(it) {
        prove made_by(it, said) is some(source) and source.id == id and found.has(source)
      }
    }
  }
}

proof fn is_home_when_back(booked: [Booking], db: State, user_id: Str, id: CopyId, date: Date) {
  require are_bookings_of(booked, db, user_id)
  claim is_home_for(db, user_id, id, date) == is_back_from(booked, id, date)
}

proof fn is_the_list(
  listed: [OwnCopy],
  booked: [Booking],
  said: Drawer,
  found: [Source],
  db: State,
  user_id: Str,
) {
  require are_bookings_of(booked, db, user_id),
    identical(said, state.drawer_of(db, user_id) else Drawer {})
  require are_sources(found, booked, said), are_entries(listed, db, booked, said, found)
  claim is_list_of(listed, db, user_id)

  prove every source in found {
    kind_of(db, user_id, source.id) == db.kinds.row(source.kind_id)
  }

  prove every source in found {
    every date: Date {
      is_free_on(db, user_id, source.id, date) == can_go_out(source, booked, said, date)
    }
  } by {
    is_home_when_back(booked, db, user_id, source.id, date)
  }

  prove every id: CopyId {
    if kind_of(db, user_id, id) is not none { found.any(it => it.id == id) }
  } by {
    has_a_source(booked, said, found, db, user_id, id)
  }
}
