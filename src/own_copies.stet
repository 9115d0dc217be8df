// Adding, dating and removing the copies that a couple already has. copy_list.stet lists them.
import calls { Edit }
import time { Date }
import server/backend { Now, ServerZone, Tx, User }
import server/private_rows { Private }
import ../share/copies { CopyId }
import ./access
import ./choices
import ./copy_list
import ./drawer { Added, Drawer, max_added }
import ./kinds
import ./office_day
import ./state { State }

// Adds a copy from elsewhere.
export mutation add(
  user: User,
  edit db: State,
  edit tx: Tx,
  now: Now,
  zone: ServerZone,
  kind_id: Text,
  free_from: Date,
) -> CopyId {
  kinds.check_offered(db, kind_id)
  check_not_too_far(free_from, office_day.today(zone, now))
  if copy_list.for_couple(db, user).count(own => own.existing.id is :added(_)) >= max_added {
    fail calls.invalid("Your list can hold up to {max_added} copies from elsewhere.")
  }

  id = tx.new_id()
  var said = access.own_drawer(db, user)
  said.added[id] = Added { kind_id, free_from }
  save(edit db, tx, said)
  :added(id)
}

pub data Lateness { free_from: Date? }

// Says that a copy won't be free until a date, or takes that back.
export mutation set_late(
  user: User,
  edit db: State,
  edit tx: Tx,
  now: Now,
  zone: ServerZone,
  id: CopyId,
  change: Edit<Lateness>,
) -> Lateness {
  check_listed(db, user, id)
  var said = access.own_drawer(db, user)
  late = change.over(Lateness { free_from: said.late_until.get(id) })
  if late.free_from is some(date) {
    check_not_too_far(date, office_day.today(zone, now))
    said.late_until[id] = date
  } else {
    _ = said.late_until.swap_remove(id)
  }

  save(edit db, tx, said)
  late
}

export mutation remove(user: User, edit db: State, edit tx: Tx, id: CopyId) {
  check_listed(db, user, id)
  var said = access.own_drawer(db, user)
  _ = said.late_until.swap_remove(id)
  match id {
    :made(_, _) => _ = said.removed.add(id)
    :added(added_id) => said.added.retain((other, _) => other != added_id)
  }

  save(edit db, tx, said)
}

// This only looks at the caller's list, so someone else's copy is refused like one that never was.
fn check_listed(db: State, user: User, id: CopyId) {
  if not copy_list.for_couple(db, user).any(own => own.existing.id == id) {
    fail calls.not_found("That copy is no longer on your list.")
  }
}

fn check_not_too_far(free_from: Date, today: Date) {
  if free_from > choices.last_allowed(today) {
    fail calls.invalid("Choose a date in the next two years.", field: "free_from")
  }
}

fn save(edit db: State, tx: Tx, said: Drawer) {
  db.drawers.put(tx.user_id, Private(tx.user_id, said))
}
