// The clerks' desk, where submitted orders are worked through.
import calls { Seen }
import text_search
import time { Date }
import extra/data_table { Query, ServerPage }
import server/backend { Now, ServerZone, Staff, Tx, User }
import ../share/copies { Existing, PlannedCopy }
import ./access
import ./office_day
import ./order { Grounds, Order, Progress, Status }
import ./orders { Details, Summary }
import ./ready_mail
import ./roles { Role }
import ./state { State }
import ./turned_down_mail

pub data Tray { status: Status, count: Int }

// `urgent` counts the waiting orders that are needed in the next week, or were needed already.
pub data Workload { trays: List<Tray>, urgent: Int, copies_to_make: Int, today: Date }

export query workload(clerk: Staff, db: State, now: Now, zone: ServerZone) -> Workload {
  today = office_day.today(zone, now)
  waiting = in_tray(db, clerk, :waiting)
  Workload {
    trays: Status.all.map(status => Tray {
      status,
      count: db.orders.count_by(it => it.status, status.name),
    }),
    urgent: waiting.count(it => time.days_between(today, it.first_needed) <= 7),
    copies_to_make: waiting.sum(it => it.lines.sum(line => line.count)),
    today,
  }
}

// Orders come by the first date that they're needed, and then by when they were submitted.
export query list(clerk: Staff, db: State, status: Status, query: Query) -> ServerPage<Summary> {
  claim if succeeds {
    every row in result.rows { row.is_as_saved(db) and row.progress.status == status }
  }

  claim if succeeds {
    are_in_order(result.rows, query.order("first_needed").is_descending)
  }

  // A clerk is never refused, and with no search the pages are cut from the whole tray.
  claim if User.of_staff(clerk).role >= Role.clerk.rank() { succeeds }
  claim if succeeds and query.search_words().is_empty() {
    any rows: List<Summary> {
      has_whole_tray(rows, db, status)
        and are_in_order(rows, query.order("first_needed").is_descending)
        and result == query.page_of(rows)
    }
  }

  query.page_of(matching(db, clerk, status, query))
}

// Gives the rows of all the pages.
fn matching(db: State, clerk: Staff, status: Status, query: Query) -> List<Summary> {
  claim if succeeds {
    every row in result { row.is_as_saved(db) and row.progress.status == status }
  }

  claim if succeeds {
    are_in_order(result, query.order("first_needed").is_descending)
  }

  claim if succeeds and query.search_words().is_empty() { has_whole_tray(result, db, status) }

  words = query.search_words()
  var found = in_tray(db, clerk, status)
  found.retain(it => words.all(word => text_search.contains("{it.couple} {it.reference}", word)))
  put_in_order(edit found, query.order("first_needed").is_descending)
  found
}

fn put_in_order(edit rows: List<Summary>, is_reversed: Bool) {
  claim is_permutation(rows, old rows) and are_in_order(rows, is_reversed)

  rows.sort_by(it => (it.first_needed.day_number(), it.id[..]))
  if is_reversed { rows.reverse() }
}

spec fn are_in_order(rows: [Summary], is_reversed: Bool) -> Bool {
  every j in 0..rows.size {
    every i in 0..j {
      if is_reversed { may_precede(rows[j], rows[i]) } else { may_precede(rows[i], rows[j]) }
    }
  }
}

// An order that's submitted later gets an id that sorts later.
spec fn may_precede(a: Summary, b: Summary) -> Bool {
  (day, other_day) = (a.first_needed.day_number(), b.first_needed.day_number())
  day < other_day or (day == other_day and a.id <= b.id)
}

spec fn has_whole_tray(rows: [Summary], db: State, status: Status) -> Bool {
  every id: Text {
    if state.order_at(db, id)?.status == status { rows.any(row => row.id == id) }
  }
}

export query one(clerk: Staff, db: State, now: Now, zone: ServerZone, id: Text) -> Details {
  claim if User.of_staff(clerk).role >= Role.clerk.rank() { succeeds == db.orders.has(id) }
  claim if succeeds {
    state.order_at(db, id)?.contents.copies is some(planned)
      and Details { ..result, copies: planned }.is_as_saved(db, id)
      and result.copies == planned.map(free_from_first_errand)
      and result.today == office_day.today(zone, now)
  }

  details = Details(id, access.order(db, User.of_staff(clerk), id), office_day.today(zone, now))
  Details { ..details, copies: details.copies.map(free_from_first_errand) }
}

// An order records when a couple's own copy was free, which would tell a clerk that they'd said it
// was late. So the desk is given the date of its first errand in place of that.
fn free_from_first_errand(planned: PlannedCopy) -> PlannedCopy {
  claim result.kind == planned.kind and result.errands == planned.errands
  claim result.existing?.id == planned.existing?.id
  claim if result.existing is some(it) { it.free_from == planned.errands[0].date }

  existing = planned.existing else return planned
  PlannedCopy { ..planned, existing: Existing { ..existing, free_from: planned.errands[0].date } }
}

fn in_tray(db: State, clerk: Staff, status: Status) -> List<Summary> {
  claim if succeeds {
    every row in result { row.is_as_saved(db) and row.progress.status == status }
  }

  claim if succeeds { has_whole_tray(result, db, status) }

  ids = db.orders.all_with_key(it => it.status, status.name).keys()
  prove every id in ids { state.order_at(db, id)?.status == status }
  prove every id: Text {
    if state.order_at(db, id)?.status == status { ids.has(id) }
  }

  orders.summaries(db, User.of_staff(clerk), ids)
}

// Marks an order ready or collected, or takes that back.
export mutation mark(
  clerk: Staff,
  edit db: State,
  edit tx: Tx,
  now: Now,
  zone: ServerZone,
  seen: Seen<Progress>,
  status: Status,
) -> Progress {
  spec today = office_day.today(zone, now)

  // No waiting order becomes ready before its wedding day.
  claim every id: Text {
    if state.order_at(old db, id) is some(was)
        and was.status == :waiting
        and state.order_at(db, id)?.status == :ready {
      was.contents.marriage.wedding_date <= today
    }
  }

  // From that day it can, and no other step waits for the wedding.
  claim if User.of_staff(clerk).role >= Role.clerk.rank()
      and state.order_at(old db, seen.value.id) is some(was)
      and identical(seen, Seen.of(was.progress(seen.value.id)))
      and match (was.status, status) {
        (:waiting, :ready) => was.contents.marriage.wedding_date <= today
        (:ready, :waiting) | (:ready, :collected) | (:collected, :ready) => true
        else => false
      } {
    succeeds
  }

  id = seen.value.id
  saved = still_open(db, clerk, seen)
  if status == :turned_down { fail calls.invalid("Give a reason to turn an order down.") }
  if order.who_moves(saved.status, status) != :clerk {
    fail calls.invalid("An order that's {saved.status.name} can't be marked {status.name}.")
  }

  wedding_date = saved.contents.marriage.wedding_date
  if saved.status == :waiting and office_day.today(zone, now) < wedding_date {
    fail calls.invalid("This order can't be marked ready before the wedding, on {wedding_date}.")
  }

  ready_mail.note_move(edit db, edit tx, id, saved.status, status)
  orders.move(edit db, tx, id, saved, status)
}

export mutation turn_down(
  clerk: Staff,
  edit db: State,
  edit tx: Tx,
  seen: Seen<Progress>,
  reason: Grounds,
) {
  // It's accepted for just those orders that are waiting, and haven't moved since the clerk saw
  // them.
  spec was = state.order_at(old db, seen.value.id)
  claim if succeeds { was?.status == :waiting and was?.moves == seen.value.moves }
  claim if User.of_staff(clerk).role >= Role.clerk.rank()
      and was is some(waiting)
      and waiting.status == :waiting
      and identical(seen, Seen.of(waiting.progress(seen.value.id))) {
    succeeds
  }

  claim if succeeds {
    state.order_at(db, seen.value.id) is some(moved)
      and moved.status == :turned_down
      and moved.reason == reason
      and moved.status_since == tx.now
  }

  id = seen.value.id
  saved = still_open(db, clerk, seen)
  if order.who_moves(saved.status, :turned_down) != :clerk {
    fail calls.invalid("An order that's {saved.status.name} can't be turned down.")
  }

  turned_down_mail.add(edit tx, id)
  _ = orders.move(edit db, tx, id, saved, :turned_down, reason: reason)
}

// Gives the order that a clerk has decided on, unless it has ended or moved since they saw it.
fn still_open(db: State, clerk: Staff, seen: Seen<Progress>) -> Order {
  id = seen.value.id
  saved = access.order(db, User.of_staff(clerk), id)
  if saved.status == :withdrawn { fail calls.invalid("The couple has withdrawn this order.") }
  if saved.status == :turned_down { fail calls.invalid("This order has been turned down.") }
  seen.check_unchanged(saved.progress(id), message: "This order has changed. Please look again.")
  saved
}
