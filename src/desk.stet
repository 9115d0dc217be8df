// The clerks' desk, where submitted orders are worked through.
import calls { Seen }
import text_search
import time { Date }
import extra/data_table { Query, ServerPage }
import server/backend { Now, ServerZone, Staff, Tx, User }
import ./access
import ./office_day
import ./order { Progress, Status }
import ./orders { Details, Summary }
import ./ready_mail
import ./state { State }

pub data Tray { status: Status, count: Int }

// `urgent` counts the waiting orders that are needed in the next week, or were needed already.
pub data Workload { trays: List<Tray>, urgent: Int, copies_to_make: Int, today: Date }

export query workload(clerk: Staff, db: State, now: Now, zone: ServerZone) -> Workload {
  today = office_day.today(zone, now)
  waiting = in_tray(db, clerk, :waiting)
  Workload {
    trays: Status.all.map(status => Tray {
      status,
      count: db.orders.count_by(it => it.status, status.name),
    }),
    urgent: waiting.count(it => time.days_between(today, it.first_needed) <= 7),
    copies_to_make: waiting.sum(it => it.lines.sum(line => line.count)),
    today,
  }
}

// Orders come by the first date that they're needed, and then by when they were submitted.
export query list(clerk: Staff, db: State, status: Status, query: Query) -> ServerPage<Summary> {
  words = query.search_words()
  var found = in_tray(db, clerk, status)
  found.retain(it => words.all(word => text_search.contains("{it.couple} {it.reference}", word)))
  found.sort_by(it => (it.first_needed.day_number(), it.id[..]))
  if query.order("first_needed").is_descending { found.reverse() }
  query.page_of(found)
}

export query one(clerk: Staff, db: State, id: Text) -> Details {
  claim if succeeds { result.is_as_saved(db, id) }

  Details(id, access.order(db, User.of_staff(clerk), id))
}

fn in_tray(db: State, clerk: Staff, status: Status) -> List<Summary> {
  ids = db.orders.all_with_key(it => it.status, status.name).keys()
  ids.map(id => Summary(id, access.order(db, User.of_staff(clerk), id)))
}

// Marks an order ready or collected, or takes that back.
export mutation mark(
  clerk: Staff,
  edit db: State,
  edit tx: Tx,
  seen: Seen<Progress>,
  status: Status,
) -> Progress {
  id = seen.value.id
  saved = access.order(db, User.of_staff(clerk), id)
  if saved.status == :withdrawn { fail calls.invalid("The couple has withdrawn this order.") }
  seen.check_unchanged(saved.progress(id), message: "Another clerk has just marked this order.")
  if order.who_moves(saved.status, status) != :clerk {
    fail calls.invalid("An order that's {saved.status.name} can't be marked {status.name}.")
  }

  ready_mail.note_move(edit tx, id, saved.status, status)
  orders.move(edit db, tx, id, saved, status)
}
