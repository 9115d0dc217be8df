// A couple's order form, which is saved as they fill it in. A date that won't do is saved too, and
// shown with its problem, since a good one can pass while the form waits.
import calls
import time { Date }
import server/backend { Now, ServerZone, Tx, User }
import server/private_rows { Private }
import ../share/copies { Errand, PlannedCopy }
import ../share/planner
import ./access
import ./choices { Choice, Problem, max_choices }
import ./office_day
import ./state { State }

pub data ErrandRow { key id: Text, use_id: Text, name: Text, date: Date?, problem: Problem? = none }

// `copies` is the plan for the rows that have no problem.
pub data OrderForm {
  rows: List<ErrandRow>,
  copies: List<PlannedCopy>,
  today: Date,
  last_allowed: Date,
}

export query mine(user: User, db: State, now: Now, zone: ServerZone) -> OrderForm {
  today = office_day.today(zone, now)
  var rows = List<ErrandRow>(), errands = List<Errand>()
  for choice in access.own_choices(db, user) {
    var row = ErrandRow {
      id: choice.id,
      use_id: choice.use_id,
      name: choice.name,
      date: choice.date,
    }

    errands.push(choice.as_errand(db, today)) catch problem { row.problem = problem }
    rows.push(row)
  }

  OrderForm {
    rows,
    copies: planner.plan(errands),
    today,
    last_allowed: choices.last_allowed(today),
  }
}

// This takes the new value and doesn't toggle, so two partners who tick one box get one errand.
export mutation set_ticked(user: User, edit db: State, edit tx: Tx, use_id: Text, is_ticked: Bool) {
  var chosen = access.own_choices(db, user)
  if not is_ticked {
    chosen.retain(choice => choice.use_id != use_id)
  } else if not chosen.any(choice => choice.use_id == use_id) {
    use = db.uses.get(use_id) else fail calls.not_found("The office no longer lists that errand.")
    chosen.push(Choice { id: tx.new_id(), use_id, name: use.name })
  }

  save(edit db, tx, chosen)
}

export mutation set_date(user: User, edit db: State, edit tx: Tx, id: Text, date: Date?) {
  var chosen = access.own_choices(db, user)
  at = position(chosen, id)
  chosen[at].date = date
  save(edit db, tx, chosen)
}

export mutation remove(user: User, edit db: State, edit tx: Tx, id: Text) {
  save(edit db, tx, access.own_choices(db, user).filter(choice => choice.id != id))
}

fn position(chosen: [Choice], id: Str) -> Int {
  chosen.find_where(choice => choice.id == id)
    else fail calls.not_found("That errand is no longer on your form.")
}

pub fn save(edit db: State, tx: Tx, chosen: List<Choice>) {
  if chosen.size > max_choices {
    fail calls.invalid("One order can cover up to {max_choices} errands.")
  }

  db.forms.put(tx.user_id, Private(tx.user_id, chosen))
}
