// A couple's order form, which is saved as they fill it in. A date that won't do is saved too, and
// shown with its problem, since a good one can pass while the form waits.
import calls { Seen }
import time { Date }
import server/backend { Now, ServerZone, Tx, User }
import server/private_rows { Private }
import ../share/certificates { Handling, Kind, Use }
import ../share/copies { CopyId, Errand, OwnCopy, PlannedCopy }
import ../share/planner
import ../share/savings
import ./access
import ./choices { Choice, Problem, Reason, Whose, max_choices }
import ./copy_list
import ./kinds
import ./office_day
import ./own_copy_rules { is_list_of, uses_only_free_copies }
import ./state { State }

pub data Need { kind: Kind, handling: Handling }

// `use_id` is none for an errand of the couple's own, and `need` for one that's no longer offered.
pub data ErrandRow {
  key id: Text,
  use_id: Text?,
  name: Text,
  whose: Whose,
  need: Need?,
  date: Date?,
  problem: Problem? = none,
}

// `owned` has the copies that the couple already has, and `late_until` the dates that they gave for
// any that are late. `copies` is the plan for the rows that have no problem.
pub data OrderForm {
  rows: List<ErrandRow>,
  owned: List<OwnCopy>,
  late_until: Map<CopyId, Date>,
  copies: List<PlannedCopy>,
  today: Date,
  last_allowed: Date,
}

export query mine(user: User, db: State, now: Now, zone: ServerZone) -> OrderForm {
  spec form = state.form_of(db, user.id)
  claim succeeds and result.today == office_day.today(zone, now)
  spec asked = choices.all_asked_for(form, db, office_day.today(zone, now))
  claim succeeds and is_list_of(result.owned, db, user.id)
  claim succeeds and uses_only_free_copies(result.copies, db, user.id)
  claim succeeds and planner.is_best_plan(result.copies, asked, result.owned)
  claim succeeds and result.copies == planner.plan(asked, result.owned)

  // An errand is never left off the timeline without its row saying why.
  claim succeeds and result.rows.size == form.size and every i, row in result.rows {
    row.id == form[i].id
      and row.date == form[i].date
      and (row.problem is none) == (choices.asked_for(form[i], db, result.today) is not none)
  }

  (chosen, owned) = (access.own_choices(db, user), copy_list.for_couple(db, user))
  late_until = access.own_drawer(db, user).late_until
  sheet = form_for(db, chosen, owned, late_until, office_day.today(zone, now))
  proof own_copy_rules.plans_with_free_copies(sheet.copies, asked, owned, db, user.id)
  sheet
}

// This reads only the clerk's list from `db`, which privacy.stet relies on.
fn form_for(
  db: State,
  chosen: [Choice],
  owned: [OwnCopy],
  late_until: Map<CopyId, Date>,
  today: Date,
) -> OrderForm {
  spec asked = choices.all_asked_for(chosen, db, today)
  claim result.owned == owned and planner.is_plan_for(result.copies, asked, owned)
  claim result.copies == planner.plan(asked, owned)

  var rows = List<ErrandRow>(), errands = List<Errand>()
  for choice in chosen {
    var row = row_for(db, choice)
    errands.push(choice.as_errand(db, today)) catch problem { row.problem = problem }
    rows.push(row)
  }

  OrderForm {
    rows,
    owned,
    late_until,
    copies: planner.plan(errands, owned),
    today,
    last_allowed: choices.last_allowed(today),
  }
}

fn row_for(db: State, choice: Choice) -> ErrandRow {
  ErrandRow {
    id: choice.id,
    use_id: choice.use_id(),
    name: choice.title(db),
    whose: choice.whose,
    need: need_of(db, choice),
    date: choice.date,
  }
}

fn need_of(db: State, choice: Choice) -> Need? {
  use = try choice.use(db)
  Need { kind: try db.kinds.get(use.kind_id), handling: use.handling }
}

// This takes the new value and doesn't toggle, so two partners who tick one box get one errand.
export mutation set_ticked(user: User, edit db: State, edit tx: Tx, use_id: Text, is_ticked: Bool) {
  var chosen = access.own_choices(db, user)
  if not is_ticked {
    chosen.retain(choice => choice.use_id() != use_id)
  } else if not chosen.any(choice => choice.use_id() == use_id) {
    chosen.push(Choice { id: tx.new_id(), reason: listed(db, use_id) })
  }

  save(edit db, tx, chosen)
}

export mutation add_another(user: User, edit db: State, edit tx: Tx, use_id: Text) {
  another = Choice { id: tx.new_id(), reason: listed(db, use_id) }
  save(edit db, tx, access.own_choices(db, user) + [another])
}

// allow(mass-assignment): The couple types every field, and it's only saved on their own form.
export mutation add_own(user: User, edit db: State, edit tx: Tx, use: Use) {
  kinds.check_offered(db, use.kind_id)
  own = Choice { id: tx.new_id(), reason: :own(use) }
  save(edit db, tx, access.own_choices(db, user) + [own])
}

export mutation set_date(user: User, edit db: State, edit tx: Tx, id: Text, date: Date?) {
  var chosen = access.own_choices(db, user)
  at = position(chosen, id)
  chosen[at].date = date
  save(edit db, tx, chosen)
}

// A tip is only good for the plan and the copies that it was worked out from.
// allow(mass-assignment): `seen` is only compared.
export mutation take_tip(
  user: User,
  edit db: State,
  edit tx: Tx,
  now: Now,
  zone: ServerZone,
  seen: Seen<savings.Basis>,
  id: Text,
  date: Date,
) {
  sheet = mine(user, db, now, zone)
  basis = savings.basis(sheet.copies, sheet.owned)
  seen.check_unchanged(basis, message: "Your errands or copies have changed. Please look again.")
  set_date(user, edit db, edit tx, id, date)
}

export mutation set_whose(user: User, edit db: State, edit tx: Tx, id: Text, whose: Whose) {
  var chosen = access.own_choices(db, user)
  at = position(chosen, id)
  chosen[at].whose = whose
  save(edit db, tx, chosen)
}

export mutation remove(user: User, edit db: State, edit tx: Tx, id: Text) {
  save(edit db, tx, access.own_choices(db, user).filter(choice => choice.id != id))
}

fn listed(db: State, use_id: Str) -> Reason {
  use = db.uses.get(use_id) else fail calls.not_found("The office no longer lists that errand.")
  :listed(use_id, use.name)
}

fn position(chosen: [Choice], id: Str) -> Int {
  chosen.find_where(choice => choice.id == id)
    else fail calls.not_found("That errand is no longer on your form.")
}

pub fn save(edit db: State, tx: Tx, chosen: List<Choice>) {
  if chosen.size > max_choices {
    fail calls.invalid("One order can cover up to {max_choices} errands.")
  }

  db.forms.put(tx.user_id, Private(tx.user_id, chosen))
}
