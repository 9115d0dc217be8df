// What each rule in `State.rules` asks of a change.
part of state

data Change { before: read State, after: read State, user_id: Text, is_by_clerk: Bool }

fn Change.may_set_names(self) -> Bool {
  @is_by_clerk
    or @after.names.all_changes(@before.names, (member_id, _, _) => member_id == @user_id)
}

// ## The clerk's list

fn Change.may_edit_list(self) -> Bool {
  is_same_list = @after.kinds.all_changes(@before.kinds, (_, _, _) => false)
    and @after.uses.all_changes(@before.uses, (_, _, _) => false)
  @is_by_clerk or is_same_list
}

fn Change.lists_no_name_twice(self) -> Bool {
  State { kinds, uses, .. } = @after
  kinds_differ = kinds.all_new_values(
    @before.kinds,
    kind => kind.name,
    name => is_listed_once(name, kinds.all().values().map(kind => kind.name)),
  )
  uses_differ = uses.all_new_values(
    @before.uses,
    use => use.name,
    name => is_listed_once(name, uses.all().values().map(use => use.name)),
  )
  kinds_differ and uses_differ
}

fn is_listed_once(name: Str, listed: [Name]) -> Bool {
  listed.count(other => unicode.name_key(other) == unicode.name_key(name)) == 1
}

// ## A couple's own rows

fn Change.keeps_to_own_form(self) -> Bool {
  @after.forms.all_changes(@before.forms, (id, _, form) => {
    id == @user_id and (form is none or form?.owner == id)
  })
}

fn Change.keeps_to_own_drawer(self) -> Bool {
  @after.drawers.all_changes(@before.drawers, (id, _, row) => {
    id == @user_id and (row is none or row?.owner == id)
  })
}

// ## New orders

fn Change.begins_orders_right(self) -> Bool {
  @after.orders.all_changes(@before.orders, (_, was, now) => {
    was is not none or is_new_order_of(@user_id, now)
  })
}

fn is_new_order_of(user_id: Str, now: Private<Order>?) -> Bool {
  now is some(row) and row.owner == user_id and opened(row).status == :waiting
}

fn Change.has_room(self) -> Bool {
  @is_by_clerk or @after.orders.all_changes(@before.orders, (_, was, _) => {
    was is not none or @after.orders.count_by(it => it.owner, @user_id) <= order.max_per_couple
  })
}

spec fn plans_new_orders(before: State, after: State, user_id: Str) -> Bool {
  every id: Text {
    if before.orders.row(id) is none and order_at(after, id) is some(placed) {
      any today: Date { is_planned_from(placed, before, user_id, today) }
    }
  }
}

// The order has the best copies for all that was on its form, by the clerk's list and the couple's
// own in `db`.
spec fn is_planned_from(placed: Order, db: State, user_id: Str, today: Date) -> Bool {
  Contents { copies, chosen, .. } = placed.contents
  choices.can_plan_all(chosen, db, today)
    and is_best_for(copies, choices.all_asked_for(chosen, db, today), db, user_id)
    and uses_only_free_copies(copies, db, user_id)
}

// ## Orders that have been submitted

fn Change.alters_no_order(self) -> Bool {
  @after.orders.all_changes(@before.orders, (_, was, now) => is_unaltered(was, now))
}

fn is_unaltered(was: Private<Order>?, now: Private<Order>?) -> Bool {
  submitted = was else return true
  row = now else return false
  row.owner == submitted.owner and opened(row).contents == opened(submitted).contents
}

fn Change.moves_orders_fairly(self) -> Bool {
  @after.orders.all_changes(
    @before.orders,
    (_, was, now) => is_fair_move(was, now, @user_id, @is_by_clerk),
  )
}

// This doesn't use `order.who_moves`, as the mutations do, so that it would catch a slip there.
fn is_fair_move(was: Private<Order>?, now: Private<Order>?, user_id: Str, is_clerk: Bool) -> Bool {
  (some(old_row), some(row)) = (was, now) else return true
  match (opened(old_row).status, opened(row).status) {
    (:waiting, :withdrawn) | (:withdrawn, :waiting) => row.owner == user_id
    (:waiting, :ready) | (:ready, :collected) => is_clerk
    (:ready, :waiting) | (:collected, :ready) => is_clerk
    (:waiting, :turned_down) => is_clerk
    else => false
  }
}

// A rule isn't told the office's time zone, so this one allows for any. `desk.mark` is exact.
fn Change.waits_for_weddings(self, at: Moment) -> Bool {
  latest_today = time.date(at + 24h)
  @after.orders.all_changes(@before.orders, (_, was, now) => {
    not is_made_ready_early(was, now, latest_today)
  })
}

fn is_made_ready_early(was: Private<Order>?, now: Private<Order>?, today: Date) -> Bool {
  (some(old_row), some(row)) = (was, now) else return false
  opened(old_row).status == :waiting
    and opened(row).status == :ready
    and today < opened(row).contents.marriage.wedding_date
}

spec fn restores_safely(before: State, after: State, user_id: Str) -> Bool {
  every id: Text {
    if order_at(before, id)?.status == :withdrawn
        and order_at(after, id) is some(restored)
        and restored.stands() {
      has_no_clash(after, user_id, id, restored) and has_own_copies(before, user_id, restored)
    }
  }
}
