// What the server saves, and the rules that it follows. Rows are held in memory, and each change is
// synced to a log on disk before the reply is sent.
import time { Date }
import unicode
import server/members
import server/private_rows { Private }
import server/saved_state
import server/store
import ../share/certificates { Kind, Name, Use }
import ./choices { Choice }
import ./drawer { Drawer }
import ./order { Contents, Order }
import ./own_copy_rules { is_best_for, uses_only_free_copies }
import ./restore_rules { has_no_clash, has_own_copies }
import ./roles { Role }

// A form shows the message that follows each `where`.
pub type UserName = Text
  where not it.is_blank() and it.char_count() <= 100, "Enter a name of up to 100 characters."

pub data UseIndexes { kind: store.Index<Text> }

pub UseIndexes is store.Indexes<Text, Use> {
  fn add_keys(edit self, _id: Text, use: Use) { @kind.add(use.kind_id) }
}

pub data OrderIndexes { owner: store.Index<Text>, status: store.Index<Text> }

pub OrderIndexes is store.Indexes<Text, Private<Order>> {
  fn add_keys(edit self, _id: Text, row: Private<Order>) {
    @owner.add(row.owner)
    @status.add(row.read_for_index(@status).status.name)
  }
}

pub type State {
  pub names: store.Table<Text, UserName> = store.Table(),                        // by user id
  pub kinds: store.Table<Text, Kind> = store.Table(),                            // by id
  pub uses: store.Table<Text, Use, store.InMemory, UseIndexes> = store.Table(),  // by id

  // What each couple has ticked and not yet ordered, by user id.
  pub forms: store.Table<Text, Private<List<Choice>>> = store.Table(),

  // What each couple has said about the copies that they already have, by user id.
  pub drawers: store.Table<Text, Private<Drawer>> = store.Table(),

  // By id. A row's owner is its couple, and only access.stet and the rules below can look inside.
  pub orders: store.Table<Text, Private<Order>, store.InMemory, OrderIndexes> = store.Table(),

  // The ids of orders that were marked collected before their ready mail had gone.
  pub held_mails: store.Table<Text, ()> = store.Table(),
}

pub State is store.Tables

pub const database = saved_state.Database<State>.new()

// Users sign in with an email address that they've shown is theirs. Their session is in a cookie.
pub const store_options: saved_state.Options = saved_state.Options {
  members: members.Options {
    token_transport: :cookie,
    names: :confirmed_emails,
    // So that an admin who leaves can be removed by another. Any admin can then demote or disable
    // the rest.
    top_role: Role.admin.rank(),
  },
}

pub State is saved_state.Stored {
  keeps_members = true
  keeps_jobs = true
  staff_role = Role.clerk.rank()  // The lowest rank for an export that takes `Staff`.

  // This runs after every change, whichever mutation, job or sign-up made it. If a rule is broken,
  // nothing is saved. Each `proved require` has the prover show that no mutation breaks its rule.
  fn rules(before: State, after: State, edit tx: saved_state.Tx) {
    State { names, kinds, uses, forms, drawers, orders, held_mails: _ } = after
    is_clerk = tx.role >= Role.clerk.rank()

    only_own_name = names.all_changes(before.names, (member_id, _, _) => member_id == tx.user_id)
    tx.guard_rule("only a clerk can set someone else's name", only_own_name or is_clerk)

    is_same_list = kinds.all_changes(before.kinds, (_, _, _) => false)
      and uses.all_changes(before.uses, (_, _, _) => false)
    kept_list = tx.keeps_rule("only a clerk changes the list", is_clerk or is_same_list)
    proved require kept_list

    kinds_differ = kinds.all_new_values(
      before.kinds,
      kind => kind.name,
      name => is_listed_once(name, kinds.all().values().map(kind => kind.name)),
    )
    uses_differ = uses.all_new_values(
      before.uses,
      use => use.name,
      name => is_listed_once(name, uses.all().values().map(use => use.name)),
    )
    tx.guard_rule("no two kinds share a name, and nor do two uses", kinds_differ and uses_differ)

    only_own_form = forms.all_changes(before.forms, (id, _, form) => {
      id == tx.user_id and (form is none or form?.owner == id)
    })

    kept_forms = tx.keeps_rule("only its couple changes an order form", only_own_form)
    proved require kept_forms

    only_own_drawer = drawers.all_changes(before.drawers, (id, _, row) => {
      id == tx.user_id and (row is none or row?.owner == id)
    })

    kept_drawers = tx.keeps_rule("only its couple changes a list of copies", only_own_drawer)
    proved require kept_drawers

    begins_right = orders.all_changes(before.orders, (_, was, now) => {
      was is not none or is_new_order_of(tx.user_id, now)
    })

    kept_beginnings = tx.keeps_rule("a new order is its sender's, and is waiting", begins_right)
    proved require kept_beginnings

    has_room = orders.all_changes(before.orders, (_, was, _) => {
      was is not none or orders.count_by(it => it.owner, tx.user_id) <= order.max_per_couple
    })

    kept_room = tx.keeps_rule("only a clerk can place orders without limit", is_clerk or has_room)
    proved require kept_room

    // These two are proved of every route, and aren't run.
    if not tx.skips_proof {
      proved require every id: Text {
        if before.orders.row(id) is none and order_at(after, id) is some(placed) {
          any today: Date { is_planned_from(placed, before, tx.user_id, today) }
        }
      }

      proved require every id: Text {
        if order_at(before, id)?.status == :withdrawn
            and order_at(after, id) is some(restored)
            and restored.stands() {
          has_no_clash(after, tx.user_id, id, restored)
            and has_own_copies(before, tx.user_id, restored)
        }
      }
    }

    none_altered = orders.all_changes(before.orders, (_, was, now) => is_unaltered(was, now))
    kept_contents = tx.keeps_rule("nothing alters or removes a submitted order", none_altered)
    proved require kept_contents

    moves_right = orders.all_changes(before.orders, (_, was, now) => {
      is_fair_move(was, now, tx.user_id, is_clerk)
    })

    kept_moves = tx.keeps_rule(
      "a clerk moves an order one step at a time, and only its couple withdraws or restores it",
      moves_right,
    )
    proved require kept_moves

    // A rule isn't told the office's time zone, so this one allows for any. `desk.mark` is exact.
    latest_today = time.date(tx.now + 24h)
    none_early = orders.all_changes(before.orders, (_, was, now) => {
      not is_made_ready_early(was, now, latest_today)
    })

    tx.guard_rule("no waiting order becomes ready before its wedding day", none_early)
  }

  // These also hold for the rows that a release starts with.
  fn invariants(before: State, after: State, edit checks: saved_state.Checks) {
    State { kinds, uses, .. } = after
    has_kinds = uses.all_new_values(before.uses, use => use.kind_id, id => kinds.has(id))
      and kinds.all_changes(
        before.kinds,
        (id, _, _) => kinds.has(id) or uses.count_by(it => it.kind, id) == 0,
      )
    kept_kinds = checks.keeps_rule("every use needs a kind that's on the list", has_kinds)
    proved require kept_kinds
  }
}

fn is_listed_once(name: Str, listed: [Name]) -> Bool {
  listed.count(other => unicode.name_key(other) == unicode.name_key(name)) == 1
}

fn is_new_order_of(user_id: Str, now: Private<Order>?) -> Bool {
  now is some(row) and row.owner == user_id and opened(row).status == :waiting
}

fn is_unaltered(was: Private<Order>?, now: Private<Order>?) -> Bool {
  submitted = was else return true
  row = now else return false
  row.owner == submitted.owner and opened(row).contents == opened(submitted).contents
}

// This doesn't use `order.who_moves`, as the mutations do, so that it would catch a slip there.
fn is_fair_move(was: Private<Order>?, now: Private<Order>?, user_id: Str, is_clerk: Bool) -> Bool {
  (some(old_row), some(row)) = (was, now) else return true
  match (opened(old_row).status, opened(row).status) {
    (:waiting, :withdrawn) | (:withdrawn, :waiting) => row.owner == user_id
    (:waiting, :ready) | (:ready, :collected) => is_clerk
    (:ready, :waiting) | (:collected, :ready) => is_clerk
    (:waiting, :turned_down) => is_clerk
    else => false
  }
}

fn is_made_ready_early(was: Private<Order>?, now: Private<Order>?, today: Date) -> Bool {
  (some(old_row), some(row)) = (was, now) else return false
  opened(old_row).status == :waiting
    and opened(row).status == :ready
    and today < opened(row).contents.marriage.wedding_date
}

// For claims, which never run and so can't give anything away.
pub spec fn order_at(db: State, id: Str) -> Order? { opened(try db.orders.row(id)) }

// The order has the best copies for all that was on its form, by the clerk's list and the couple's
// own in `db`.
pub spec fn is_planned_from(placed: Order, db: State, user_id: Str, today: Date) -> Bool {
  Contents { copies, chosen, .. } = placed.contents
  choices.can_plan_all(chosen, db, today)
    and is_best_for(copies, choices.all_asked_for(chosen, db, today), db, user_id)
    and uses_only_free_copies(copies, db, user_id)
}

pub spec fn form_of(db: State, user_id: Str) -> [Choice] {
  row = db.forms.row(user_id) else return []
  row.read(private_rows.read_as(row.owner)) else []
}

pub spec fn drawer_of(db: State, user_id: Str) -> Drawer? {
  row = try db.drawers.row(user_id)
  row.read(private_rows.read_as(row.owner))
}

fn opened(row: Private<Order>) -> Order {
  row.read(private_rows.read_as(row.owner)) else panic("its owner can read a row")
}
