// What the server saves, and the rules that it follows. Rows are held in memory, and each change is
// synced to a log on disk before the reply is sent.
import time { Date }
import unicode
import server/members
import server/private_rows { Private }
import server/saved_state
import server/store
import ../share/certificates { Kind, Name, Use }
import ./choices { Choice }
import ./drawer { Drawer }
import ./order { Contents, Order }
import ./own_copy_rules { is_best_for, uses_only_free_copies }
import ./restore_rules { has_no_clash, has_own_copies }
import ./roles { Role }

part state_rules

// A form shows the message that follows each `where`.
pub type UserName = Text
  where not it.is_blank() and it.char_count() <= 100, "Enter a name of up to 100 characters."

pub data UseIndexes { kind: store.Index<Text> }

pub UseIndexes is store.Indexes<Text, Use> {
  fn add_keys(edit self, _id: Text, use: Use) { @kind.add(use.kind_id) }
}

pub data OrderIndexes { owner: store.Index<Text>, status: store.Index<Text> }

pub OrderIndexes is store.Indexes<Text, Private<Order>> {
  fn add_keys(edit self, _id: Text, row: Private<Order>) {
    @owner.add(row.owner)
    @status.add(row.read_for_index(@status).status.name)
  }
}

pub type State {
  pub names: store.Table<Text, UserName> = store.Table(),                        // by user id
  pub kinds: store.Table<Text, Kind> = store.Table(),                            // by id
  pub uses: store.Table<Text, Use, store.InMemory, UseIndexes> = store.Table(),  // by id

  // What each couple has ticked and not yet ordered, by user id.
  pub forms: store.Table<Text, Private<List<Choice>>> = store.Table(),

  // What each couple has said about the copies that they already have, by user id.
  pub drawers: store.Table<Text, Private<Drawer>> = store.Table(),

  // By id. A row's owner is its couple, and only access.stet and the rules below can look inside.
  pub orders: store.Table<Text, Private<Order>, store.InMemory, OrderIndexes> = store.Table(),

  // The ids of orders that were marked collected before their ready mail had gone.
  pub held_mails: store.Table<Text, ()> = store.Table(),
}

pub State is store.Tables

pub const database = saved_state.Database<State>.new()

// Users sign in with an email address that they've shown is theirs. Their session is in a cookie.
pub const store_options: saved_state.Options = saved_state.Options {
  members: members.Options {
    token_transport: :cookie,
    names: :confirmed_emails,
    // So that an admin who leaves can be removed by another. Any admin can then demote or disable
    // the rest.
    top_role: Role.admin.rank(),
  },
}

pub State is saved_state.Stored {
  keeps_members = true
  keeps_jobs = true
  staff_role = Role.clerk.rank()  // The lowest rank for an export that takes `Staff`.

  // This runs after every change, whichever mutation, job or sign-up made it. If a rule is broken,
  // nothing is saved. state_rules.stet has what each one asks. Each `proved require` has the prover
  // show that no mutation breaks its rule, which it only does from this function.
  fn rules(before: State, after: State, edit tx: saved_state.Tx) {
    // A new table won't compile until it's listed here, so that its rules aren't forgotten.
    State { names: _, kinds: _, uses: _, forms: _, drawers: _, orders: _, held_mails: _ } = after
    change = Change {
      before,
      after,
      user_id: tx.user_id,
      is_by_clerk: tx.role >= Role.clerk.rank(),
    }

    tx.guard_rule("only a clerk can set someone else's name", change.may_set_names())

    kept_list = tx.keeps_rule("only a clerk changes the list", change.may_edit_list())
    proved require kept_list
    tx.guard_rule("no two kinds share a name, and nor do two uses", change.lists_no_name_twice())

    kept_forms = tx.keeps_rule("only its couple changes an order form", change.keeps_to_own_form())
    proved require kept_forms
    kept_drawers =
      tx.keeps_rule("only its couple changes a list of copies", change.keeps_to_own_drawer())
    proved require kept_drawers

    kept_beginnings =
      tx.keeps_rule("a new order is its sender's, and is waiting", change.begins_orders_right())
    proved require kept_beginnings
    kept_room = tx.keeps_rule("only a clerk can place orders without limit", change.has_room())
    proved require kept_room

    kept_contents =
      tx.keeps_rule("nothing alters or removes a submitted order", change.alters_no_order())
    proved require kept_contents
    kept_moves = tx.keeps_rule(
      "a clerk moves an order one step at a time, and only its couple withdraws or restores it",
      change.moves_orders_fairly(),
    )
    proved require kept_moves
    tx.guard_rule(
      "no waiting order becomes ready before its wedding day",
      change.waits_for_weddings(tx.now),
    )

    // These two are proved of every route, and aren't run.
    if not tx.skips_proof {
      proved require plans_new_orders(before, after, tx.user_id)
      proved require restores_safely(before, after, tx.user_id)
    }
  }

  // These also hold for the rows that a release starts with.
  fn invariants(before: State, after: State, edit checks: saved_state.Checks) {
    State { kinds, uses, .. } = after
    has_kinds = uses.all_new_values(before.uses, use => use.kind_id, id => kinds.has(id))
      and kinds.all_changes(
        before.kinds,
        (id, _, _) => kinds.has(id) or uses.count_by(it => it.kind, id) == 0,
      )
    kept_kinds = checks.keeps_rule("every use needs a kind that's on the list", has_kinds)
    proved require kept_kinds
  }
}

// For claims, which never run and so can't give anything away.
pub spec fn order_at(db: State, id: Str) -> Order? { opened(try db.orders.row(id)) }

pub spec fn form_of(db: State, user_id: Str) -> [Choice] {
  row = db.forms.row(user_id) else return []
  row.read(private_rows.read_as(row.owner)) else []
}

pub spec fn drawer_of(db: State, user_id: Str) -> Drawer? {
  row = try db.drawers.row(user_id)
  row.read(private_rows.read_as(row.owner))
}

fn opened(row: Private<Order>) -> Order {
  row.read(private_rows.read_as(row.owner)) else panic("its owner can read a row")
}
