// The common uses for a certificate, which clerks keep.
import calls { Edit, Seen }
import fields
import unicode
import server/backend { Staff, Tx, User }
import ../share/certificates { Kind, Use }
import ./access
import ./kinds
import ./state { State }

pub data ListedUse { key id: Text, use: Use, kind: Kind }

pub ListedUse is fields.Fields

// Gives the uses in the order that they were added.
export query list(user: User, db: State) -> List<ListedUse> {
  access.uses(db, user).map(((id, use)) => ListedUse {
    id,
    use,
    kind: db.kinds.get(use.kind_id) else panic("an invariant says that a use's kind is listed"),
  })
}

// allow(mass-assignment): A clerk types every field of a use.
export mutation add(_clerk: Staff, edit db: State, edit tx: Tx, use: Use) -> Text {
  id = tx.new_id()
  save(edit db, id, use)
  id
}

// allow(mass-assignment): A clerk types every field of a use.
export mutation update(_clerk: Staff, edit db: State, id: Text, change: Edit<Use>) -> Use {
  saved = db.uses.get(id) else fail calls.not_found("That use has been removed from the list.")
  use = change.over(saved)
  save(edit db, id, use)
  use
}

// allow(mass-assignment): What was seen is only compared.
export mutation remove(_clerk: Staff, edit db: State, id: Text, seen: Seen<Use>) {
  saved = db.uses.get(id) else return
  seen.check_unchanged(saved)
  db.uses.remove(id)
}

fn save(edit db: State, id: Str, use: Use) {
  kinds.check_offered(db, use.kind_id)
  for row in db.uses.all() {
    if row.key() != id and unicode.name_key(row.value().name) == unicode.name_key(use.name) {
      fail calls.invalid("There's already a use with that name.", field: "name")
    }
  }

  db.uses.put(id, use)
}
