// The kinds of certificate on offer, which clerks keep.
import calls { Edit, Seen }
import unicode
import server/backend { Staff, Tx, User }
import ../share/certificates { Hue, Kind, KindDetails }
import ./access
import ./state { State }

export query list(user: User, db: State) -> List<Kind> { access.kinds(db, user) }

export mutation add(_clerk: Staff, edit db: State, edit tx: Tx, details: KindDetails) -> Text {
  id = tx.new_id()
  insert(edit db, id, details)
  id
}

export mutation update(
  _clerk: Staff,
  edit db: State,
  id: Text,
  change: Edit<KindDetails>,
) -> KindDetails {
  saved = db.kinds.get(id) else fail calls.not_found("That kind has been removed from the list.")
  details = change.over(saved.details())
  save(edit db, id, details, saved.hue)
  details
}

export mutation remove(_clerk: Staff, edit db: State, id: Text, seen: Seen<KindDetails>) {
  saved = db.kinds.get(id) else return
  seen.check_unchanged(saved.details())
  if db.uses.all_with_key(it => it.kind, id).values().first() is some(use) {
    fail calls.invalid("{use.name} still needs this kind. Change or remove that use first.")
  }

  db.kinds.remove(id)
}

// For a form that has a field `kind_id`.
pub fn check_offered(db: State, id: Str) {
  if not db.kinds.has(id) {
    fail calls.invalid("That kind is no longer on offer. Choose another.", field: "kind_id")
  }
}

pub fn insert(edit db: State, id: Str, details: KindDetails) {
  hue = least_used_hue(db)
  save(edit db, id, details, hue)
}

fn save(edit db: State, id: Str, details: KindDetails, hue: Hue) {
  KindDetails { name, description, fee } = details
  others = db.kinds.all().values().filter(kind => kind.id != id)
  if others.any(kind => unicode.name_key(kind.name) == unicode.name_key(name)) {
    fail calls.invalid("There's already a kind with that name.", field: "name")
  }

  db.kinds.put(id, Kind { id, name, description, fee, hue })
}

fn least_used_hue(db: State) -> Hue {
  kinds = db.kinds.all().values()
  hues: List<Hue> = [1, 2, 3, 4, 5, 6]
  hues.min_by(hue => kinds.count(kind => kind.hue == hue)) else 1
}
