// Who may see and do what. An export that's only for clerks says so by taking a `Staff`.
import server/backend { User }
import server/private_rows
import ../share/certificates { Kind, Use }
import ./choices { Choice }
import ./state { State }

// Everyone who is signed in may read the clerk's list.
pub fn kinds(db: State, _user: User) -> List<Kind> { db.kinds.all().values() }
pub fn uses(db: State, _user: User) -> List<(Text, Use)> { db.uses.all().to_list() }

// A couple's order form is theirs alone. Not even a clerk sees it.
pub fn own_choices(db: State, user: User) -> List<Choice> {
  claim before private_rows.read_as(reader) { reader == user.id }

  stored = db.forms.get(user.id) else return []
  stored.read(private_rows.read_as(user.id)) else panic("a rule keeps each form under its owner")
}
