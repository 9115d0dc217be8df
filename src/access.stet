// Who may see and do what. An export that's only for clerks says so by taking a `Staff`.
import server/backend { User }
import ../share/certificates { Kind }
import ./state { State }

// Everyone who is signed in may read the clerk's list.
pub fn kinds(db: State, _user: User) -> List<Kind> { db.kinds.all().values() }
