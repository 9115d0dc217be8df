// Who may see and do what. An export that's only for clerks says so by taking a `Staff`.
import server/backend { User }
import ../share/certificates { Kind, Use }
import ./state { State }

// Everyone who is signed in may read the clerk's list.
pub fn kinds(db: State, _user: User) -> List<Kind> { db.kinds.all().values() }
pub fn uses(db: State, _user: User) -> List<(Text, Use)> { db.uses.all().to_list() }
