// Who may do what. Queries and mutations get their rows from these functions, and don't test the
// user themselves.
import calls
import server/backend { Tx, User }
import ./cutter { Cutter }
import ./roles
import ./state { State }

// Everyone who is signed in may see every cutter. They're listed by id.
pub fn all_cutters(db: State, _user: User) -> Map<Text, Cutter> { db.cutters.all().to_map() }

pub fn check_is_toolroom(tx: Tx) {
  if not roles.is_toolroom(tx.role) { fail calls.forbidden("Only the toolroom can do that.") }
}
