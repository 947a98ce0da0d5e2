// Who may see and do what. Queries and mutations get their rows from these functions, and don't
// test the user themselves. An export that takes `Staff` is only for secretaries and admins.
import calls
import server/backend { User }
import ./roles { Role }
import ./state { Show, State }

pub fn is_secretary(user: User) -> Bool { user.role >= Role.secretary.rank() }

// Everyone who is signed in may see every show.
pub fn show(db: State, id: Str) -> Show {
  db.shows.get(id) else fail calls.not_found("There's no such show.")
}
