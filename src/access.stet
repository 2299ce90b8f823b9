// Who may do what. Everyone who is signed in may read the whole book. An export that's only for
// supervisors takes `Staff`, and any other test of the user is in this file.
import calls
import ./state { Carton, State }

pub fn carton(db: State, id: Str) -> Carton {
  db.cartons.get(id) else fail calls.not_found("That carton isn't in the book any more.")
}
