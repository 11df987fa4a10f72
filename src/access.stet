// Who may see and do what. Queries and mutations get their rows from these functions, and don't
// test the user themselves. An export that takes `Staff` is only for wardens.
import calls
import ./model/hut { Hut }
import ./state { State }

// Every member may see every hut.
pub fn hut(db: State, id: Str) -> Hut {
  db.huts.get(id) else fail calls.not_found("The club has no such hut.")
}
