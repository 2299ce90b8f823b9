// Who may do what. Everyone who is signed in may read the whole book. An export that's only for
// supervisors takes `Staff`, and any other test of the user is in this file.
import calls
import server/backend { Tx }
import ../share/stacking { Tower }
import ./records { Carton, Kind, Limits, Pattern }
import ./roles { Role }
import ./state { State }

pub fn carton(db: State, id: Str) -> Carton {
  db.cartons.get(id) else fail calls.not_found("That carton isn't in the book any more.")
}

pub fn kind(db: State, id: Int) -> Kind {
  db.kinds.get(id) else fail calls.not_found("There's no such kind of pallet.")
}

pub fn limits(db: State) -> Limits {
  db.limits else fail calls.invalid("A supervisor has to set the tower's limits first.")
}

// What a pattern on this saved kind is checked against.
pub fn tower(db: State, kind: Kind) -> Tower {
  limits(db).tower.around(kind.details.measurements) else panic("a kind is over the limits")
}

pub fn pattern(db: State, id: Str) -> Pattern {
  db.patterns.get(id) else fail calls.not_found("That pattern isn't in the book any more.")
}

pub type PatternAction = update | delete

// Returns the pattern if the caller may do `action` to it. Otherwise they're told why they may not.
pub fn pattern_to(action: PatternAction, db: State, tx: Tx, id: Str) -> Pattern {
  claim succeeds == may(action, db, tx.user_id, tx.role, id)

  saved = pattern(db, id)
  if refusal(tx.user_id, tx.role, action, saved) is some(reason) { fail calls.forbidden(reason) }

  saved
}

// Returns why someone may not do `action` to a pattern, or none if they may. A sheet asks this too,
// so the page offers only what the server would allow.
pub fn refusal(user_id: Str, rank: Int, action: PatternAction, saved: Pattern) -> Str? {
  if rank >= Role.supervisor.rank() { return none }

  // An approval that has lapsed counts too, since any packer can make one lapse.
  packer_rules(action, saved.review is :approved(_), is_author: saved.author_id == user_id)
}

// The first row that matches wins.
table packer_rules(action: PatternAction, is_approved: Bool, is_author: Bool) -> Str? {
  _       | true | _     => "Only a supervisor can change an approved pattern. You can copy it."
  :delete | _    | false => "Only its author or a supervisor can delete a pattern."
  _       | _    | _     => none
}

// For claims: what NOTES.md says about who may edit or delete the pattern that has this id.
pub spec fn may(action: PatternAction, db: State, user_id: Str, rank: Int, id: Str) -> Bool {
  saved = db.patterns.row(id) else return false
  if rank >= Role.supervisor.rank() { return true }
  if saved.review is :approved(_) { return false }
  action is :update or saved.author_id == user_id
}
