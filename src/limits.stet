// The tower's limits, and the pallet that it takes.
import calls { Edit }
import server/backend { Staff, Tx, User }
import ../share/stacking { Tower }
import ./history
import ./records { Limits }
import ./state { State }

export query current(_user: User, db: State) -> Tower? { db.limits?.tower }

// No pattern is touched, since their figures are worked out whenever they're read.
export mutation set(_: Staff, edit db: State, edit tx: Tx, change: Edit<Tower?>) -> Tower? {
  was = copy db.limits?.tower
  tower = change.over(was) else fail calls.invalid("Enter the tower's limits.")
  if was == tower { return tower }

  db.limits = Limits { tower, revision: (db.limits?.revision else 0) + 1 }
  history.record(edit db, edit tx, "", :limits_set(was, tower))
  tower
}
