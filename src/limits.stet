// The tower's limits.
import calls { Edit }
import server/backend { Staff, Tx, User }
import ../share/stacking { TowerLimits }
import ./edits
import ./history
import ./records { Limits }
import ./state { State }

export query current(_user: User, db: State) -> TowerLimits? { db.limits?.tower }

// No pattern is touched, since their figures are worked out whenever they're read.
export mutation set(
  _: Staff,
  edit db: State,
  edit tx: Tx,
  change: Edit<TowerLimits?>,
) -> TowerLimits? {
  claim if succeeds {
    edits.leads(change, from: (old db).limits?.tower, to: result) and db.limits?.tower == result
  }

  was = copy db.limits?.tower
  typed = change.over(was) else fail calls.invalid("Enter the tower's limits.")
  if was == typed { return typed }

  for kind in db.kinds.all().values() {
    if typed.clash(kind.details.name, kind.details.measurements) is some(problem) {
      fail calls.invalid(problem)
    }
  }

  // An older book's pallet was made a kind as the server started, so it can go.
  db.limits = Limits { tower: typed, revision: (db.limits?.revision else 0) + 1, old_pallet: none }
  history.record_kind_or_limits(edit db, edit tx, :limits_changed(was, typed))
  typed
}
