// The tower's limits, and the pallet that it takes.
import calls { Edit }
import server/backend { Staff, Tx, User }
import ../share/stacking { Tower }
import ./access
import ./edits
import ./history
import ./recommendation
import ./records { Limits }
import ./state { State }

export query current(_user: User, db: State) -> Tower? { db.limits?.tower }

// No pattern is touched, since their figures are worked out whenever they're read.
export mutation set(_: Staff, edit db: State, edit tx: Tx, change: Edit<Tower?>) -> Tower? {
  claim if succeeds {
    edits.leads(change, from: (old db).limits?.tower, to: result) and db.limits?.tower == result
  }

  was = copy db.limits?.tower
  tower = change.over(was) else fail calls.invalid("Enter the tower's limits.")
  if was == tower { return tower }

  db.limits = Limits { tower, revision: (db.limits?.revision else 0) + 1 }
  history.record(edit db, edit tx, "", :limits_set(was, tower))
  tower
}

pub data Load { pattern: Text, cartons: Int }
pub data Effect { key carton_id: Text, carton: Text, was: Load?, now: Load? }

// Lists the cartons whose recommendation would change under these limits. It saves nothing.
export query effects(_: Staff, db: State, tower: Tower) -> List<Effect> {
  saved = db.limits?.tower else return []
  var found = db.cartons.all().keys().map(id => Effect {
    carton_id: id,
    carton: access.carton(db, id).details.name,
    was: best_load(saved, db, id),
    now: best_load(tower, db, id),
  })

  found.retain(effect => effect.was != effect.now)
  found
}

fn best_load(tower: Tower, db: State, carton_id: Str) -> Load? {
  (_, pattern) = try recommendation.within(tower, db, carton_id)
  carton = access.carton(db, carton_id).details.measurements
  cartons = stacking.fit(pattern.details.rows, carton, tower).cartons()
  Load { pattern: pattern.details.name, cartons }
}
