// The tower's limits, and the pallet that it takes.
import calls { Edit }
import server/backend { Staff, Tx, User }
import ../share/stacking { Tower }
import ./access
import ./edits
import ./history
import ./recommendation
import ./records { Limits }
import ./state { State }

export query current(_user: User, db: State) -> Tower? { db.limits?.tower }

// No pattern is touched, since their figures are worked out whenever they're read.
export mutation set(_: Staff, edit db: State, edit tx: Tx, change: Edit<Tower?>) -> Tower? {
  claim if succeeds {
    edits.leads(change, from: (old db).limits?.tower, to: result) and db.limits?.tower == result
  }

  was = copy db.limits?.tower
  tower = change.over(was) else fail calls.invalid("Enter the tower's limits.")
  if was == tower { return tower }

  db.limits = Limits { tower, revision: (db.limits?.revision else 0) + 1 }
  history.record(edit db, edit tx, "", :limits_set(was, tower))
  tower
}

pub data Load { pattern: Text, cartons: Int }
pub data Effect { key carton_id: Text, carton: Text, was: Load?, now: Load? }

// Lists the cartons whose recommendation would change under these limits. It saves nothing.
export query effects(_: Staff, db: State, tower: Tower) -> List<Effect> {
  claim if succeeds and db.limits is some(limits) {
    every it in result { is_effect(it, limits.tower, tower, db) }
  }

  claim if succeeds and db.limits is some(limits) {
    every id in db.cartons.entries().map(row => row.0) {
      is_unaffected(id, limits.tower, tower, db) or any it in result { it.carton_id == id }
    }
  }

  saved = db.limits?.tower else return []
  var found = List<Effect>()
  ids = db.cartons.all().keys()
  for done, id in ids {
    invariant every it in found { is_effect(it, saved, tower, db) }
    invariant every earlier in ids[..done] {
      is_unaffected(earlier, saved, tower, db) or any it in found { it.carton_id == earlier }
    }

    (was, now) = (best_load(saved, db, id), best_load(tower, db, id))
    if was != now {
      found.push(Effect { carton_id: id, carton: access.carton(db, id).details.name, was, now })
    }
  }

  found
}

fn best_load(tower: Tower, db: State, carton_id: Str) -> Load? {
  claim if succeeds { is_best_load(result, tower, db, carton_id) }

  (_, pattern) = try recommendation.within(tower, db, carton_id)
  carton = access.carton(db, carton_id).details.measurements
  cartons = stacking.fit(pattern.details.rows, carton, tower).cartons()
  Load { pattern: pattern.details.name, cartons }
}

// ## For claims

spec fn is_effect(it: Effect, saved: Tower, typed: Tower, db: State) -> Bool {
  it.was != it.now
    and is_best_load(it.was, saved, db, it.carton_id)
    and is_best_load(it.now, typed, db, it.carton_id)
}

spec fn is_unaffected(carton_id: Str, saved: Tower, typed: Tower, db: State) -> Bool {
  any load: Load? {
    is_best_load(load, saved, db, carton_id) and is_best_load(load, typed, db, carton_id)
  }
}

spec fn is_best_load(found: Load?, tower: Tower, db: State, carton_id: Str) -> Bool {
  opaque
  load = found else return not recommendation.has_candidate(db, carton_id, tower)
  carton = db.cartons.row(carton_id)?.details.measurements else return false
  any id: Text {
    recommendation.is_best(id, db, carton_id, tower)
      and db.patterns.row(id) is some(pattern)
      and load.pattern == pattern.details.name
      and load.cartons == stacking.fit(pattern.details.rows, carton, tower).cartons()
  }
}
