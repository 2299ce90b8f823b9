// The cartons that packers record.
import calls { Edit, Seen }
import unicode
import server/backend { Staff, Tx, User }
import ../share/measures { Measurements }
import ../share/stacking { Fit, Rows }
import ./access
import ./history
import ./recommendation
import ./records { Carton }
import ./state { State }

pub type CartonDetails = records.CartonDetails

pub data Recommended { name: Text, rows: Rows, pallet: Measurements, fit: Fit }

pub data ListedCarton { carton: ShownCarton, recommended: Recommended? }

export query list(_user: User, db: State) -> List<ListedCarton> {
  db.cartons.all().keys().map(id => {
    ListedCarton { carton: shown(db, id), recommended: recommended(db, id) }
  })
}

fn recommended(db: State, id: Str) -> Recommended? {
  (_, pattern) = try recommendation.for_carton(db, id)
  (rows, tower) = (pattern.details.rows, access.limits(db).tower)
  fit = stacking.fit(rows, access.carton(db, id).details.measurements, tower)
  Recommended { name: pattern.details.name, rows, pallet: tower.pallet, fit }
}

pub data ShownCarton { id: Text, details: CartonDetails, pattern_count: Int }

fn shown(db: State, id: Str) -> ShownCarton {
  pattern_count = db.patterns.count_by(it => it.carton, id)
  ShownCarton { id, details: access.carton(db, id).details, pattern_count }
}

export query get(_user: User, db: State, id: Text) -> ShownCarton { shown(db, id) }

// Returns the new carton's id.
export mutation add(edit db: State, edit tx: Tx, details: CartonDetails) -> Text {
  id = tx.new_id()
  check_code_is_free(db, details.code, id)
  db.cartons.insert(id, Carton { details })
  history.record(edit db, edit tx, id, :carton_recorded(details.measurements))
  id
}

export mutation correct(
  edit db: State,
  edit tx: Tx,
  id: Text,
  change: Edit<CartonDetails>,
) -> CartonDetails {
  saved = access.carton(db, id)
  details = change.over(saved.details)
  if details == saved.details { return details }

  check_code_is_free(db, details.code, id)
  db.cartons.put(id, Carton { details, revision: saved.revision + 1 })
  history.record(edit db, edit tx, id, :carton_corrected(saved.details, details))
  details
}

// The carton's patterns go with it.
export mutation delete(_: Staff, edit db: State, edit tx: Tx, seen: Seen<ShownCarton>) {
  id = seen.value.id
  seen.check_unchanged(shown(db, id))
  for pattern_id in db.patterns.all_with_key(it => it.carton, id).keys() {
    // The patterns that are left are as they were, so no rule about editing one can be broken.
    invariant every other: Text {
      db.patterns.row(other) is none or db.patterns.row(other) == (old db).patterns.row(other)
    }

    db.patterns.remove(pattern_id)
  }

  history.record(edit db, edit tx, id, :carton_deleted)
  db.cartons.remove(id)
}

fn check_code_is_free(db: State, code: Str, carton_id: Str) {
  (holder_id, holder) = db.cartons.find(it => it.code, unicode.name_key(code)) else return
  if holder_id != carton_id {
    fail calls.invalid("“{holder.details.name}” already has that code.", field: "code")
  }
}
