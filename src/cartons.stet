// The cartons that packers record.
import calls { Edit, Seen }
import unicode
import server/backend { Staff, Tx, User }
import ../share/direction { isolated }
import ../share/stacking { Fit, Rows }
import ./access
import ./edits
import ./history
import ./identifiers
import ./recommendation { Scope }
import ./records { Carton, KindDetails }
import ./state { State }

pub type CartonDetails = records.CartonDetails

pub data Recommended { name: Text, rows: Rows, kind: KindDetails, fit: Fit }

pub data ListedCarton { carton: ShownCarton, recommended: Recommended? }

// The recommendations are for the kind that has this id, or else they're the overall ones.
export query list(_user: User, db: State, kind_id: Int? = none) -> List<ListedCarton> {
  spec asked = scope_of(kind_id, db)
  claim succeeds == (asked is not none)

  // Every carton is listed once, as it is now, and with the pattern that's to be recommended.
  claim if succeeds {
    result.map(it => it.carton.id) == db.cartons.entries().map(row => row.0)
  }

  claim if succeeds and asked is some(scope) {
    every it in result {
      db.cartons.row(it.carton.id)?.details == it.carton.details
        and is_right(it.recommended, db, it.carton.id, scope)
    }
  }

  scope: Scope = if kind_id is some(id) { :on_kind(id, access.kind(db, id)) } else { :overall }
  db.cartons.all().keys().map(id => {
    ListedCarton { carton: shown(db, id), recommended: recommended(db, id, scope) }
  })
}

fn recommended(db: State, id: Str, scope: Scope) -> Recommended? {
  proved require if scope is :on_kind(kind_id, kind) { db.kinds.row(kind_id) == kind }
  claim if db.cartons.row(id) is not none { succeeds and is_right(result, db, id, scope) }

  best = try recommendation.for_carton(db, id, scope)
  details = best.pattern.details
  Recommended { name: details.name, rows: details.rows, kind: best.kind.details, fit: best.fit }
}

// `changes` counts the entries in its history, so it goes up whenever the carton or one of its
// patterns changes.
pub data ShownCarton { id: Text, details: CartonDetails, pattern_count: Int, changes: Int }

fn shown(db: State, id: Str) -> ShownCarton {
  pattern_count = db.patterns.count_by(it => it.carton, id)
  changes = db.history.count_under(id)
  ShownCarton { id, details: access.carton(db, id).details, pattern_count, changes }
}

export query get(_user: User, db: State, id: Text) -> ShownCarton {
  claim succeeds == (db.cartons.row(id) is not none)
  claim if succeeds {
    result.id == id and db.cartons.row(id)?.details == result.details
  }

  shown(db, id)
}

// Returns the new carton's id.
export mutation add(edit db: State, edit tx: Tx, details: CartonDetails) -> Text {
  id = tx.new_id()
  identifiers.check(details.code, was: none, field: "code")
  check_code_is_free(db, details.code, id)
  db.cartons.insert(id, Carton { details })
  history.record_carton(edit db, edit tx, id, :carton_recorded(details.measurements))
  id
}

export mutation correct(
  edit db: State,
  edit tx: Tx,
  id: Text,
  change: Edit<CartonDetails>,
) -> CartonDetails {
  // A correction only replaces the details that its author began from (edits.stet).
  claim if succeeds {
    (old db).cartons.row(id) is some(was) and edits.leads(change, from: was.details, to: result)
  }

  claim if succeeds { db.cartons.row(id)?.details == result }
  claim every other: Text {
    if other != id { db.cartons.row(other) == (old db).cartons.row(other) }
  }

  // It's accepted if they began from what's saved, unless the code is taken or isn't allowed.
  claim if (old db).cartons.row(id) is some(was) and change.over(was.details) returns typed {
    if is_code_free(old db, typed.code, id)
        and identifiers.is_allowed(typed.code, was.details.code) {
      succeeds
    }
  }

  saved = access.carton(db, id)
  details = change.over(saved.details)
  if details == saved.details { return details }

  identifiers.check(details.code, was: saved.details.code, field: "code")
  check_code_is_free(db, details.code, id)
  db.cartons.put(id, Carton { details, revision: saved.revision + 1 })
  history.record_carton(edit db, edit tx, id, :carton_corrected(saved.details, details))
  details
}

// The carton's patterns go with it, and no others. It's refused if the carton or any of them has
// changed since the supervisor looked.
export mutation delete(_: Staff, edit db: State, edit tx: Tx, seen: Seen<ShownCarton>) {
  claim if succeeds {
    (old db).cartons.row(seen.value.id)?.details == seen.value.details
      and (old db).history.count_under(seen.value.id) == seen.value.changes
  }

  claim if succeeds { db.cartons.row(seen.value.id) is none }
  claim if succeeds {
    every id: Text {
      was = (old db).patterns.row(id)
      db.patterns.row(id) == if was?.carton_id == seen.value.id { none } else { was }
    }
  }

  id = seen.value.id
  seen.check_unchanged(shown(db, id))
  doomed = db.patterns.all_with_key(it => it.carton, id).keys()
  for done, pattern_id in doomed {
    invariant every gone in doomed[..done] { db.patterns.row(gone) is none }

    // Only this carton's patterns go, and the rest are as they were.
    invariant every other: Text {
      db.patterns.row(other) == (old db).patterns.row(other)
        or (db.patterns.row(other) is none and (old db).patterns.row(other)?.carton_id == id)
    }

    db.patterns.remove(pattern_id)
  }

  prove every other: Text { db.patterns.row(other)?.carton_id != id }
  prove db.patterns.rows_with(it => it.carton, id).size() == 0
  history.record_carton(edit db, edit tx, id, :carton_deleted)
  db.cartons.remove(id)
}

fn check_code_is_free(db: State, code: Str, carton_id: Str) {
  claim succeeds == is_code_free(db, code, carton_id)

  (holder_id, holder) = db.cartons.find(it => it.code, unicode.name_key(code)) else return
  if holder_id != carton_id {
    fail calls.invalid("“{isolated(holder.details.name)}” already has that code.", field: "code")
  }
}

spec fn scope_of(kind_id: Int?, db: State) -> Scope? {
  id = kind_id else return :overall
  :on_kind(id, try db.kinds.row(id))
}

// Whether this is the carton's best pattern, with the figures for the carton, its kind and the
// limits as they're saved now. It may only be none if there's nothing to recommend.
spec fn is_right(found: Recommended?, db: State, carton_id: Str, scope: Scope) -> Bool {
  limits = db.limits?.tower else return found is none
  carton = db.cartons.row(carton_id)?.details.measurements else return false
  it = found else return not recommendation.has_candidate(db, carton_id, scope, limits)
  tower = limits.around(it.kind.measurements) else return false
  it.fit == stacking.fit(it.rows, carton, tower)
    and stacking.is_accepted(it.fit.layers, it.rows, carton, tower)
    and any id: Text {
      recommendation.is_best(id, db, carton_id, scope, limits)
        and db.patterns.row(id) is some(pattern)
        and it.name == pattern.details.name
        and it.rows == pattern.details.rows
        and db.kinds.row(pattern.details.kind_id) is some(kind)
        and kind.details == it.kind
        and not kind.is_retired
    }
}

spec fn is_code_free(db: State, code: Str, carton_id: Str) -> Bool {
  every id: Text {
    if id != carton_id and db.cartons.row(id) is some(other) {
      unicode.name_key(other.details.code) != unicode.name_key(code)
    }
  }
}
