// Describing a carton's patterns. One that overhangs can be saved too, and its sheet says so.
import calls { Edit, Seen }
import unicode
import server/backend { Tx }
import ../share/direction { isolated }
import ./access
import ./edits
import ./history
import ./records { Pattern, Review }
import ./state { State }
import ./versions { Versions }

pub type PatternDetails = records.PatternDetails

// Returns the new pattern's id.
export mutation add(edit db: State, edit tx: Tx, carton_id: Text, details: PatternDetails) -> Text {
  // A pattern can't be checked without all of these.
  _ = access.carton(db, carton_id)
  _ = access.limits(db)
  check_kind_is_in_use(db, details.kind_id)

  id = tx.new_id()
  check_name_is_free(db, carton_id, details, id)
  pattern = Pattern { carton_id, author_id: tx.user_id, details }
  db.patterns.insert(id, pattern)
  history.record_pattern(edit db, edit tx, pattern, :added)
  id
}

// An edited pattern has to be approved again, and keeps any reason that it was sent back for.
// Moving it to another kind is an edit like any other.
export mutation update(
  edit db: State,
  edit tx: Tx,
  id: Text,
  change: Edit<PatternDetails>,
) -> PatternDetails {
  claim if succeeds {
    (old db).patterns.row(id) is some(was) and edits.leads(change, from: was.details, to: result)
  }

  claim if succeeds { db.patterns.row(id)?.details == result }
  claim every other: Text {
    if other != id { db.patterns.row(other) == (old db).patterns.row(other) }
  }

  saved = access.pattern_to(:update, db, tx, id)
  details = change.over(saved.details)
  if details == saved.details { return details }

  if details.kind_id != saved.details.kind_id { check_kind_is_in_use(db, details.kind_id) }
  check_name_is_free(db, saved.carton_id, details, id)
  review: Review = if saved.review.sending_back() is some(it) { :reworked(it) } else { :waiting }
  edited = Pattern { ..saved, details, review, revision: saved.revision + 1 }
  db.patterns.put(id, edited)
  history.record_pattern(edit db, edit tx, edited, :edited)
  details
}

export mutation delete(edit db: State, edit tx: Tx, seen: Seen<Versions>) {
  spec is_allowed = access.may(:delete, old db, old tx.user_id, old tx.role, seen.value.pattern_id)
  claim succeeds == (is_allowed and versions.is_up_to_date(seen.value, old db))
  claim if succeeds {
    db.patterns.row(seen.value.pattern_id) is none
      and db.patterns.differs_only_at(old db.patterns, seen.value.pattern_id)
  }

  id = seen.value.pattern_id
  saved = access.pattern_to(:delete, db, tx, id)
  seen.check_unchanged(versions.current(db, id, saved))
  db.patterns.remove(id)
  history.record_pattern(edit db, edit tx, saved, :deleted)
}

fn check_kind_is_in_use(db: State, kind_id: Int) {
  kind = access.kind(db, kind_id)
  if kind.is_retired {
    fail calls.invalid(
      "{isolated(kind.details.name)} is retired. Choose another kind.",
      field: "kind_id",
    )
  }
}

fn check_name_is_free(db: State, carton_id: Str, details: PatternDetails, pattern_id: Str) {
  key = (Text(carton_id), details.kind_id, unicode.name_key(details.name))
  if db.patterns.find(it => it.name, key) is some((holder_id, _)) and holder_id != pattern_id {
    kind = isolated(access.kind(db, details.kind_id).details.name)
    fail calls.invalid("This carton already has a pattern with that name on {kind}.", field: "name")
  }
}
