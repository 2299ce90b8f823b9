// The kinds of pallet. No change here touches a pattern, since a pattern's figures and whether its
// approval counts are worked out whenever they're read.
import calls { Edit, Seen }
import unicode
import server/backend { Staff, Tx, User }
import server/rules
import ../share/direction { isolated }
import ./access
import ./edits
import ./history
import ./identifiers
import ./recommendation
import ./records { Kind }
import ./state { State, database }

pub type KindDetails = records.KindDetails

pub data ShownKind { key id: Int, details: KindDetails, is_retired: Bool, revision: Int }

pub fn shown(id: Int, kind: Kind) -> ShownKind {
  ShownKind { id, details: kind.details, is_retired: kind.is_retired, revision: kind.revision }
}

// Oldest first.
export query list(_user: User, db: State) -> List<ShownKind> {
  db.kinds.all().to_list().map(((id, kind)) => shown(id, kind))
}

export query get(_user: User, db: State, id: Int) -> ShownKind { shown(id, access.kind(db, id)) }

// Returns the new kind's id.
export mutation add(_: Staff, edit db: State, edit tx: Tx, details: KindDetails) -> Int {
  claim if succeeds {
    (old db).kinds.row(result) is none
      and db.kinds.row(result)?.details == details
      and changes_only(result, old db, db)
  }

  id: Int = db.kinds.size()
  check(db, id, details)
  db.kinds.insert(id, Kind(details))
  history.record_kind_or_limits(edit db, edit tx, :kind_added(details))
  id
}

export mutation correct(
  _: Staff,
  edit db: State,
  edit tx: Tx,
  id: Int,
  change: Edit<KindDetails>,
) -> KindDetails {
  // A correction only replaces the details that its author began from (edits.stet).
  claim if succeeds {
    (old db).kinds.row(id) is some(was) and edits.leads(change, from: was.details, to: result)
  }

  claim if succeeds {
    db.kinds.row(id)?.details == result and changes_only(id, old db, db)
  }

  saved = access.kind(db, id)
  details = change.over(saved.details)
  if details == saved.details { return details }

  check(db, id, details)
  db.kinds.put(id, Kind { ..saved, details, revision: saved.revision + 1 })
  history.record_kind_or_limits(edit db, edit tx, :kind_corrected(saved.details, details))
  details
}

export mutation retire(_: Staff, edit db: State, edit tx: Tx, seen: Seen<ShownKind>) {
  claim succeeds
    == (is_up_to_date(seen.value, old db) and has_another_in_use(old db, seen.value.id))
  claim if succeeds { is_switched(seen.value.id, old db, db, is_retired: true) }

  (id, kind) = (seen.value.id, kind_as_seen(db, seen))
  if not db.kinds.all()
      .to_list()
      .any(((other_id, other)) => other_id != id and not other.is_retired) {
    fail calls.invalid(
      "{isolated(kind.details.name)} is the last kind in use, so it can't be retired."
    )
  }

  if kind.is_retired { return }

  db.kinds.put(id, Kind { ..kind, is_retired: true, revision: kind.revision + 1 })
  history.record_kind_or_limits(edit db, edit tx, :kind_retired(kind.details.name))
}

export mutation bring_back(_: Staff, edit db: State, edit tx: Tx, seen: Seen<ShownKind>) {
  claim succeeds == is_up_to_date(seen.value, old db)
  claim if succeeds { is_switched(seen.value.id, old db, db, is_retired: false) }

  kind = kind_as_seen(db, seen)
  if not kind.is_retired { return }

  db.kinds.put(seen.value.id, Kind { ..kind, is_retired: false, revision: kind.revision + 1 })
  history.record_kind_or_limits(edit db, edit tx, :kind_brought_back(kind.details.name))
}

// Returns the kind, unless the supervisor's screen was out of date.
fn kind_as_seen(db: State, seen: Seen<ShownKind>) -> Kind {
  kind = access.kind(db, seen.value.id)
  seen.check_unchanged(shown(seen.value.id, kind))
  kind
}

// Refuses details that the kind with this id can't have.
fn check(db: State, id: Int, details: KindDetails) {
  identifiers.check(details.name, was: db.kinds.get(id)?.details.name, field: "name")
  holder = db.kinds.find(it => it.name, unicode.name_key(details.name))
  if holder is some((holder_id, kind)) and holder_id != id {
    fail calls.invalid(
      "There's already a kind named “{isolated(kind.details.name)}”.",
      field: "name",
    )
  }

  if db.limits?.tower.clash(details.name, details.measurements) is some(problem) {
    fail calls.invalid(problem)
  }
}

// Run as the server starts. An `upgrade` only sees its own row, so it can't add a kind by itself.
pub fn inherit_old_pallet() {
  database.change(rules.no_caller(), (db, _) => add_standard(edit db))
}

fn add_standard(edit db: State) {
  claim changes_only(0, old db, db) and identical(db.history, (old db).history)
  claim if (old db).kinds.row(0) is not none or db.limits?.old_pallet is none {
    identical(db.kinds, (old db).kinds)
  }

  claim if succeeds and (old db).kinds.row(0) is none and db.limits?.old_pallet is some(pallet) {
    db.kinds.row(0) is some(kind)
      and kind.details.measurements == pallet
      and kind.first_deck == pallet.deck()
      and not kind.is_retired
  }

  if db.kinds.has(0) { return }
  standard = db.limits?.standard_kind() else return
  check(db, 0, standard.details)
  db.kinds.insert(0, standard)
}

// ## For claims

spec fn is_up_to_date(seen: ShownKind, db: State) -> Bool {
  db.kinds.row(seen.id) is some(kind)
    and kind.details == seen.details
    and kind.is_retired == seen.is_retired
    and kind.revision == seen.revision
}

spec fn has_another_in_use(db: State, id: Int) -> Bool {
  any other: Int { other != id and db.kinds.row(other)?.is_retired == false }
}

spec fn is_switched(id: Int, before: State, after: State, is_retired: Bool) -> Bool {
  after.kinds.row(id)?.is_retired == is_retired
    and after.kinds.row(id)?.details == before.kinds.row(id)?.details
    and changes_only(id, before, after)
}

// Apart from the history, nothing in the book differs but the kind that has this id.
pub spec fn changes_only(id: Int, before: State, after: State) -> Bool {
  after.kinds.differs_only_at(before.kinds, id)
    and identical(after.patterns, before.patterns)
    and identical(after.cartons, before.cartons)
    and after.limits == before.limits
}

// Such a change leaves every pattern on another kind as it was. It has the same carton, kind and
// limits, which are all that its figures and its approval come from, and is as recommended there.
pub proof fn leaves_other_kinds(id: Int, before: State, after: State, pattern_id: Str) {
  claim if changes_only(id, before, after) and before.patterns.row(pattern_id) is some(pattern) {
    if pattern.details.kind_id != id {
      after.patterns.row(pattern_id) == pattern
        and after.cartons.row(pattern.carton_id) == before.cartons.row(pattern.carton_id)
        and after.kinds.row(pattern.details.kind_id) == before.kinds.row(pattern.details.kind_id)
        and recommendation.is_best_on_its_kind(pattern_id, after, pattern.carton_id)
          == recommendation.is_best_on_its_kind(pattern_id, before, pattern.carton_id)
    }
  }
}
