// A sheet has all that's needed to draw a pattern and judge it. It's worked out afresh each time
// that it's read, so no figure is ever left over from before a correction.
import server/backend { Staff, User }
import ../share/measures { Deck, Measurements }
import ../share/stacking { Fit, Tower }
import ./access
import ./account
import ./kinds { ShownKind }
import ./queue as supervisors_queue
import ./recommendation
import ./records { CartonDetails, Kind, Pattern, PatternDetails, Review }
import ./state { State }
import ./versions { Versions }

// Where a pattern stands with the supervisors. An approval has lapsed if the carton, or the
// pallet's deck, has been remeasured since, and `was` and `deck` are what they measured then. A
// reworked pattern is waiting again, since it was edited after it was sent back. `by` is a name.
pub type Status =
  | waiting
  | approved(by: Text, at: Moment)
  | lapsed(by: Text, at: Moment, was: Measurements, deck: Deck)
  | sent_back(by: Text, at: Moment, reason: Text)
  | reworked(by: Text, at: Moment, reason: Text)

pub data Sheet {
  key id: Text,
  details: PatternDetails,
  author: Text,
  carton_id: Text,
  carton: CartonDetails,
  kind: ShownKind,
  tower: Tower,
  fit: Fit,
  status: Status,
  is_recommended: Bool = false,  // on its own kind
  is_best_overall: Bool = false,
  versions: Versions,
  may_edit: Bool,
  may_delete: Bool,
}

export query get(user: User, db: State, id: Text) -> Sheet {
  claim succeeds == can_be_shown(id, db)
  claim if succeeds {
    result.id == id and is_current(result, db) and is_marked_rightly(result, db)
  }

  claim if succeeds and (result.is_recommended or result.is_best_overall) {
    is_safe_to_build(result)
  }

  claim if succeeds {
    result.may_edit == access.may(:update, db, user.id, user.role, id)
      and result.may_delete == access.may(:delete, db, user.id, user.role, id)
  }

  pattern = access.pattern(db, id)
  (carton_id, kind_id) = (pattern.carton_id, pattern.details.kind_id)
  kind = access.kind(db, kind_id)
  marks = Marks {
    is_recommended: recommendation.best_id_on(db, carton_id, kind_id, kind) == id,
    is_best_overall: recommendation.for_carton(db, carton_id, :overall)?.id == id,
  }

  marked_sheet(db, user, id, pattern, marks)
}

// Those that hold the most come first, then those that the tower would reject, and those on retired
// kinds last.
export query for_carton(user: User, db: State, carton_id: Text) -> List<Sheet> {
  claim if db.cartons.row(carton_id) is not none and has_all_kinds(db, carton_id) {
    db.limits is none or succeeds
  }

  claim if succeeds {
    every it in result {
      it.carton_id == carton_id and is_current(it, db) and is_marked_rightly(it, db)
    }
  }

  // Each of the carton's patterns is there once.
  claim if succeeds { result.all_distinct(it => it.id) }
  claim if succeeds {
    every id: Text {
      if db.patterns.row(id)?.carton_id == carton_id {
        any it in result { it.id == id }
      }
    }
  }

  claim if succeeds and db.limits is some(limits) {
    recommendation.has_candidate(db, carton_id, :overall, limits.tower)
      == any it in result { it.is_best_overall }
  }

  claim if succeeds {
    every kind_id: Int { marks_one_on(kind_id, result, db, carton_id) }
  }

  claim if succeeds {
    every it in result {
      if it.is_recommended or it.is_best_overall { is_safe_to_build(it) }
    }
  }

  best_id = copy recommendation.for_carton(db, carton_id, :overall)?.id
  recommended_ids = recommendation.on_each_kind(db, carton_id)
  saved = db.patterns_of(carton_id)
  var sheets = List<Sheet>()
  for done, (id, pattern) in saved {
    invariant sheets.size == done and every i in 0..done { sheets[i].id == saved[i].0 }
    invariant every it in sheets {
      it.carton_id == carton_id and is_current(it, db) and is_marked_rightly(it, db)
    }

    invariant every it in sheets { it.is_best_overall == (best_id == it.id) }

    marks = Marks { is_recommended: recommended_ids.has(id), is_best_overall: best_id == id }
    sheets.push(marked_sheet(db, user, id, pattern, marks))
  }

  prove every i in 1..sheets.size { sheets[i - 1].id < sheets[i].id }
  prove sheets.all_distinct(it => it.id)
  prove if best_id is some(id) {
    any it in sheets { it.id == id and it.is_best_overall }
  }

  prove every id: Text {
    if db.patterns.row(id)?.carton_id == carton_id {
      any it in sheets { it.id == id }
    }
  }

  prove every it in sheets {
    if it.is_recommended or it.is_best_overall { is_safe_to_build(it) }
  } by {
    recommended_is_safe(it, db)
  }

  prove every kind_id: Int { marks_one_on(kind_id, sheets, db, carton_id) } by {
    finds_best_on(kind_id, sheets, recommended_ids, db, carton_id)
  }

  sheets.sorted_by(it => {
    (
      it.kind.is_retired,
      not it.fit.passes(),
      -it.fit.cartons(),
      not it.is_best_overall,
      not it.is_recommended,
    )
  })
}

// queue.stet does the work of these two. They're exported from here because a call's address has
// its file's name in it.
export query queue(staff: Staff, db: State) -> List<Sheet> {
  claim if succeeds {
    supervisors_queue.screenful(staff, db) returns shown and shown == result
  }

  supervisors_queue.screenful(staff, db)
}

export query queue_size(_user: User, db: State) -> Int { supervisors_queue.size(db) }

data Marks { is_recommended: Bool, is_best_overall: Bool }

fn marked_sheet(db: State, user: User, id: Str, pattern: Pattern, marks: Marks) -> Sheet {
  proved require db.patterns.row(id) == pattern
  proved require marks.is_recommended
    == recommendation.is_best_on_its_kind(id, db, pattern.carton_id)
  proved require if db.limits is some(limits) {
    marks.is_best_overall
      == recommendation.is_best(id, db, pattern.carton_id, :overall, limits.tower)
  }

  claim succeeds == can_be_shown(id, db)
  claim if succeeds {
    result.id == id
      and result.carton_id == pattern.carton_id
      and result.kind.id == pattern.details.kind_id
      and result.is_recommended == marks.is_recommended
      and result.is_best_overall == marks.is_best_overall
  }

  claim if succeeds { is_current(result, db) and is_marked_rightly(result, db) }
  claim if succeeds and (marks.is_recommended or marks.is_best_overall) { is_safe_to_build(result) }
  claim if succeeds {
    result.may_edit == access.may(:update, db, user.id, user.role, id)
      and result.may_delete == access.may(:delete, db, user.id, user.role, id)
  }

  marked = Sheet {
    ..sheet(db, user.id, user.role, id, pattern),
    is_recommended: marks.is_recommended,
    is_best_overall: marks.is_best_overall,
  }

  proof recommended_is_safe(marked, db)
  marked
}

// Its marks for being recommended are left off.
pub fn sheet(db: State, user_id: Str, rank: Int, id: Str, pattern: Pattern) -> Sheet {
  proved require db.patterns.row(id) == pattern
  claim succeeds == can_be_shown(id, db)
  claim if succeeds {
    result.id == id
      and is_current(result, db)
      and not result.is_recommended
      and not result.is_best_overall
  }

  carton = access.carton(db, pattern.carton_id).details
  kind = access.kind(db, pattern.details.kind_id)
  tower = access.tower(db, kind)
  Sheet {
    id,
    details: pattern.details,
    author: account.name_of(db, pattern.author_id),
    carton_id: pattern.carton_id,
    carton,
    kind: kinds.shown(pattern.details.kind_id, kind),
    tower,
    fit: stacking.fit(pattern.details.rows, carton.measurements, tower),
    status: status(db, pattern, carton.measurements, kind),
    versions: versions.current(db, id, pattern),
    may_edit: access.refusal(user_id, rank, :update, pattern) is none,
    may_delete: access.refusal(user_id, rank, :delete, pattern) is none,
  }
}

fn status(db: State, pattern: Pattern, carton: Measurements, kind: Kind) -> Status {
  match pattern.review {
    :waiting => :waiting
    :approved(it) if pattern.is_approved_for(carton, kind) =>
      :approved(account.name_of(db, it.by), it.at)
    :approved(it) => :lapsed(account.name_of(db, it.by), it.at, it.measurements, it.deck_on(kind))
    :sent_back(it) => :sent_back(account.name_of(db, it.by), it.at, it.reason)
    :reworked(it) => :reworked(account.name_of(db, it.by), it.at, it.reason)
  }
}

// ## What a sheet promises
// These are for claims.

spec fn has_all_kinds(db: State, carton_id: Str) -> Bool {
  every id: Text {
    if db.patterns.row(id) is some(pattern) and pattern.carton_id == carton_id {
      db.kinds.row(pattern.details.kind_id) is not none
    }
  }
}

spec fn can_be_shown(id: Str, db: State) -> Bool {
  db.patterns.row(id) is some(pattern)
    and db.cartons.row(pattern.carton_id) is not none
    and db.kinds.row(pattern.details.kind_id) is not none
    and db.limits is not none
}

// The sheet has the pattern, its carton, its kind and the limits as they're saved now, with the
// figures for those, the revisions of those, and any reason that the pattern has.
pub spec fn is_current(it: Sheet, db: State) -> Bool {
  opaque
  pattern = db.patterns.row(it.id) else return false
  kind = db.kinds.row(pattern.details.kind_id) else return false
  it.details == pattern.details
    and it.carton_id == pattern.carton_id
    and db.cartons.row(pattern.carton_id)?.details == it.carton
    and it.kind.id == pattern.details.kind_id
    and it.kind.details == kind.details
    and it.kind.is_retired == kind.is_retired
    and kind.details.measurements == it.tower.pallet
    and db.limits?.tower == it.tower.limits()
    and it.fit == stacking.fit(it.details.rows, it.carton.measurements, it.tower)
    and it.versions.pattern_id == it.id
    and versions.is_up_to_date(it.versions, db)
    and (it.status is :approved(_, _))
      == recommendation.has_approval(pattern, it.carton.measurements, kind)
    and tells_lapse(it.status, pattern.review, kind)
    and tells_reason(it.status, pattern.review, db)
}

spec fn tells_lapse(shown: Status, review: Review, kind: Kind) -> Bool {
  :lapsed(_, _, was, deck) =
    shown else return shown is :approved(_, _) or review is not :approved(_)
  review is :approved(it) and was == it.measurements and deck == (it.deck else kind.first_deck)
}

spec fn tells_reason(shown: Status, review: Review, db: State) -> Bool {
  match shown {
    :sent_back(by, at, reason) | :reworked(by, at, reason) => review.sending_back() is some(it)
      and by == (db.names.row(it.by) else "")
      and at == it.at
      and reason == it.reason
      and (shown is :reworked(_, _, _)) == (review is :reworked(_))
    else => review.sending_back() is none
  }
}

spec fn is_marked_rightly(it: Sheet, db: State) -> Bool {
  opaque
  it.is_recommended == recommendation.is_best_on_its_kind(it.id, db, it.carton_id)
    and it.is_best_overall
      == recommendation.is_best(it.id, db, it.carton_id, :overall, it.tower.limits())
}

// One of the sheets is recommended on this kind exactly if the carton has a pattern that could be.
spec fn marks_one_on(kind_id: Int, all: [Sheet], db: State, carton_id: Str) -> Bool {
  kind = db.kinds.row(kind_id) else return true
  limits = db.limits?.tower else return true
  recommendation.has_candidate(db, carton_id, :on_kind(kind_id, kind), limits)
    == any it in all { it.is_recommended and it.kind.id == kind_id }
}

// A packer who builds what the sheet shows gets a load that a supervisor has approved, on a kind
// that's in use, and that the tower takes.
spec fn is_safe_to_build(it: Sheet) -> Bool {
  opaque
  it.status is :approved(_, _)
    and not it.kind.is_retired
    and stacking.is_accepted(it.fit.layers, it.details.rows, it.carton.measurements, it.tower)
}

// ## Lemmas

proof fn recommended_is_safe(it: Sheet, db: State) {
  require is_current(it, db) and is_marked_rightly(it, db)
  claim if it.is_recommended { is_safe_to_build(it) }
  claim if it.is_best_overall { is_safe_to_build(it) }

  if db.patterns.row(it.id) is some(pattern) and db.kinds.row(it.kind.id) is some(kind) {
    load = recommendation.load_on(pattern, it.carton.measurements, kind, it.tower.limits())
    prove if it.is_recommended or it.is_best_overall { load is not none }
    prove it.tower.limits().around(kind.details.measurements) == it.tower
    prove if load is not none { is_safe_to_build(it) }
  }
}

// If `all` has every one of the carton's patterns, it has the one that `ids` has for this kind.
proof fn finds_best_on(kind_id: Int, all: [Sheet], ids: [Text], db: State, carton_id: Str) {
  require every it in all {
    it.carton_id == carton_id and is_current(it, db) and is_marked_rightly(it, db)
  }

  require every id: Text {
    if db.patterns.row(id)?.carton_id == carton_id {
      any it in all { it.id == id }
    }
  }

  require if db.kinds.row(kind_id) is some(kind) {
    recommendation.covers(ids, db, carton_id, kind_id, kind)
  }

  claim marks_one_on(kind_id, all, db, carton_id)
}
