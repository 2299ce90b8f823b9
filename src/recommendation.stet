// Which pattern the packers should use for a carton.
import ../share/measures { Measurements }
import ../share/stacking { Fit, Tower, TowerLimits, fit, is_within_limits, stays_on_pallet }
import ./access
import ./records { Kind, Pattern }
import ./state { State }

// Which of a carton's patterns compete. A preview passes a kind that isn't as it's saved.
pub type Scope = overall | on_kind(id: Int, kind: Kind)

// A pattern that may be recommended, with its kind and its figures.
pub data Choice { id: Text, pattern: Pattern, kind: Kind, fit: Fit }

// Returns none if the carton has no pattern to recommend.
pub fn for_carton(db: State, carton_id: Str, scope: Scope) -> Choice? {
  claim if succeeds and db.limits is some(limits) {
    is_answer(result, db, carton_id, scope, limits.tower)
  }

  claim if db.limits is none { succeeds and result is none }

  within(try db.limits?.tower, db, carton_id, scope)
}

// The ids of the patterns that are recommended for this carton, one for each kind that has any.
pub fn on_each_kind(db: State, carton_id: Str) -> List<Text> {
  claim if db.cartons.row(carton_id) is not none { succeeds }
  claim if succeeds {
    every id: Text {
      if is_best_on_its_kind(id, db, carton_id) { result.has(id) }
    }
  }

  claim if succeeds {
    every id in result { is_best_on_its_kind(id, db, carton_id) }
  }

  claim if succeeds {
    every kind_id: Int {
      if db.kinds.row(kind_id) is some(kind) { covers(result, db, carton_id, kind_id, kind) }
    }
  }

  var found = List<Text>()
  saved = db.kinds.all().to_list()
  for done, (kind_id, kind) in saved {
    invariant every id in found { is_best_on_its_kind(id, db, carton_id) }
    invariant every earlier in saved[..done] { covers(found, db, carton_id, earlier.0, earlier.1) }

    if best_id_on(db, carton_id, kind_id, kind) is some(id) { found.push(id) }
  }

  found
}

// The id of the pattern that's recommended on this kind, which has to be as it's saved.
pub fn best_id_on(db: State, carton_id: Str, kind_id: Int, kind: Kind) -> Text? {
  proved require db.kinds.row(kind_id) == kind
  claim if db.cartons.row(carton_id) is not none { succeeds }
  claim if succeeds {
    every id: Text {
      (result == id)
        == (is_best_on_its_kind(id, db, carton_id)
          and db.patterns.row(id)?.details.kind_id == kind_id)
    }
  }

  claim if succeeds and db.limits is some(limits) {
    match result {
      some(id) => is_best(id, db, carton_id, :on_kind(kind_id, kind), limits.tower)
      none => not has_candidate(db, carton_id, :on_kind(kind_id, kind), limits.tower)
    }
  }

  for_carton(db, carton_id, :on_kind(kind_id, kind))?.id
}

// The limits may not be the saved ones. Of two patterns that hold the same, the one with fewer
// layers stands steadier, and after that the older one wins.
pub fn within(limits: TowerLimits, db: State, carton_id: Str, scope: Scope) -> Choice? {
  claim succeeds == (db.cartons.row(carton_id) is not none)
  claim if succeeds { is_answer(result, db, carton_id, scope, limits) }

  choices(limits, db, carton_id, scope).min_by(it => (-it.fit.cartons(), it.fit.layers, copy it.id))
}

// Every pattern in the scope that could be recommended.
fn choices(limits: TowerLimits, db: State, carton_id: Str, scope: Scope) -> List<Choice> {
  claim succeeds == (db.cartons.row(carton_id) is not none)
  claim if succeeds {
    every it in result { is_choice(it, db, carton_id, scope, limits) }
  }

  claim if succeeds {
    every id: Text {
      if load_of(id, db, carton_id, scope, limits) is not none {
        any it in result { it.id == id }
      }
    }
  }

  carton = access.carton(db, carton_id).details.measurements
  scope.patterns(db, carton_id).filter_map(((id, pattern)) => {
    kind = try scope.kind_of(db, pattern)
    Choice { id, pattern, kind, fit: try usable_fit(pattern, carton, kind, limits) }
  })
}

// Returns the pattern's figures, or none if it can't be recommended.
fn usable_fit(pattern: Pattern, carton: Measurements, kind: Kind, limits: TowerLimits) -> Fit? {
  claim result == load_on(pattern, carton, kind, limits)

  if kind.is_retired or not pattern.is_approved_for(carton, kind) { return none }
  found = fit(pattern.details.rows, carton, try limits.around(kind.details.measurements))
  if found.passes() { found } else { none }
}

fn Scope.patterns(self, db: State, carton_id: Str) -> List<(Text, Pattern)> {
  claim every (id, pattern) in result {
    db.patterns.row(id) == pattern and competes(pattern, carton_id, self)
  }

  claim every id: Text {
    if db.patterns.row(id) is some(pattern) and competes(pattern, carton_id, self) {
      any listed in result { listed.0 == id }
    }
  }

  :on_kind(kind_id, _) = self else return db.patterns_of(carton_id)
  db.patterns.all_with_key(it => it.carton_and_kind, (Text(carton_id), kind_id)).to_list()
}

fn Scope.kind_of(self, db: State, pattern: Pattern) -> Kind? {
  :on_kind(_, kind) = self else return db.kinds.get(pattern.details.kind_id)
  kind
}

// ## What the packers are promised
// These are for claims. They read the saved rows themselves, and use no index.

// Whether the pattern that has this id is the one to recommend for this carton.
pub spec fn is_best(id: Str, db: State, carton_id: Str, scope: Scope, limits: TowerLimits) -> Bool {
  load_of(id, db, carton_id, scope, limits) is some(ours) and every other_id: Text {
    if load_of(other_id, db, carton_id, scope, limits) is some(theirs) {
      is_no_worse(id, ours, other_id, theirs)
    }
  }
}

pub spec fn is_best_on_its_kind(id: Str, db: State, carton_id: Str) -> Bool {
  kind_id = db.patterns.row(id)?.details.kind_id else return false
  db.kinds.row(kind_id) is some(kind)
    and db.limits is some(limits)
    and is_best(id, db, carton_id, :on_kind(kind_id, kind), limits.tower)
}

pub spec fn has_candidate(db: State, carton_id: Str, scope: Scope, limits: TowerLimits) -> Bool {
  any id: Text { load_of(id, db, carton_id, scope, limits) is not none }
}

// Whether `ids` has the pattern that's recommended on this kind, if it has anything to recommend.
pub spec fn covers(ids: [Text], db: State, carton_id: Str, kind_id: Int, kind: Kind) -> Bool {
  limits = db.limits?.tower else return true
  scope = Scope.on_kind(kind_id, kind)
  if has_candidate(db, carton_id, scope, limits) {
    any id in ids { is_best(id, db, carton_id, scope, limits) }
  }
}

spec fn is_answer(
  found: Choice?,
  db: State,
  carton_id: Str,
  scope: Scope,
  limits: TowerLimits,
) -> Bool {
  it = found else return not has_candidate(db, carton_id, scope, limits)
  is_choice(it, db, carton_id, scope, limits) and is_best(it.id, db, carton_id, scope, limits)
}

spec fn is_choice(
  it: Choice,
  db: State,
  carton_id: Str,
  scope: Scope,
  limits: TowerLimits,
) -> Bool {
  db.patterns.row(it.id) == it.pattern
    and kind_in(scope, db, it.pattern) == it.kind
    and load_of(it.id, db, carton_id, scope, limits) == it.fit
}

// The figures of the pattern that has this id, or none unless it's a candidate for this carton.
pub spec fn load_of(id: Str, db: State, carton_id: Str, scope: Scope, limits: TowerLimits) -> Fit? {
  pattern = try db.patterns.row(id)
  carton = try db.cartons.row(carton_id)?.details.measurements
  if not competes(pattern, carton_id, scope) { return none }
  load_on(pattern, carton, try kind_in(scope, db, pattern), limits)
}

spec fn competes(pattern: Pattern, carton_id: Str, scope: Scope) -> Bool {
  pattern.carton_id == carton_id and if scope is :on_kind(id, _) { pattern.details.kind_id == id }
}

spec fn kind_in(scope: Scope, db: State, pattern: Pattern) -> Kind? {
  match scope {
    :overall => db.kinds.row(pattern.details.kind_id)
    :on_kind(_, kind) => kind
  }
}

pub spec fn load_on(
  pattern: Pattern,
  carton: Measurements,
  kind: Kind,
  limits: TowerLimits,
) -> Fit? {
  opaque
  tower = try limits.around(kind.details.measurements)
  if is_usable(pattern, carton, kind, tower) {
    fit(pattern.details.rows, carton, tower)
  } else {
    none
  }
}

// Whether the pattern was approved for the carton as it is, and for the kind's length and width.
pub spec fn has_approval(pattern: Pattern, carton: Measurements, kind: Kind) -> Bool {
  :approved(approval) = pattern.review else return false
  (given_for, pallet) = (approval.deck else kind.first_deck, kind.details.measurements)
  approval.measurements == carton
    and given_for.length == pallet.length
    and given_for.width == pallet.width
}

spec fn is_usable(pattern: Pattern, carton: Measurements, kind: Kind, tower: Tower) -> Bool {
  not kind.is_retired
    and has_approval(pattern, carton, kind)
    and stays_on_pallet(pattern.details.rows, carton, tower.pallet)
    and is_within_limits(1, pattern.details.rows, carton, tower)
}

// An older pattern has a lower id.
spec fn is_no_worse(our_id: Str, ours: Fit, their_id: Str, theirs: Fit) -> Bool {
  if ours.cartons() != theirs.cartons() { return ours.cartons() > theirs.cartons() }
  if ours.layers != theirs.layers { return ours.layers < theirs.layers }
  our_id <= their_id
}

// The overall recommendation is one of the kinds' own, and no other kind's is better.
pub proof fn overall_is_best_of_each_kind(db: State, carton_id: Str, id: Str, other_id: Str) {
  claim if db.limits?.tower is some(limits) and is_best(id, db, carton_id, :overall, limits) {
    is_best_on_its_kind(id, db, carton_id)
  }

  claim if db.limits?.tower is some(limits) and is_best(id, db, carton_id, :overall, limits) {
    if is_best_on_its_kind(other_id, db, carton_id) {
      load_of(id, db, carton_id, :overall, limits) is some(ours)
        and load_of(other_id, db, carton_id, :overall, limits) is some(theirs)
        and is_no_worse(id, ours, other_id, theirs)
    }
  }
}
