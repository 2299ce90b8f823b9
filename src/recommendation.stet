// Which pattern the packers should use for a carton.
import ../share/measures { Measurements }
import ../share/stacking { Tower, fit, is_within_limits, stays_on_pallet }
import ./access
import ./records { Pattern }
import ./state { State }

// Returns the recommended pattern with its id, or none if the carton has none.
pub fn for_carton(db: State, carton_id: Str) -> (Text, Pattern)? {
  claim if succeeds and db.limits is some(limits) { is_answer(result, db, carton_id, limits.tower) }
  claim if db.limits is none { succeeds and result is none }

  within(try db.limits?.tower, db, carton_id)
}

// The same, for limits that may not be the saved ones.
pub fn within(tower: Tower, db: State, carton_id: Str) -> (Text, Pattern)? {
  claim succeeds == (db.cartons.row(carton_id) is not none)
  claim if succeeds { is_answer(result, db, carton_id, tower) }

  carton = access.carton(db, carton_id).details.measurements
  saved = db.patterns_of(carton_id)
  saved[try best(saved, carton, tower)]
}

// Returns the position of the approved pattern that holds the most. Of two that hold the same, the
// one with fewer layers stands steadier, and after that the older one wins.
fn best(saved: [(Text, Pattern)], carton: Measurements, tower: Tower) -> Size? {
  proved require every i in 1..saved.size { saved[i - 1].0 < saved[i].0 }
  claim (result is none) == every (_, pattern) in saved { not is_usable(pattern, carton, tower) }

  // It's approved for this very carton, it doesn't overhang, and it has room for a layer.
  claim if result is some(at) { at < saved.size and is_usable(saved[at].1, carton, tower) }

  claim if result is some(at) {
    every other in saved {
      if is_usable(other.1, carton, tower) { is_no_worse(saved[at], other, carton, tower) }
    }
  }

  var chosen: Size? = none, most = 0, fewest_layers = 0
  for at, (_, pattern) in saved {
    invariant match chosen {
      none => most == 0
      some(i) => i < at
        and is_usable(saved[i].1, carton, tower)
        and most == fit(saved[i].1.details.rows, carton, tower).cartons()
        and fewest_layers == fit(saved[i].1.details.rows, carton, tower).layers
    }

    invariant every other in saved[..at] {
      if is_usable(other.1, carton, tower) {
        chosen is some(i) and is_no_worse(saved[i], other, carton, tower)
      }
    }

    found = fit(pattern.details.rows, carton, tower)
    if not pattern.is_approved_for(carton) or not found.passes() { continue }
    if found.cartons() > most or (found.cartons() == most and found.layers < fewest_layers) {
      (chosen, most, fewest_layers) = (at, found.cartons(), found.layers)
    }
  }

  chosen
}

// ## What the packers are promised
// These are for claims. They read the saved rows themselves, and use no index.

// Whether the pattern that has this id is the one to recommend for this carton.
pub spec fn is_best(id: Str, db: State, carton_id: Str, tower: Tower) -> Bool {
  pattern = db.patterns.row(id) else return false
  carton = db.cartons.row(carton_id)?.details.measurements else return false
  is_candidate(id, db, carton_id, tower) and every other_id: Text {
    if is_candidate(other_id, db, carton_id, tower) and db.patterns.row(other_id) is some(other) {
      is_no_worse((Text(id), pattern), (other_id, other), carton, tower)
    }
  }
}

pub spec fn has_candidate(db: State, carton_id: Str, tower: Tower) -> Bool {
  any id: Text { is_candidate(id, db, carton_id, tower) }
}

spec fn is_answer(found: (Text, Pattern)?, db: State, carton_id: Str, tower: Tower) -> Bool {
  (id, pattern) = found else return not has_candidate(db, carton_id, tower)
  db.patterns.row(id) == pattern and is_best(id, db, carton_id, tower)
}

spec fn is_candidate(id: Str, db: State, carton_id: Str, tower: Tower) -> Bool {
  db.patterns.row(id) is some(pattern)
    and pattern.carton_id == carton_id
    and db.cartons.row(carton_id) is some(carton)
    and is_usable(pattern, carton.details.measurements, tower)
}

spec fn is_usable(pattern: Pattern, carton: Measurements, tower: Tower) -> Bool {
  pattern.review is :approved(approval)
    and approval.measurements == carton
    and stays_on_pallet(pattern.details.rows, carton, tower.pallet)
    and is_within_limits(1, pattern.details.rows, carton, tower)
}

// Each is a pattern with its id, and an older pattern has a lower id.
spec fn is_no_worse(
  one: (Text, Pattern),
  other: (Text, Pattern),
  carton: Measurements,
  tower: Tower,
) -> Bool {
  (ours, theirs) =
    (fit(one.1.details.rows, carton, tower), fit(other.1.details.rows, carton, tower))
  if ours.cartons() != theirs.cartons() { return ours.cartons() > theirs.cartons() }
  if ours.layers != theirs.layers { return ours.layers < theirs.layers }
  one.0 <= other.0
}
