// Which pattern the packers should use for a carton.
import ../share/measures { Measurements }
import ../share/stacking { Tower, fit, is_within_limits, stays_on_pallet }
import ./access
import ./records { Pattern }
import ./state { State }

// Returns the recommended pattern with its id, or none if the carton has none.
pub fn for_carton(db: State, carton_id: Str) -> (Text, Pattern)? {
  within(try db.limits?.tower, db, carton_id)
}

// The same, for limits that may not be the saved ones.
pub fn within(tower: Tower, db: State, carton_id: Str) -> (Text, Pattern)? {
  carton = access.carton(db, carton_id).details.measurements
  saved = db.patterns_of(carton_id)
  saved[try best(saved.map(((_, pattern)) => pattern), carton, tower)]
}

// Returns the position of the approved pattern that holds the most. Of two that hold the same, the
// one with fewer layers stands steadier, and after that the earlier one wins.
fn best(patterns: [Pattern], carton: Measurements, tower: Tower) -> Size? {
  claim (result is none) == every pattern in patterns { not is_usable(pattern, carton, tower) }

  // It's approved for this very carton, it doesn't overhang, and it has room for a layer.
  claim if result is some(at) {
    at < patterns.size and is_usable(patterns[at], carton, tower)
  }

  claim if result is some(at) {
    every other in patterns {
      if is_usable(other, carton, tower) {
        fit(other.details.rows, carton, tower).cartons()
          <= fit(patterns[at].details.rows, carton, tower).cartons()
      }
    }
  }

  var chosen: Size? = none, most = 0, fewest_layers = 0
  for at, pattern in patterns {
    invariant match chosen {
      none => most == 0
      some(i) => i < at
        and is_usable(patterns[i], carton, tower)
        and most == fit(patterns[i].details.rows, carton, tower).cartons()
    }

    invariant every other in patterns[..at] {
      if is_usable(other, carton, tower) {
        chosen is not none and fit(other.details.rows, carton, tower).cartons() <= most
      }
    }

    found = fit(pattern.details.rows, carton, tower)
    if not pattern.is_approved_for(carton) or not found.passes() { continue }
    if found.cartons() > most or (found.cartons() == most and found.layers < fewest_layers) {
      (chosen, most, fewest_layers) = (at, found.cartons(), found.layers)
    }
  }

  chosen
}

spec fn is_usable(pattern: Pattern, carton: Measurements, tower: Tower) -> Bool {
  pattern.review is :approved(approval)
    and approval.measurements == carton
    and stays_on_pallet(pattern.details.rows, carton, tower.pallet)
    and is_within_limits(1, pattern.details.rows, carton, tower)
}
