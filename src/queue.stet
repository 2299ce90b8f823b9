// The supervisors' queue: which patterns they should look at, and in what order.
import server/backend { Staff }
import ../share/stacking
import ./access
import ./recommendation
import ./records { Pattern }
import ./sheets { Sheet, is_current, sheet }
import ./state { State }

// A correction of a pallet can put the whole book in the queue, which would be too much to draw.
pub const most_shown = 30

// What the supervisors should look at next: those that fit and then the rest, each oldest first.
pub fn screenful(staff: Staff, db: State) -> List<Sheet> {
  claim if succeeds {
    every it in result {
      is_current(it, db) and db.patterns.row(it.id) is some(pattern) and is_due(pattern, db)
    }
  }

  // A pattern is only left out if 30 others are shown.
  claim if succeeds and result.size < 30 {
    every id: Text {
      if db.patterns.row(id) is some(pattern) and is_due(pattern, db) {
        any it in result { it.id == id }
      }
    }
  }

  // No pattern that fits is left off the screen while one that doesn't is on it.
  claim if succeeds and any it in result { not it.fit.passes() } {
    every id: Text {
      if db.patterns.row(id) is some(pattern) and is_due(pattern, db) and would_fit(pattern, db) {
        any it in result { it.id == id }
      }
    }
  }

  // Those that are shown are in order, and come before all that are left out.
  claim if succeeds {
    result.size <= 30
      and every i in 1..result.size { comes_first(result[i - 1].id, result[i].id, db) }
  }

  claim if succeeds {
    every id: Text {
      if db.patterns.row(id) is some(pattern) and is_due(pattern, db) {
        (any it in result { it.id == id }) or every it in result { comes_first(it.id, id, db) }
      }
    }
  }

  var fitting = List<Sheet>(), failing = List<Sheet>()
  saved = db.patterns.all().to_list()
  for done, (id, pattern) in saved {
    invariant are_oldest(fitting, saved[..done], db, fit: true)
    invariant are_oldest(failing, saved[..done], db, fit: false)

    if fitting.size == most_shown {
      // Every row that's left is newer than those that are shown.
      prove every later in saved[done..] { id <= later.0 }
      prove every it in fitting { it.id < id }
      break
    }

    match part_of(db, pattern) {
      some(:fitting) => fitting.push(sheet(db, staff.id, staff.role, id, pattern))
      some(:failing) if failing.size < most_shown =>
        failing.push(sheet(db, staff.id, staff.role, id, pattern))
      else => {}
    }
  }

  prove every j in 0..failing.size {
    every i in 0..j { failing[i].id < failing[j].id }
  }

  failing.truncate(most_shown - fitting.size)
  fitting + failing
}

pub fn size(db: State) -> Int {
  db.patterns.all().values().count(pattern => part_of(db, pattern) is not none)
}

type Part = fitting | failing

// Returns none if the pattern doesn't need a look. A new one that fails is left to its author, who
// can see why.
fn part_of(db: State, pattern: Pattern) -> Part? {
  claim if succeeds { (result is not none) == is_due(pattern, db) }
  claim if succeeds and result is some(part) { (part is :fitting) == would_fit(pattern, db) }

  carton = access.carton(db, pattern.carton_id).details.measurements
  kind = access.kind(db, pattern.details.kind_id)
  if kind.is_retired { return none }

  passes = stacking.fit(pattern.details.rows, carton, access.tower(db, kind)).passes()
  needs_a_look = match pattern.review {
    :waiting | :reworked(_) => passes
    :approved(_) => not (passes and pattern.is_approved_for(carton, kind))
    :sent_back(_) => false
  }

  if not needs_a_look { return none }
  if passes { :fitting } else { :failing }
}

// ## For claims

// A supervisor is due to look at a new or edited pattern that fits, and at an approved one that can
// no longer be recommended, unless its kind is retired.
spec fn is_due(pattern: Pattern, db: State) -> Bool {
  opaque
  carton = db.cartons.row(pattern.carton_id)?.details.measurements else return false
  kind = db.kinds.row(pattern.details.kind_id) else return false
  tower = db.limits?.tower.around(kind.details.measurements) else return false
  if kind.is_retired { return false }

  fits = stacking.is_accepted(1, pattern.details.rows, carton, tower)
  (pattern.review is :waiting | :reworked(_) and fits)
    or (pattern.review is :approved(_)
      and not (recommendation.has_approval(pattern, carton, kind) and fits))
}

spec fn would_fit(pattern: Pattern, db: State) -> Bool {
  opaque
  carton = db.cartons.row(pattern.carton_id)?.details.measurements else return false
  kind = db.kinds.row(pattern.details.kind_id) else return false
  tower = db.limits?.tower.around(kind.details.measurements) else return false
  stacking.is_accepted(1, pattern.details.rows, carton, tower)
}

// The queue's order for two patterns' ids. An older pattern has a lower one.
spec fn comes_first(id: Str, other: Str, db: State) -> Bool {
  (some(first), some(second)) = (db.patterns.row(id), db.patterns.row(other)) else return false
  if would_fit(first, db) == would_fit(second, db) { id < other } else { would_fit(first, db) }
}

// Of the rows that are due and that fit, or else that don't, these are the first 30 in order.
spec fn are_oldest(found: [Sheet], rows: [(Text, Pattern)], db: State, fit: Bool) -> Bool {
  found.size <= 30
    and (every i in 1..found.size { found[i - 1].id < found[i].id })
    and (every it in found {
      is_current(it, db)
        and it.fit.passes() == fit
        and db.patterns.row(it.id) is some(pattern)
        and is_due(pattern, db)
        and would_fit(pattern, db) == fit
        and rows.last() is some(last)
        and it.id <= last.0
    })
    and every (id, pattern) in rows {
      if is_due(pattern, db) and would_fit(pattern, db) == fit {
        (any it in found { it.id == id }) or (found.size == 30 and every it in found { it.id < id })
      }
    }
}
