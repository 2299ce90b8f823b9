// The check that a decision about a pattern wasn't made from an out-of-date screen.
import calls { Seen }
import ./access
import ./records { Pattern }
import ./state { State }

// Which versions of a pattern, its carton, its kind and the limits a sheet shows. Someone who
// decides about the pattern sends this back, and is refused if any of them has changed.
pub data Versions { pattern_id: Text, pattern: Int, carton: Int, kind: Int, limits: Int }

pub fn current(db: State, id: Str, pattern: Pattern) -> Versions {
  Versions {
    pattern_id: id,
    pattern: pattern.revision,
    carton: access.carton(db, pattern.carton_id).revision,
    kind: access.kind(db, pattern.details.kind_id).revision,
    limits: access.limits(db).revision,
  }
}

// What a supervisor saw of one pattern. Other modules can only get one out of a `Seen`, so they
// can't pass the check with versions that they've just read from the book.
pub type Look { pub readonly versions: Versions }

pub fn Look.of(seen: Seen<Versions>) -> Look {
  claim result.versions == seen.value

  Look { versions: seen.value }
}

pub fn Look.in_list(seen: Seen<List<Versions>>, at: Int) -> Look {
  require 0 <= at < seen.value.size
  claim result.versions == seen.value[at]

  Look { versions: seen.value[at] }
}

// Returns the pattern, unless the supervisor's screen was out of date. It fails with the code that
// `Seen.check_unchanged` does, but that would refuse a whole list for any one of its patterns.
pub fn pattern_as_seen(db: State, look: Look) -> Pattern {
  claim succeeds == is_up_to_date(look.versions, db)
  claim if succeeds { db.patterns.row(look.versions.pattern_id) == result }

  seen = look.versions
  pattern = access.pattern(db, seen.pattern_id)
  saved = current(db, seen.pattern_id, pattern)
  if seen != saved {
    fail calls.invalid(what_changed(seen, saved)).with_code("changed_elsewhere")
  }

  pattern
}

fn what_changed(seen: Versions, saved: Versions) -> Str {
  if seen.carton != saved.carton {
    "Someone has changed the carton since you looked. Check the pattern again."
  } else if seen.limits != saved.limits {
    "The tower's limits have changed since you looked. Check the pattern again."
  } else if seen.pattern != saved.pattern {
    "Someone has edited this pattern or decided on it since you looked. Check it again."
  } else {
    "The pallet has changed since you looked. Check the pattern again."
  }
}

// ## For claims

// Whether these are still the revisions that are saved.
pub spec fn is_up_to_date(seen: Versions, db: State) -> Bool {
  db.patterns.row(seen.pattern_id) is some(pattern)
    and pattern.revision == seen.pattern
    and db.cartons.row(pattern.carton_id)?.revision == seen.carton
    and db.kinds.row(pattern.details.kind_id)?.revision == seen.kind
    and db.limits?.revision == seen.limits
}
