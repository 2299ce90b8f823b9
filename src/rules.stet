// The longer tests that `State.rules` makes of a change. In each, `was` is none for a row that's
// being added, and `now` is none for one that's being removed.
import ./state { State }

// A supervisor's decision is checked against revisions, so no change may go without a new one.
pub fn revisions_go_up(before: State, after: State) -> Bool {
  of_cartons = after.cartons.all_changes(before.cartons, (_, was, now) => {
    is_newer(was?.revision, now?.revision)
  })

  of_patterns = after.patterns.all_changes(before.patterns, (_, was, now) => {
    is_newer(was?.revision, now?.revision)
  })

  of_limits = after.limits == before.limits
    or (after.limits is not none and is_newer(before.limits?.revision, after.limits?.revision))
  of_cartons and of_patterns and of_limits
}

fn is_newer(was: Int?, now: Int?) -> Bool {
  (some(old_revision), some(new_revision)) = (was, now) else return true
  new_revision > old_revision
}

pub fn authors_are_true(before: State, after: State, user_id: Str) -> Bool {
  after.patterns.all_changes(before.patterns, (_, was, now) => {
    pattern = now else return true
    original = was else return pattern.author_id == user_id
    pattern.author_id == original.author_id and pattern.carton_id == original.carton_id
  })
}
