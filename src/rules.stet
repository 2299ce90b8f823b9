// The longer tests that `State.rules` makes of a change. In each, `was` is none for a row that's
// being added, and `now` is none for one that's being removed.
import ../share/measures { Measurements }
import ../share/stacking
import ./state { State }

// A supervisor's decision is checked against revisions, so no change may go without a new one.
pub fn revisions_go_up(before: State, after: State) -> Bool {
  of_cartons = after.cartons.all_changes(before.cartons, (_, was, now) => {
    is_newer(was?.revision, now?.revision)
  })

  of_patterns = after.patterns.all_changes(before.patterns, (_, was, now) => {
    is_newer(was?.revision, now?.revision)
  })

  of_kinds = after.kinds.all_changes(before.kinds, (_, was, now) => {
    is_newer(was?.revision, now?.revision)
  })

  of_limits = after.limits == before.limits
    or (after.limits is not none and is_newer(before.limits?.revision, after.limits?.revision))
  of_cartons and of_patterns and of_kinds and of_limits
}

fn is_newer(was: Int?, now: Int?) -> Bool {
  (some(old_revision), some(new_revision)) = (was, now) else return true
  new_revision > old_revision
}

// New limits are tested against every kind, and a new or corrected kind against the limits.
pub fn limits_leave_room(before: State, after: State) -> Bool {
  limits = after.limits?.tower else return true
  if before.limits?.tower != limits {
    return after.kinds.all().values().all(kind => has_room(limits, kind.details.measurements))
  }

  after.kinds.all_new_values(
    before.kinds,
    it => it.details.measurements,
    it => has_room(limits, it),
  )
}

fn has_room(limits: stacking.TowerLimits, pallet: Measurements) -> Bool {
  pallet.height < limits.max_height and pallet.weight < limits.max_weight
}

pub fn keeps_a_kind_in_use(before: State, after: State) -> Bool {
  after.kinds.all_new_values(
    before.kinds,
    kind => kind.is_retired,
    is_retired => {
      not is_retired or after.kinds.all().values().any(kind => not kind.is_retired)
    },
  )
}

pub fn authors_are_true(before: State, after: State, user_id: Str) -> Bool {
  after.patterns.all_changes(before.patterns, (_, was, now) => {
    pattern = now else return true
    original = was else return pattern.author_id == user_id
    pattern.author_id == original.author_id and pattern.carton_id == original.carton_id
  })
}

// Whoever makes a decision is named in it, and has to be a supervisor.
pub fn decisions_are_signed(
  before: State,
  after: State,
  user_id: Str,
  is_supervisor: Bool,
) -> Bool {
  after.patterns.all_new_values(
    before.patterns,
    pattern => pattern.review,
    review => match review {
      :waiting => true
      :reworked(_) => true  // `reasons_stay` says which reason it has to have.
      :approved(approval) => is_supervisor and approval.by == user_id
      :sent_back(sending) => is_supervisor and sending.by == user_id
    },
  )
}

// A new approval is for the carton and the pallet as they are now, and for a pattern that the tower
// would take, on a kind that's in use.
pub fn approvals_are_sound(before: State, after: State) -> Bool {
  after.patterns.all_changes(before.patterns, (_, was, now) => {
    pattern = now else return true
    :approved(approval) = pattern.review else return true
    if was?.review == pattern.review { return true }

    carton = after.cartons.get(pattern.carton_id) else return false
    kind = after.kinds.get(pattern.details.kind_id) else return false
    tower = after.limits?.tower.around(kind.details.measurements) else return false
    approval.measurements == carton.details.measurements
      and not kind.is_retired
      and approval.deck == tower.pallet.deck()
      and stacking.fit(pattern.details.rows, approval.measurements, tower).passes()
  })
}

pub fn edits_end_approvals(before: State, after: State) -> Bool {
  after.patterns.all_changes(before.patterns, (_, was, now) => {
    (some(original), some(pattern)) = (was, now) else return true
    pattern.details == original.details or pattern.review is :waiting | :reworked(_)
  })
}

// This goes by the pattern's own row alone, so no series of changes to other rows can unlock it.
pub fn leaves_approved_patterns(before: State, after: State) -> Bool {
  after.patterns.all_old_rows(before.patterns, pattern => pattern.review is not :approved(_))
}

// Only a supervisor's decision gives a pattern a reason, replaces it or takes it away.
pub fn reasons_stay(before: State, after: State) -> Bool {
  after.patterns.all_changes(before.patterns, (_, was, now) => {
    pattern = now else return true
    original = was else return pattern.review.sending_back() is none
    pattern.review is :approved(_) | :sent_back(_)
      or pattern.review.sending_back() == original.review.sending_back()
  })
}
