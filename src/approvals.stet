// A supervisor's decisions about patterns.
import calls { Seen }
import server/backend { Staff, Tx }
import ../share/direction { isolated }
import ../share/measures { Measurements }
import ../share/stacking
import ./access
import ./history
import ./queue
import ./recommendation
import ./records { Approval, Kind, Pattern, Review, SendingBack }
import ./state { State }
import ./versions { Look, Versions, is_up_to_date, pattern_as_seen }

pub type Reason = records.Reason

export mutation approve(_: Staff, edit db: State, edit tx: Tx, seen: Seen<Versions>) {
  // An approval is refused if anything that the supervisor looked at has changed since, if its kind
  // is retired, or if the tower would reject the pattern, and for no other reason.
  claim succeeds
    == (is_up_to_date(seen.value, old db) and would_pass(seen.value.pattern_id, old db))
  claim if succeeds {
    is_decided(seen.value.pattern_id, old db, db, review => review is :approved(_))
  }

  pattern = pattern_as_seen(db, Look.of(seen))
  found = assess(db, pattern)
  if found.obstacle is some(obstacle) { fail calls.invalid(obstacle.refusal(found.kind)) }

  give_approval(edit db, edit tx, seen.value.pattern_id, pattern, found)
}

// What an approval would be given for, and what stands in its way, if anything.
data Assessment { carton: Measurements, kind: Kind, obstacle: Obstacle? }

type Obstacle = retired | overhang | no_room

fn assess(db: State, pattern: Pattern) -> Assessment {
  carton = access.carton(db, pattern.carton_id).details.measurements
  kind = access.kind(db, pattern.details.kind_id)
  if kind.is_retired { return Assessment { carton, kind, obstacle: :retired } }

  fit = stacking.fit(pattern.details.rows, carton, access.tower(db, kind))
  if fit.overhangs() { return Assessment { carton, kind, obstacle: :overhang } }
  if fit.layers == 0 { return Assessment { carton, kind, obstacle: :no_room } }
  Assessment { carton, kind, obstacle: none }
}

fn Obstacle.refusal(self, kind: Kind) -> Text {
  match self {
    :retired => "{isolated(kind.details.name)} is retired, so this pattern can't be approved."
    :overhang => "This pattern overhangs, so it can't be approved."
    :no_room => "Even one layer is over the limits, so this pattern can't be approved."
  }
}

// What became of a pattern that a screen showed as lapsed. If it's `changed`, the screen was out of
// date, and `why` tells the supervisor how.
pub type Outcome = approved | does_not_fit | changed(why: Text)

// Takes the lapsed patterns that the queue showed, and returns their outcomes in the same order.
export mutation approve_again(
  _: Staff,
  edit db: State,
  edit tx: Tx,
  seen: Seen<List<Versions>>,
) -> List<Outcome> {
  // No pattern holds up the others. Each is approved if it had lapsed, fits and is as the
  // supervisor saw it, and otherwise it isn't. One that's listed twice counts once.
  claim succeeds == (seen.value.size <= 30)
  claim if succeeds { are_outcomes(result, seen.value, old db) }

  // Those patterns get a new approval and an entry each, and nothing else in the book changes.
  claim if succeeds { are_approved_again(seen.value, old db, db, old tx.user_id) }
  claim if succeeds {
    has_entry_for_each(old db, db) and has_no_other_entry(old db, db, old tx.now)
  }

  claim if succeeds {
    db.history.size() == (old db).history.size() + result.count(it => it is :approved)
  }

  if seen.value.size > queue.most_shown {
    fail calls.invalid("That's more patterns than the queue shows at once.")
  }

  var outcomes = List<Outcome>()
  for at in 0..seen.value.size {
    invariant are_outcomes(outcomes, seen.value[..at], old db)
    invariant are_approved_again(seen.value[..at], old db, db, tx.user_id)
    invariant db.history.size() == (old db).history.size() + outcomes.count(it => it is :approved)

    // The rules about the history only see the edits that were made since the change began.
    invariant db.patterns.has_same_origin((old db).patterns)
      and db.history.has_same_origin((old db).history)
    invariant has_entry_for_each(old db, db) and has_no_other_entry(old db, db, tx.now)

    look = Look.in_list(seen, at)
    outcome = approve_if_lapsed(edit db, edit tx, look) catch error { :changed(error.message) }
    outcomes.push(outcome)
  }

  outcomes
}

// Out-of-date revisions are tested last, since each of the other refusals says more. A refusal
// comes before any edit, so the caller can go on to another pattern.
fn approve_if_lapsed(edit db: State, edit tx: Tx, look: Look) -> Outcome {
  id = look.versions.pattern_id
  pattern = access.pattern(db, id)
  found = assess(db, pattern)
  if found.obstacle is some(:retired) {
    return :changed("{isolated(found.kind.details.name)} has been retired.")
  }

  if pattern.review is not :approved(_) {
    return :changed("Someone has edited it or sent it back since you looked.")
  }

  if pattern.is_approved_for(found.carton, found.kind) { return :changed("It's already approved.") }
  if found.obstacle is not none { return :does_not_fit }

  give_approval(edit db, edit tx, id, pattern_as_seen(db, look), found)
  :approved
}

fn give_approval(edit db: State, edit tx: Tx, id: Str, pattern: Pattern, found: Assessment) {
  proved require found.obstacle is none

  deck = found.kind.details.measurements.deck()
  approval = Approval { by: tx.user_id, at: tx.now, measurements: found.carton, deck }
  decide(edit db, id, pattern, :approved(approval))
  history.record_pattern(edit db, edit tx, pattern, :approved)
}

// This also takes back an approval. The pattern waits for a supervisor again once it's edited.
export mutation send_back(
  _: Staff,
  edit db: State,
  edit tx: Tx,
  seen: Seen<Versions>,
  reason: Reason,
) {
  claim succeeds == is_up_to_date(seen.value, old db)
  claim if succeeds {
    is_decided(
      seen.value.pattern_id,
      old db,
      db,
      review => review is :sent_back(it) and it.reason == reason,
    )
  }

  pattern = pattern_as_seen(db, Look.of(seen))
  review: Review = :sent_back(SendingBack { by: tx.user_id, at: tx.now, reason })
  decide(edit db, seen.value.pattern_id, pattern, review)
  history.record_pattern(edit db, edit tx, pattern, :sent_back(reason))
}

fn decide(edit db: State, id: Str, pattern: Pattern, review: Review) {
  db.patterns.put(id, Pattern { ..pattern, review, revision: pattern.revision + 1 })
}

// ## For claims

spec fn would_pass(id: Str, db: State) -> Bool {
  db.patterns.row(id) is some(pattern)
    and db.cartons.row(pattern.carton_id) is some(carton)
    and db.kinds.row(pattern.details.kind_id) is some(kind)
    and not kind.is_retired
    and db.limits?.tower.around(kind.details.measurements) is some(tower)
    and stacking.is_accepted(1, pattern.details.rows, carton.details.measurements, tower)
}

spec fn can_approve_again(seen: Versions, db: State) -> Bool {
  is_up_to_date(seen, db) and has_lapsed(seen.pattern_id, db) and would_pass(seen.pattern_id, db)
}

spec fn has_lapsed(id: Str, db: State) -> Bool {
  db.patterns.row(id) is some(pattern)
    and db.cartons.row(pattern.carton_id) is some(carton)
    and db.kinds.row(pattern.details.kind_id) is some(kind)
    and pattern.review is :approved(_)
    and not recommendation.has_approval(pattern, carton.details.measurements, kind)
}

spec fn are_outcomes(outcomes: [Outcome], shown: [Versions], db: State) -> Bool {
  outcomes.size == shown.size and every i in 0..shown.size {
    (outcomes[i] is :approved) == (can_approve_again(shown[i], db) and not shown[..i].has(shown[i]))
      and (outcomes[i] is not :does_not_fit or not would_pass(shown[i].pattern_id, db))
  }
}

spec fn are_approved_again(shown: [Versions], before: State, after: State, user_id: Str) -> Bool {
  identical(after.cartons, before.cartons)
    and identical(after.kinds, before.kinds)
    and after.limits == before.limits
    and every id: Text {
      if any it in shown { it.pattern_id == id and can_approve_again(it, before) } {
        has_new_approval(id, before, after, user_id)
      } else {
        identical(after.patterns.row(id), before.patterns.row(id))
      }
    }
}

// It's the same pattern, approved by this user for its carton and its pallet as they are.
spec fn has_new_approval(id: Str, before: State, after: State, user_id: Str) -> Bool {
  before.patterns.row(id) is some(was)
    and after.patterns.row(id) is some(pattern)
    and pattern.details == was.details
    and pattern.carton_id == was.carton_id
    and pattern.review is :approved(approval)
    and approval.by == user_id
    and before.cartons.row(was.carton_id)?.details.measurements == approval.measurements
    and before.kinds.row(was.details.kind_id)?.details.measurements.deck() == approval.deck
}

spec fn has_entry_for_each(before: State, after: State) -> Bool {
  every id: Text {
    if not identical(after.patterns.row(id), before.patterns.row(id)) {
      any key: (Text, Text) { tells_of_approval(key, id, before, after) }
    }
  }
}

spec fn has_no_other_entry(before: State, after: State, now: Moment) -> Bool {
  every key: (Text, Text) {
    if not identical(after.history.row(key), before.history.row(key)) {
      after.history.row(key)?.at == now
        and any id: Text { tells_of_approval(key, id, before, after) }
    }
  }
}

// Whether there's a new entry at this key, about this pattern's new approval.
spec fn tells_of_approval(key: (Text, Text), id: Str, before: State, after: State) -> Bool {
  before.history.row(key) is none
    and after.history.row(key) is some(entry)
    and after.patterns.row(id) is some(pattern)
    and pattern.review is :approved(_)
    and before.patterns.row(id) is some(was)
    and was.review != pattern.review
    and key.0 == pattern.carton_id
    and entry.event == :pattern_approved(pattern.details.name)
    and entry.kind_name == after.kinds.row(pattern.details.kind_id)?.details.name
}

// The decision is on the pattern that the supervisor looked at, and nothing else in the book
// changes.
spec fn is_decided(id: Str, before: State, after: State, is_decision: fn(Review) -> Bool) -> Bool {
  after.patterns.row(id) is some(pattern)
    and is_decision(pattern.review)
    and before.patterns.row(id)?.details == pattern.details
    and after.patterns.differs_only_at(before.patterns, id)
    and identical(after.cartons, before.cartons)
    and identical(after.kinds, before.kinds)
    and after.limits == before.limits
}
