// What the server saves, and the rules that it follows. Rows are held in memory, and each change is
// synced to a log on disk before the reply is sent.
import server/members
import server/saved_state
import server/store
import ./history_rules
import ./identifiers
import ./records {
  Carton, CartonIndexes, Entry, EntryIndexes, Kind, KindIndexes, Limits, Pattern, PatternIndexes,
  UserName,
}
import ./roles { Role }
import ./rules

// Everyone who is signed in may read all of these rows, so none of them is private.
pub type State {
  // By user id. Show these to others, and not email addresses.
  pub names: store.Table<Text, UserName> = store.Table(),

  // By user id, the id of whoever last invited them. An earlier release's invitations have no row.
  pub inviters: store.Table<Text, Text> = store.Table(),
  pub limits: Limits? = none,  // until a supervisor has set them

  // Kinds of pallet. None is ever deleted, so they're numbered from 0 in the order they're added.
  pub kinds: store.Table<Int, Kind, store.InMemory, KindIndexes> = store.Table(),
  pub cartons: store.Table<Text, Carton, store.InMemory, CartonIndexes> = store.Table(),
  pub patterns: store.Table<Text, Pattern, store.InMemory, PatternIndexes> = store.Table(),

  // By the carton's id and then the entry's, which sorts after those of earlier entries.
  pub history: store.Table<(Text, Text), Entry, store.InMemory, EntryIndexes> = store.Table(),
}

pub State is store.Tables

// A carton's patterns with their ids, oldest first.
pub fn State.patterns_of(self, carton_id: Str) -> List<(Text, Pattern)> {
  claim every (id, pattern) in result {
    @patterns.row(id) == pattern and pattern.carton_id == carton_id
  }

  claim every id: Text {
    if @patterns.row(id) is some(pattern) and pattern.carton_id == carton_id {
      any listed in result { listed.0 == id }
    }
  }

  claim every i in 1..result.size { result[i - 1].0 < result[i].0 }

  @patterns.all_with_key(it => it.carton, carton_id).to_list()
}

// Whether this change to a kind is the one that the server makes as it first opens an older book.
// Nobody makes it, so it needs no supervisor and has no entry in the history.
pub fn State.is_inherited(self, id: Int, was: Kind?, now: Kind?) -> Bool {
  id == 0 and was is none and @limits?.standard_kind() is some(standard) and now == standard
}

pub const database = saved_state.Database<State>.new()

// Users sign in with an email address that they've shown is theirs. Their session is in a cookie.
pub const store_options: saved_state.Options = saved_state.Options {
  members: members.Options {
    token_transport: :cookie,
    names: :confirmed_emails,
    // So that an admin who leaves can be removed by another.
    top_role: Role.admin.rank(),
  },
}

pub State is saved_state.Stored {
  keeps_members = true
  keeps_jobs = true
  staff_role = Role.supervisor.rank()  // The lowest rank for an export that takes `Staff`.

  // This runs after every change, whichever mutation made it. If a rule is broken, nothing is
  // saved. Each `proved require` has `stet prove` show that no mutation can break that rule.
  fn rules(before: State, after: State, edit tx: saved_state.Tx) {
    State { names, inviters, limits, kinds, cartons, patterns, history } = after
    (user_id, is_supervisor) = (copy tx.user_id, tx.role >= Role.supervisor.rank())

    tx.guard_rule(
      "only a supervisor can set someone else's name",
      is_supervisor or names.all_changes(before.names, (id, _, _) => id == user_id),
    )

    tx.guard_rule(
      "an invitation is in the name of whoever sends it",
      inviters.all_new_values(before.inviters, id => copy id, id => id == user_id),
    )

    only_supervisors_set_limits =
      tx.keeps_rule("only a supervisor sets the limits", is_supervisor or limits == before.limits)
    proved require only_supervisors_set_limits

    only_supervisors_change_kinds = tx.keeps_rule(
      "only a supervisor changes a kind",
      is_supervisor
        or kinds.all_changes(before.kinds, (id, was, now) => before.is_inherited(id, was, now)),
    )
    proved require only_supervisors_change_kinds

    kinds_stay = tx.keeps_rule(
      "no kind is deleted",
      kinds.all_changes(before.kinds, (_, _, now) => now is not none),
    )
    proved require kinds_stay

    one_stays_in_use =
      tx.keeps_rule("the last kind in use isn't retired", rules.keeps_a_kind_in_use(before, after))
    proved require one_stays_in_use

    // An older book's approvals go by it.
    first_decks_stay = tx.keeps_rule(
      "a kind remembers the length and width that it began with",
      kinds.all_changes(before.kinds, (_, was, now) => {
        now?.first_deck == (was?.first_deck else now?.details.measurements.deck())
      }),
    )
    proved require first_decks_stay

    kind_names_can_be_seen = tx.keeps_rule(
      "a kind's new or changed name has no hidden character",
      kinds.all_changes(before.kinds, (_, was, now) => {
        kind = now else return true
        identifiers.is_allowed(kind.details.name, was?.details.name)
      }),
    )
    proved require kind_names_can_be_seen

    only_supervisors_delete_cartons = tx.keeps_rule(
      "only a supervisor deletes a carton",
      is_supervisor or cartons.all_changes(before.cartons, (_, _, now) => now is not none),
    )
    proved require only_supervisors_delete_cartons

    // No kind is deleted, so every pattern has one. That isn't among the invariants, since a start
    // tests those before an older book has its kind.
    patterns_have_kinds = tx.keeps_rule(
      "a pattern is only put on a kind that's in use",
      patterns.all_new_values(
        before.patterns,
        it => it.details.kind_id,
        id => kinds.get(id)?.is_retired == false,
      ),
    )
    proved require patterns_have_kinds

    codes_can_be_seen = tx.keeps_rule(
      "a new or changed code has no hidden character",
      cartons.all_changes(before.cartons, (_, was, now) => {
        carton = now else return true
        identifiers.is_allowed(carton.details.code, was?.details.code)
      }),
    )
    proved require codes_can_be_seen

    revisions_go_up =
      tx.keeps_rule("each change is a new revision", rules.revisions_go_up(before, after))
    proved require revisions_go_up

    authors_are_true = tx.keeps_rule(
      "a pattern keeps its author and its carton",
      rules.authors_are_true(before, after, user_id),
    )
    proved require authors_are_true

    packers_delete_only_their_own = tx.keeps_rule(
      "a packer deletes only their own patterns",
      is_supervisor or patterns.all_changes(before.patterns, (_, was, now) => {
        now is not none or was?.author_id == user_id
      }),
    )
    proved require packers_delete_only_their_own

    only_supervisors_decide = tx.keeps_rule(
      "only a supervisor approves a pattern or sends it back",
      rules.decisions_are_signed(before, after, user_id, is_supervisor),
    )
    proved require only_supervisors_decide

    approvals_are_sound = tx.keeps_rule(
      "only a pattern that passes is approved, and for the carton and the pallet as they are",
      rules.approvals_are_sound(before, after),
    )
    proved require approvals_are_sound

    edits_end_approvals =
      tx.keeps_rule("an edit ends an approval", rules.edits_end_approvals(before, after))
    proved require edits_end_approvals

    approved_patterns_are_locked = tx.keeps_rule(
      "only a supervisor changes an approved pattern",
      is_supervisor or rules.leaves_approved_patterns(before, after),
    )
    proved require approved_patterns_are_locked

    reasons_stay =
      tx.keeps_rule("a reason stays until the next decision", rules.reasons_stay(before, after))
    proved require reasons_stay

    corrections_are_recorded = tx.keeps_rule(
      "each change to a carton is in the history",
      history_rules.has_carton_changes(before, after),
    )
    proved require corrections_are_recorded

    patterns_are_recorded = tx.keeps_rule(
      "each change to a pattern is in the history",
      history_rules.has_pattern_changes(before, after),
    )
    proved require patterns_are_recorded

    kinds_are_recorded = tx.keeps_rule(
      "each change to a kind is in the history",
      history_rules.has_kind_changes(before, after),
    )
    proved require kinds_are_recorded

    limits_are_recorded = tx.keeps_rule(
      "each change to the limits is in the history",
      history_rules.has_limits_change(before, after),
    )
    proved require limits_are_recorded

    entries_are_true = tx.keeps_rule(
      "a new entry says what has just happened",
      history_rules.has_only_what_happened(before, after, tx.now),
    )
    proved require entries_are_true

    history_is_true = tx.keeps_rule(
      "the history is only added to, and in the caller's own name",
      history.all_changes(before.history, (_, was, now) => was is none and now?.by == user_id),
    )
    proved require history_is_true
  }

  fn invariants(before: State, after: State, edit checks: saved_state.Checks) {
    State { cartons, patterns, .. } = after

    carton_exists =
      patterns.all_new_values(before.patterns, pattern => pattern.carton_id, id => cartons.has(id))
    kept_cartons = checks.keeps_rule("every pattern belongs to a carton", carton_exists)
    proved require kept_cartons

    none_left_behind = cartons.all_changes(before.cartons, (id, _, _) => {
      cartons.has(id) or patterns.count_by(it => it.carton, id) == 0
    })

    took_patterns = checks.keeps_rule("a deleted carton leaves no pattern behind", none_left_behind)
    proved require took_patterns

    left_room = checks.keeps_rule(
      "the limits are more than every kind's own height and weight",
      rules.limits_leave_room(before, after),
    )
    proved require left_room
  }
}
