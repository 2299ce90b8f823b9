// What the server saves, and the rules that it follows. Rows are held in memory, and each change is
// synced to a log on disk before the reply is sent.
import unicode
import server/members
import server/saved_state
import server/store
import ../share/measures { Measurements }
import ../share/stacking { Rows, Tower }
import ./roles { Role }

// A form shows the message that follows each `where`.
pub type UserName = Text
  where not it.is_blank() and it.char_count() <= 100, "Enter a name of up to 100 characters."

pub type CartonCode = Text
  where not it.is_blank() and it.char_count() <= 30, "Enter a code of up to 30 characters."

pub type Title = Text
  where not it.is_blank() and it.char_count() <= 80, "Enter a name of up to 80 characters."

// What a packer records about a carton.
pub data CartonDetails { code: CartonCode, name: Title, measurements: Measurements }

// `revision` goes up with every change, so that even one that has been undone can be noticed.
pub data Carton { details: CartonDetails, revision: Int = 1 }

pub data CartonIndexes { code: store.Index<Text> }

pub CartonIndexes is store.Indexes<Text, Carton> {
  fn add_keys(edit self, _id: Text, carton: Carton) {
    @code.add_unique(unicode.name_key(carton.details.code))
  }
}

pub type Note = Text where it.char_count() <= 300, "Keep this to 300 characters."

// What a packer describes. In an interlocked pattern, every second layer is turned half way round.
pub data PatternDetails { name: Title, rows: Rows, is_interlocked: Bool = false, note: Note = "" }

// A pattern holds no measurements or figures of its own, so a correction can't leave it behind.
pub data Pattern { carton_id: Text, author_id: Text, details: PatternDetails, revision: Int = 1 }

pub data PatternIndexes { carton: store.Index<Text>, name: store.Index<(Text, Text)> }

pub PatternIndexes is store.Indexes<Text, Pattern> {
  fn add_keys(edit self, _id: Text, pattern: Pattern) {
    @carton.add(pattern.carton_id)
    @name.add_unique((copy pattern.carton_id, unicode.name_key(pattern.details.name)))
  }
}

// As with a carton, `revision` goes up with every change.
pub data Limits { tower: Tower, revision: Int = 1 }

// Everyone who is signed in may read all of these rows, so none of them is private.
pub type State {
  // By user id. Show these to others, and not email addresses.
  pub names: store.Table<Text, UserName> = store.Table(),
  pub limits: Limits? = none,  // until a supervisor has set them
  pub cartons: store.Table<Text, Carton, store.InMemory, CartonIndexes> = store.Table(),
  pub patterns: store.Table<Text, Pattern, store.InMemory, PatternIndexes> = store.Table(),
}

pub State is store.Tables

// A carton's patterns with their ids, oldest first.
pub fn State.patterns_of(self, carton_id: Str) -> List<(Text, Pattern)> {
  @patterns.all_with_key(it => it.carton, carton_id).to_list()
}

pub const database = saved_state.Database<State>.new()

// Users sign in with an email address that they've shown is theirs. Their session is in a cookie.
pub const store_options: saved_state.Options = saved_state.Options {
  members: members.Options {
    token_transport: :cookie,
    names: :confirmed_emails,
    // So that an admin who leaves can be removed by another.
    top_role: Role.admin.rank(),
  },
}

pub State is saved_state.Stored {
  keeps_members = true
  keeps_jobs = true
  staff_role = Role.supervisor.rank()  // The lowest rank for an export that takes `Staff`.

  // This runs after every change, whichever mutation, job or sign-up made it. If a rule is broken,
  // nothing is saved.
  fn rules(before: State, after: State, edit tx: saved_state.Tx) {
    State { names, limits, cartons, patterns } = after
    is_supervisor = tx.role >= Role.supervisor.rank()

    only_own_name = names.all_changes(before.names, (member_id, _, _) => member_id == tx.user_id)
    tx.guard_rule("only a supervisor can set someone else's name", only_own_name or is_supervisor)

    kept_limits =
      tx.keeps_rule("only a supervisor sets the limits", is_supervisor or limits == before.limits)
    proved require kept_limits

    none_deleted = cartons.all_changes(before.cartons, (_, _, carton) => carton is not none)
    kept_cartons =
      tx.keeps_rule("only a supervisor deletes a carton", is_supervisor or none_deleted)
    proved require kept_cartons

    revisions_go_up = cartons.all_changes(before.cartons, (_, old_carton, new_carton) => {
      (some(was), some(now)) = (old_carton, new_carton) else return true
      now.revision > was.revision
    })

    kept_revisions = tx.keeps_rule("each change to a carton is a new revision", revisions_go_up)
    proved require kept_revisions

    authors_are_true = patterns.all_changes(before.patterns, (_, old_pattern, new_pattern) => {
      match (old_pattern, new_pattern) {
        (none, some(now)) => now.author_id == tx.user_id
        (some(was), some(now)) => now.author_id == was.author_id and now.carton_id == was.carton_id
        (_, none) => true
      }
    })

    kept_authors = tx.keeps_rule("a pattern keeps its author and its carton", authors_are_true)
    proved require kept_authors

    deletes_only_own = patterns.all_changes(before.patterns, (_, old_pattern, new_pattern) => {
      new_pattern is not none or old_pattern?.author_id == tx.user_id
    })

    kept_patterns =
      tx.keeps_rule("a packer deletes only their own patterns", is_supervisor or deletes_only_own)
    proved require kept_patterns
  }

  fn invariants(before: State, after: State, edit checks: saved_state.Checks) {
    State { cartons, patterns, .. } = after

    carton_exists =
      patterns.all_new_values(before.patterns, pattern => pattern.carton_id, id => cartons.has(id))
    kept_cartons = checks.keeps_rule("every pattern belongs to a carton", carton_exists)
    proved require kept_cartons

    none_left_behind = cartons.all_changes(before.cartons, (id, _, _) => {
      cartons.has(id) or patterns.count_by(it => it.carton, id) == 0
    })

    checks.guard_rule("a deleted carton leaves no pattern behind", none_left_behind)
  }
}
