// These tests break each rule in `State.rules` on purpose. The mutations never do, so nothing else
// would notice if a rule were weakened or removed.

import ../share/stacking { Tower, euro_tower }
import ./cartons { tomatoes }
import ./patterns { described }
import ./records { CartonDetails }

const packer = Role.packer.rank()
const supervisor = Role.supervisor.rank()

fn sample_book() -> State {
  var book = State { limits: Limits { tower: euro_tower() } }
  book.cartons.insert("tomatoes", Carton { details: tomatoes() })
  book.patterns.insert("block", anns_pattern())
  book
}

fn anns_pattern() -> Pattern {
  Pattern { carton_id: "tomatoes", author_id: "ann", details: described("Block", "4C 4C") }
}

// Returns whether the rules let `user_id` make this edit to the sample book.
fn is_allowed(user_id: Str, role: Int = packer, make_edit: fn(edit State)) -> Bool {
  before = sample_book()
  var after = copy before, tx = saved_state.fake_tx(user_id, Moment.epoch(), role)
  make_edit(edit after)
  saved_state.run_rules(before, after, edit tx)
  tx.broken_rule is none  // It's an Error, whose text() is the rule's message, or else its name.
}

test "only a supervisor can set someone else's name" {
  expect is_allowed("ann", current => current.names.put("ann", "Ann"))
  expect not is_allowed("bo", current => current.names.put("ann", "Ann"))
  expect is_allowed("bo", supervisor, current => current.names.put("ann", "Ann"))
}

test "only a supervisor sets the limits" {
  raised = Limits { tower: Tower { ..euro_tower(), max_height: 2_400 }, revision: 2 }
  expect is_allowed("sue", supervisor, current => { current.limits = raised })

  expect not is_allowed("ann", current => { current.limits = raised })
}

test "only a supervisor deletes a carton" {
  expect is_allowed("sue", supervisor, current => delete_tomatoes(edit current))
  expect not is_allowed("ann", current => delete_tomatoes(edit current))
}

fn delete_tomatoes(edit book: State) {
  book.patterns.remove("block")
  book.cartons.remove("tomatoes")
}

fn rename_carton(edit book: State, revision: Int) {
  details = CartonDetails { ..tomatoes(), name: "Plum tomatoes" }
  book.cartons.put("tomatoes", Carton { details, revision })
}

test "each change is a new revision" {
  expect is_allowed("ann", current => rename_carton(edit current, 2))
  expect not is_allowed("ann", current => rename_carton(edit current, 1))

  revision = each(1, 2)
  edited = Pattern { ..anns_pattern(), details: described("Block", "4C"), revision }
  expect is_allowed("ann", current => current.patterns.put("block", edited)) == (revision == 2)
  raised = Limits { tower: Tower { ..euro_tower(), max_height: 2_400 }, revision }
  expect is_allowed("sue", supervisor, current => { current.limits = raised }) == (revision == 2)
  expect not is_allowed("sue", supervisor, current => { current.limits = none })
}

test "a pattern keeps its author and its carton" {
  another = Pattern { ..anns_pattern(), details: described("Brick", "3L 4C") }
  expect is_allowed("ann", current => current.patterns.put("brick", another))
  expect not is_allowed("bo", current => current.patterns.put("brick", another))

  taken = Pattern { ..anns_pattern(), author_id: "bo", revision: 2 }
  expect not is_allowed("bo", current => current.patterns.put("block", taken))
  expect not is_allowed("ann", current => {
    current.cartons.put("beans", Carton { details: CartonDetails { ..tomatoes(), code: "BEA" } })
    current.patterns.put("block", Pattern { ..anns_pattern(), carton_id: "beans", revision: 2 })
  })
}

test "a packer deletes only their own patterns" {
  expect is_allowed("ann", current => current.patterns.remove("block"))
  expect is_allowed("sue", supervisor, current => current.patterns.remove("block"))
  expect not is_allowed("bo", current => current.patterns.remove("block"))
}

test "every pattern belongs to a carton" {
  stray = Pattern { ..anns_pattern(), carton_id: "beans" }
  expect not is_allowed("ann", current => current.patterns.put("stray", stray))
  expect not is_allowed("sue", supervisor, current => current.cartons.remove("tomatoes"))
}
