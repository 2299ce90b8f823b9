// These tests break each rule in `State.rules` on purpose. The mutations never do, so nothing else
// would notice if a rule were weakened or removed.

import ../share/stacking { Tower, box, euro_tower }
import ./cartons { tomatoes }
import ./patterns { described }
import ./records { Approval, CartonDetails, Review, SendingBack }

const packer = Role.packer.rank()
const supervisor = Role.supervisor.rank()

fn sample_book() -> State {
  var book = State { limits: Limits { tower: euro_tower() } }
  book.cartons.insert("tomatoes", Carton { details: tomatoes() })
  book.cartons.insert("beans", Carton { details: CartonDetails { ..tomatoes(), code: "BEA" } })
  book.patterns.insert("block", anns_pattern())
  book.patterns.insert("pair", reviewed("2L", approval_by("sue")))
  book.history.insert(("tomatoes", "1"), entry_by("ann"))
  book
}

fn entry_by(user_id: Str) -> Entry {
  event: records.Event = :carton_recorded(tomatoes().measurements)
  Entry { by: user_id, at: Moment.epoch(), carton_name: "Tomatoes", event }
}

// Makes an edit to a carton, and puts it in the history as the rules ask.
fn is_allowed_if_recorded(user_id: Str, role: Int = packer, make_edit: fn(edit State)) -> Bool {
  is_allowed(user_id, role, current => {
    make_edit(edit current)
    for id in ["tomatoes", "beans"] { current.history.insert((Text(id), "2"), entry_by(user_id)) }
  })
}

fn anns_pattern() -> Pattern {
  Pattern { carton_id: "tomatoes", author_id: "ann", details: described("Block", "4C 4C") }
}

fn reviewed(rows: Str, review: Review, revision: Int = 2) -> Pattern {
  Pattern { ..anns_pattern(), details: described(rows, rows), review, revision }
}

fn approval_by(user_id: Str, height: Int = 250) -> Review {
  :approved(Approval { by: user_id, at: Moment.epoch(), measurements: box(400, 300, height, 12.5) })
}

// Returns whether the rules let `user_id` make this edit to the sample book.
fn is_allowed(user_id: Str, role: Int = packer, make_edit: fn(edit State)) -> Bool {
  before = sample_book()
  var after = copy before, tx = saved_state.fake_tx(user_id, Moment.epoch(), role)
  make_edit(edit after)
  saved_state.run_rules(before, after, edit tx)
  tx.broken_rule is none  // It's an Error, whose text() is the rule's message, or else its name.
}

test "only a supervisor can set someone else's name" {
  expect is_allowed("ann", current => current.names.put("ann", "Ann"))
  expect not is_allowed("bo", current => current.names.put("ann", "Ann"))
  expect is_allowed("bo", supervisor, current => current.names.put("ann", "Ann"))
}

test "only a supervisor sets the limits" {
  raised = Limits { tower: Tower { ..euro_tower(), max_height: 2_400 }, revision: 2 }
  expect is_allowed("sue", supervisor, current => { current.limits = raised })

  expect not is_allowed("ann", current => { current.limits = raised })
}

test "only a supervisor deletes a carton" {
  expect is_allowed_if_recorded("sue", supervisor, current => delete_tomatoes(edit current))
  expect not is_allowed_if_recorded("ann", current => delete_tomatoes(edit current))
  expect not is_allowed_if_recorded("ann", current => current.cartons.remove("beans"))
}

fn delete_tomatoes(edit book: State) {
  for id in ["block", "pair"] { book.patterns.remove(id) }
  book.cartons.remove("tomatoes")
}

fn rename_carton(edit book: State, revision: Int) {
  details = CartonDetails { ..tomatoes(), name: "Plum tomatoes" }
  book.cartons.put("tomatoes", Carton { details, revision })
}

test "each change is a new revision" {
  expect is_allowed_if_recorded("ann", current => rename_carton(edit current, 2))
  expect not is_allowed_if_recorded("ann", current => rename_carton(edit current, 1))

  revision = each(1, 2)
  edited = Pattern { ..anns_pattern(), details: described("Block", "4C"), revision }
  expect is_allowed("ann", current => current.patterns.put("block", edited)) == (revision == 2)
  raised = Limits { tower: Tower { ..euro_tower(), max_height: 2_400 }, revision }
  expect is_allowed("sue", supervisor, current => { current.limits = raised }) == (revision == 2)
  expect not is_allowed("sue", supervisor, current => { current.limits = none })
}

test "a pattern keeps its author and its carton" {
  another = Pattern { ..anns_pattern(), details: described("Brick", "3L 4C") }
  expect is_allowed("ann", current => current.patterns.put("brick", another))
  expect not is_allowed("bo", current => current.patterns.put("brick", another))

  taken = Pattern { ..anns_pattern(), author_id: "bo", revision: 2 }
  expect not is_allowed("bo", current => current.patterns.put("block", taken))
  expect not is_allowed("ann", current => {
    current.patterns.put("block", Pattern { ..anns_pattern(), carton_id: "beans", revision: 2 })
  })
}

test "a packer deletes only their own patterns" {
  expect is_allowed("ann", current => current.patterns.remove("block"))
  expect is_allowed("sue", supervisor, current => current.patterns.remove("block"))
  expect not is_allowed("bo", current => current.patterns.remove("block"))
}

test "every pattern belongs to a carton" {
  stray = Pattern { ..anns_pattern(), carton_id: "eggs" }
  expect not is_allowed("ann", current => current.patterns.put("stray", stray))
  expect not is_allowed_if_recorded(
    "sue",
    supervisor,
    current => current.cartons.remove("tomatoes"),
  )
}

fn may_review(user_id: Str, role: Int, review: Review) -> Bool {
  pattern = Pattern { ..anns_pattern(), review, revision: 2 }
  is_allowed(user_id, role, current => current.patterns.put("block", pattern))
}

test "only a supervisor approves a pattern or sends it back" {
  sending = SendingBack { by: "sue", at: Moment.epoch(), reason: "It leans." }
  review: Review = each(approval_by("sue"), :sent_back(sending))
  expect may_review("sue", supervisor, review)
  expect not may_review("sue", packer, review) and not may_review("sam", supervisor, review)
}

test "only a pattern that passes is approved, and for the carton as it is" {
  expect not may_review("sue", supervisor, approval_by("sue", height: 251))

  rows = each("3L", "4L")
  pattern = Pattern { ..reviewed(rows, approval_by("sue")), author_id: "sue" }
  expect is_allowed("sue", supervisor, current => current.patterns.put("new", pattern))
    == (rows == "3L")
}

test "an edit ends an approval" {
  review: Review = each(:waiting, approval_by("sue"))
  edited = reviewed("3L", review, revision: 3)
  expect is_allowed("sue", supervisor, current => current.patterns.put("pair", edited))
    == (review is :waiting)
}

test "only a supervisor changes an approved pattern" {
  edited = reviewed("3L", :waiting, revision: 3)
  expect not is_allowed("ann", current => current.patterns.put("pair", edited))
  expect not is_allowed("ann", current => current.patterns.remove("pair"))
}

test "each change to a carton is in the history" {
  expect not is_allowed("ann", current => rename_carton(edit current, 2))
}

test "the history is only added to, and in the caller's own name" {
  expect is_allowed("bo", current => current.history.put(("tomatoes", "2"), entry_by("bo")))
  expect not is_allowed("bo", current => current.history.put(("tomatoes", "2"), entry_by("ann")))
  expect not is_allowed("bo", current => current.history.put(("tomatoes", "1"), entry_by("bo")))
  expect not is_allowed("ann", supervisor, current => current.history.remove(("tomatoes", "1")))
}
