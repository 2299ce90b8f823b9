// These tests break each rule in `State.rules` on purpose. The mutations never do, so nothing else
// would notice if a rule were weakened or removed. Each refusal names its rule, so that one rule
// can't cover for another.

import ../share/measures { Deck }
import ../share/samples { box, euro_tower }
import ../share/stacking { TowerLimits }
import ./helpers/warehouse { described, euro, industrial, tomatoes }
import ./records { Approval, CartonDetails, Event, KindDetails, Review, SendingBack }

data Caller { id: Str, role: Role }

const ann = Caller { id: "ann", role: :packer }
const bo = Caller { id: "bo", role: :packer }
const sue = Caller { id: "sue", role: :supervisor }

fn sample_book() -> State {
  var book = State { limits: Limits { tower: usual() } }
  book.kinds.insert(0, Kind(euro()))
  book.kinds.insert(2, steel())
  book.cartons.insert("tomatoes", Carton { details: tomatoes() })
  book.cartons.insert("beans", Carton { details: CartonDetails { ..tomatoes(), code: "BEA" } })
  book.patterns.insert("block", anns_pattern())
  book.patterns.insert("pair", reviewed("2L", approval_by("sue")))
  book.patterns.insert("lapsed", reviewed("1L", approval_by("sue", height: 251)))
  book.patterns.insert("leaning", reviewed("1C", sent_back_by("sue")))
  book.history.insert(("tomatoes", "1"), entry_by("ann", :carton_recorded(tomatoes().measurements)))
  book
}

fn steel() -> Kind {
  Kind { ..Kind(KindDetails { ..euro(), name: "Steel" }), is_retired: true }
}

fn entry_by(user_id: Str, event: Event) -> Entry {
  Entry { by: user_id, at: Moment.epoch(), carton_name: "Tomatoes", kind_name: "Euro", event }
}

fn anns_pattern() -> Pattern {
  Pattern { carton_id: "tomatoes", author_id: "ann", details: described("Block", "4C 4C") }
}

fn reviewed(rows: Str, review: Review, revision: Int = 2) -> Pattern {
  Pattern { ..anns_pattern(), details: described(rows, rows), review, revision }
}

fn approval_by(
  user_id: Str,
  height: Int = 250,
  deck: Deck? = euro().measurements.deck(),
) -> Review {
  measurements = box(400, 300, height, 12.5)
  :approved(Approval { by: user_id, at: Moment.epoch(), measurements, deck })
}

// Makes this edit to the sample book, and adds `event` to the history of the carton `under`.
// Returns the name of the first rule that's broken, or none if the change is allowed.
fn Caller.breaks(self, event: Event?, under: Str = "tomatoes", make_edit: fn(edit State)) -> Text? {
  before = sample_book()
  var after = copy before, tx = saved_state.fake_tx(@id, Moment.epoch(), @role.rank())
  make_edit(edit after)
  if event is some(it) { after.history.insert((Text(under), "2"), entry_by(@id, it)) }
  saved_state.run_rules(before, after, edit tx)
  Text((try tx.broken_rule).text())
}

fn Caller.puts(self, id: Str, pattern: Pattern, event: Event?) -> Text? {
  @breaks(event, under: pattern.carton_id, book => book.patterns.put(id, pattern))
}

test "only a supervisor can set someone else's name" {
  expect ann.breaks(none, book => book.names.put("ann", "Ann")) is none
  expect sue.breaks(none, book => book.names.put("ann", "Ann")) is none
  expect bo.breaks(none, book => book.names.put("ann", "Ann"))
    == "only a supervisor can set someone else's name"
}

test "an invitation is in the name of whoever sends it" {
  expect sue.breaks(none, book => book.inviters.put("dee", "sue")) is none
  expect sue.breaks(none, book => book.inviters.put("dee", "bo"))
    == "an invitation is in the name of whoever sends it"
}

fn usual() -> TowerLimits { euro_tower().limits() }
fn taller() -> TowerLimits { TowerLimits { ..usual(), max_height: 2_400 } }

fn Caller.raises_limits(
  self,
  revision: Int = 2,
  event: Event? = :limits_changed(usual(), taller()),
) -> Text? {
  @breaks(event, under: "", book => { book.limits = Limits { tower: taller(), revision } })
}

test "only a supervisor sets the limits" {
  expect sue.raises_limits() is none
  expect ann.raises_limits() == "only a supervisor sets the limits"
}

fn Caller.puts_kind(self, id: Int, kind: Kind, event: Event?) -> Text? {
  @breaks(event, under: "", book => book.kinds.put(id, kind))
}

fn Caller.corrects_euro(self, details: KindDetails, revision: Int = 2) -> Text? {
  @puts_kind(0, Kind { ..Kind(euro()), details, revision }, :kind_corrected(euro(), details))
}

test "only a supervisor changes a kind, and nobody deletes one" {
  rule = "only a supervisor changes a kind"
  expect sue.corrects_euro(industrial()) is none and ann.corrects_euro(industrial()) == rule
  expect sue.puts_kind(1, Kind(industrial()), :kind_added(industrial())) is none
  expect ann.puts_kind(1, Kind(industrial()), :kind_added(industrial())) == rule
  expect sue.breaks(none, book => book.kinds.remove(0)) == "no kind is deleted"
}

test "only an older book's own pallet becomes a kind without a supervisor or an entry" {
  before = State { limits: Limits { tower: usual(), old_pallet: euro().measurements } }
  standard = KindDetails { ..euro(), name: "Standard" }
  (id, details) =
    (each(0, 1), each(standard, euro(), KindDetails { ..industrial(), name: "Standard" }))
  var after = copy before, tx = saved_state.fake_tx("", Moment.epoch(), each(0, 1))
  after.kinds.insert(id, Kind(details))
  saved_state.run_rules(before, after, edit tx)
  expect (tx.broken_rule is none) == (id == 0 and details == standard)
}

test "the limits are more than every kind's own height and weight" {
  rule = "the limits are more than every kind's own height and weight"
  measurements = each(box(1_200, 800, 1_800, 25), box(1_200, 800, 144, 1_000))
  expect sue.corrects_euro(KindDetails { ..euro(), measurements }) == rule

  lower =
    each(TowerLimits { ..usual(), max_height: 144 }, TowerLimits { ..usual(), max_weight: 25 })
  expect sue.breaks(:limits_changed(usual(), lower), under: "", book => {
    book.limits = Limits { tower: lower, revision: 2 }
  }) == rule
}

test "a pattern is only put on a kind that's in use" {
  stray = Pattern {
    ..anns_pattern(),
    details: described("Block", "4C", kind_id: each(2, 7)),
    revision: 2,
  }

  expect ann.puts(each("block", "new"), stray, :pattern_edited("Block"))
    == "a pattern is only put on a kind that's in use"
}

test "the last kind in use isn't retired" {
  retired = Kind { ..Kind(euro()), is_retired: true, revision: 2 }
  expect sue.puts_kind(0, retired, :kind_retired("Euro")) == "the last kind in use isn't retired"
}

test "bringing a kind back has its own entry, which can't hide a correction" {
  rule = "each change to a kind is in the history"
  back = Kind { ..steel(), is_retired: false, revision: 2 }
  expect sue.puts_kind(2, back, :kind_brought_back("Steel")) is none
  expect sue.puts_kind(
    2,
    back,
    each(:kind_retired("Steel"), :kind_corrected(back.details, back.details)),
  ) == rule
  expect sue.puts_kind(2, Kind { ..back, details: industrial() }, :kind_brought_back("Industrial"))
    == rule
}

test "no pattern is approved on a retired kind" {
  var before = sample_book(), tx = saved_state.fake_tx("sue", Moment.epoch(), sue.role.rank())
  before.kinds.put(0, Kind { ..Kind(euro()), is_retired: true })
  var after = copy before
  after.patterns.put("block", Pattern { ..anns_pattern(), review: approval_by("sue"), revision: 2 })
  saved_state.run_rules(before, after, edit tx)
  expect tx.broken_rule is some(rule) and rule.text().starts_with("only a pattern that passes")
}

test "a kind remembers the length and width that it began with" {
  rule = "a kind remembers the length and width that it began with"
  forgetful = Kind { ..Kind(industrial()), revision: 2 }
  expect sue.puts_kind(0, forgetful, :kind_corrected(euro(), industrial())) == rule
  expect sue.puts_kind(1, Kind { ..Kind(euro()), details: industrial() }, :kind_added(industrial()))
    == rule
}

test "a kind's new or changed name has no hidden character" {
  expect sue.corrects_euro(KindDetails { ..euro(), name: "Half\u{200B}" })
    == "a kind's new or changed name has no hidden character"
}

test "each change to a kind is in the history, and no other entry will do" {
  wrong: Event? =
    each(none, some(:kind_added(industrial())), some(:kind_corrected(industrial(), euro())))
  expect sue.puts_kind(0, Kind { ..Kind(euro()), details: industrial(), revision: 2 }, wrong)
    == "each change to a kind is in the history"
}

test "only a supervisor deletes a carton" {
  rule = "only a supervisor deletes a carton"
  expect sue.breaks(:carton_deleted, book => delete_tomatoes(edit book)) is none
  expect ann.breaks(:carton_deleted, book => delete_tomatoes(edit book)) == rule
  expect ann.breaks(:carton_deleted, under: "beans", book => book.cartons.remove("beans")) == rule
}

fn delete_tomatoes(edit book: State) {
  for id in ["block", "pair", "lapsed", "leaning"] { book.patterns.remove(id) }
  book.cartons.remove("tomatoes")
}

fn plums() -> CartonDetails { CartonDetails { ..tomatoes(), name: "Plum tomatoes" } }

fn rename_carton(edit book: State, revision: Int = 2) {
  book.cartons.put("tomatoes", Carton { details: plums(), revision })
}

test "a new or changed code has no hidden character" {
  rule = "a new or changed code has no hidden character"
  twin = Carton { details: CartonDetails { ..tomatoes(), code: "BEA\u{200B}" }, revision: 2 }
  (id, event) = each(
    ("twin", Event.carton_recorded(twin.details.measurements)),
    ("tomatoes", Event.carton_corrected(tomatoes(), twin.details)),
  )

  expect sue.breaks(event, under: id, book => book.cartons.put(id, twin)) == rule
}

test "each change is a new revision" {
  rule = "each change is a new revision"
  revision = each(1, 2)
  verdict: Text? = if revision == 1 { some(rule) } else { none }
  renaming: Event = :carton_corrected(tomatoes(), plums())
  expect ann.breaks(renaming, book => rename_carton(edit book, revision)) == verdict

  edited = Pattern { ..anns_pattern(), details: described("Block", "4C"), revision }
  expect ann.puts("block", edited, :pattern_edited("Block")) == verdict
  expect sue.raises_limits(revision: revision) == verdict
  expect sue.corrects_euro(industrial(), revision: revision) == verdict
  expect sue.breaks(none, book => { book.limits = none }) == rule
}

test "a pattern keeps its author and its carton" {
  rule = "a pattern keeps its author and its carton"
  another = Pattern { ..anns_pattern(), details: described("Brick", "3L 4C") }
  expect ann.puts("brick", another, :pattern_added("Brick")) is none
  expect bo.puts("brick", another, :pattern_added("Brick")) == rule

  taken = Pattern { ..anns_pattern(), author_id: "bo", revision: 2 }
  moved = Pattern { ..anns_pattern(), carton_id: "beans", revision: 2 }
  expect bo.puts("block", taken, :pattern_edited("Block")) == rule
  expect ann.puts("block", moved, :pattern_edited("Block")) == rule
}

test "a packer deletes only their own patterns" {
  expect ann.breaks(:pattern_deleted("Block"), book => book.patterns.remove("block")) is none
  expect sue.breaks(:pattern_deleted("Block"), book => book.patterns.remove("block")) is none
  expect bo.breaks(:pattern_deleted("Block"), book => book.patterns.remove("block"))
    == "a packer deletes only their own patterns"
}

test "every pattern belongs to a carton" {
  stray = Pattern { ..anns_pattern(), carton_id: "eggs" }
  expect ann.puts("stray", stray, :pattern_added("Block")) == "every pattern belongs to a carton"
  expect sue.breaks(:carton_deleted, book => book.cartons.remove("tomatoes"))
    == "a deleted carton leaves no pattern behind"
}

fn Caller.reviews(self, review: Review, event: Event) -> Text? {
  @puts("block", Pattern { ..anns_pattern(), review, revision: 2 }, event)
}

fn it_leans(user_id: Str) -> SendingBack {
  SendingBack { by: user_id, at: Moment.epoch(), reason: "It leans." }
}

fn sent_back_by(user_id: Str) -> Review { :sent_back(it_leans(user_id)) }

test "only a supervisor approves a pattern or sends it back" {
  rule = "only a supervisor approves a pattern or sends it back"
  (review, event) = each(
    (approval_by("sue"), Event.pattern_approved("Block")),
    (sent_back_by("sue"), Event.pattern_sent_back("Block", "It leans.")),
  )

  expect sue.reviews(review, event) is none
  expect Caller { ..sue, role: :packer }.reviews(review, event) == rule
  expect Caller { ..sue, id: "sam" }.reviews(review, event) == rule
}

test "only a pattern that passes is approved, and for the carton and the pallet as they are" {
  rule = "only a pattern that passes is approved, and for the carton and the pallet as they are"
  expect sue.reviews(approval_by("sue", height: 251), :pattern_approved("Block")) == rule
  deck: Deck? =
    each(none, some(Deck { length: 1_201, width: 800 }), some(Deck { length: 1_200, width: 801 }))
  expect sue.reviews(approval_by("sue", deck: deck), :pattern_approved("Block")) == rule

  rows = each("3L", "4L")
  pattern = Pattern { ..reviewed(rows, approval_by("sue")), author_id: "sue" }
  expect sue.puts("new", pattern, :pattern_added(rows))
    == if rows == "4L" { some(rule) } else { none }
}

test "an edit ends an approval" {
  expect sue.puts("pair", reviewed("3L", :waiting, revision: 3), :pattern_edited("3L")) is none
  expect sue.puts("pair", reviewed("3L", approval_by("sue"), revision: 3), :pattern_edited("3L"))
    == "an edit ends an approval"
}

test "only a supervisor changes an approved pattern" {
  rule = "only a supervisor changes an approved pattern"
  (id, name) = each(("pair", "2L"), ("lapsed", "1L"))
  expect ann.puts(id, reviewed("3L", :waiting, revision: 3), :pattern_edited("3L")) == rule
  expect ann.breaks(:pattern_deleted(name), book => book.patterns.remove(id)) == rule
}

test "a reason stays until the next decision" {
  rule = "a reason stays until the next decision"
  wiped = reviewed("3L", :waiting, revision: 3)
  expect each(ann, sue).puts("leaning", wiped, :pattern_edited("3L")) == rule

  kept = reviewed("3L", :reworked(it_leans("sue")), revision: 3)
  expect ann.puts("leaning", kept, :pattern_edited("3L")) is none
  expect ann.puts("block", kept, :pattern_edited("3L")) == rule
  expect ann.puts("copy", kept, :pattern_added("3L")) == rule
  copied = Pattern { ..reviewed("3L", sent_back_by("sue")), author_id: "sue" }
  expect sue.puts("copy", copied, :pattern_added("3L")) == rule
  altered = reviewed("3L", :reworked(it_leans("sam")), revision: 3)
  expect ann.puts("leaning", altered, :pattern_edited("3L")) == rule

  approved = reviewed("1C", approval_by("sue"), revision: 3)
  expect sue.puts("leaning", approved, :pattern_approved("1C")) is none
}

test "each change to a carton is in the history, and no other entry will do" {
  rule = "each change to a carton is in the history"
  wrong: Event? = each(
    none,
    some(:pattern_added("Block")),
    some(:carton_deleted),
    some(:carton_recorded(tomatoes().measurements)),
    some(:carton_corrected(plums(), tomatoes())),
    some(:carton_corrected(plums(), plums())),
    some(:carton_corrected(tomatoes(), tomatoes())),
  )

  expect ann.breaks(wrong, book => rename_carton(edit book)) == rule
  right: Event = :carton_corrected(tomatoes(), plums())
  expect ann.breaks(right, under: "beans", book => rename_carton(edit book)) == rule
  expect sue.breaks(none, book => delete_tomatoes(edit book)) == rule

  eggs = Carton { details: CartonDetails { ..tomatoes(), code: "EGG" } }
  recorded: Event = :carton_recorded(box(400, 300, 251, 12.5))
  expect ann.breaks(recorded, under: "eggs", book => book.cartons.put("eggs", eggs)) == rule
}

test "each change to a pattern or the limits is in the history" {
  rule = "each change to a pattern is in the history"
  expect sue.reviews(approval_by("sue"), each(:pattern_edited("Block"), :pattern_approved("2L")))
    == rule
  expect sue.reviews(sent_back_by("sue"), :pattern_sent_back("Block", "It's fine.")) == rule
  expect sue.breaks(none, book => book.patterns.remove("block")) == rule
  expect sue.raises_limits(event: each(none, some(:limits_changed(none, taller()))))
    == "each change to the limits is in the history"
}

test "an entry about a pattern names its kind" {
  kind_name: Text? = each(none, some("Industrial"))
  expect sue.breaks(none, book => {
    book.patterns.remove("block")
    book.history.insert(("tomatoes", "2"), Entry {
      ..entry_by("sue", :pattern_deleted("Block")),
      kind_name,
    })
  }) == "each change to a pattern is in the history"
}

test "a new entry says what has just happened" {
  rule = "a new entry says what has just happened"
  made_up: Event = each(
    :carton_corrected(tomatoes(), tomatoes()),
    :carton_deleted,
    :pattern_approved("Block"),
    :limits_set(euro_tower(), euro_tower()),
    :limits_changed(usual(), usual()),
    :kind_added(euro()),
    :kind_corrected(euro(), industrial()),
  )

  expect sue.breaks(made_up, under: each("tomatoes", "eggs", ""), _ => {}) == rule

  late = Entry {
    ..entry_by("ann", :carton_corrected(tomatoes(), plums())),
    at: Moment.epoch() + 1h,
  }

  expect ann.breaks(none, book => {
    rename_carton(edit book)
    book.history.put(("tomatoes", "2"), late)
  }) == rule
}

test "the history is only added to, and in the caller's own name" {
  rule = "the history is only added to, and in the caller's own name"
  (entry_id, signed) = each(("2", "bo"), ("2", "ann"), ("1", "bo"))
  verdict = bo.breaks(none, book => {
    rename_carton(edit book)
    entry = entry_by(signed, :carton_corrected(tomatoes(), plums()))
    book.history.put(("tomatoes", Text(entry_id)), entry)
  })

  expect verdict == if entry_id == "2" and signed == "bo" { none } else { some(rule) }
  expect sue.breaks(none, book => book.history.remove(("tomatoes", "1"))) == rule
}
