// A slow, plain model of one carton's part of the book, written from SPEC.md and NOTES.md. It
// shares no logic with the server. People act on the screen that they last saw, which may be out of
// date.
import calls { Edit, Seen }
import ../../share/measures { Measurements }
import ../../share/samples { box, euro_tower, rows_of }
import ../../share/stacking { TowerLimits }
import ../approvals
import ../cartons { CartonDetails, ShownCarton }
import ../kinds { KindDetails, ShownKind }
import ../limits
import ../patterns { PatternDetails }
import ../sheets { Sheet }
import ../versions { Versions }
import ./warehouse { Warehouse, described, euro, industrial, tomatoes }

// There are few of each thing, so that steps often meet. Between them they make overhangs and ties.
pub table Pack | measurements: Measurements {
  usual        | box(400, 300, 250, 12.5)
  heavy        | box(400, 300, 200, 40)
  long         | box(401, 300, 250, 12.5)
}

pub table Limit | limits: TowerLimits {
  usual         | euro_tower().limits()
  low           | TowerLimits { max_height: 380, max_weight: 1_000 }
}

// The two kinds of pallet, in the order of their ids.
pub type Kind = euro | industrial

// What a kind can be corrected to. A tall one clashes with the low limit.
pub type Build = usual | narrow | tall

fn Kind.details(self, build: Build) -> KindDetails {
  var details = if self is :euro { euro() } else { industrial() }
  if build is :narrow { details.measurements.width -= 1 }
  if build is :tall { details.measurements.height = 380 }
  details
}

pub table Shape | rows: Str {
  block         | "4C 4C"
  brick         | "3L 4C"
  pairs         | "2L 2L"
}

// A pattern goes by its name and its kind. Moving one makes it its twin.
pub table Name | text: Str | kind: Kind {
  first        | "A"       | :euro
  second       | "B"       | :euro
  third        | "A"       | :industrial
  fourth       | "B"       | :industrial
}

fn Name.twin(self) -> Name { Name.all[(Int(self) + 2) % 4] }

pub type Person = packer | supervisor

pub type Deed =
  | correct(Pack)
  | set_limits(Limit)
  | correct_kind(Kind, Build)
  | retire(Kind)
  | bring_back(Kind)
  | add(Name, Shape)
  | edit_pattern(Name, Shape)
  | move_pattern(Name)
  | approve(Name)
  | approve_again
  | send_back(Name)
  | delete_pattern(Name)
  | delete_carton

// ## The model

// Each `…_at` is the number of the change that last touched that thing. An approval is for a carton
// and a pallet's width, since no Build changes the length.
data Pattern {
  name: Name,
  shape: Shape,
  approved_for: (Pack, Int)? = none,
  is_sent_back: Bool = false,
  added_at: Int,
  changed_at: Int,
}

data KindState { build: Build = :usual, is_retired: Bool = false, changed_at: Int = 0 }

pub data Book {
  pack: Pack? = :usual,  // none once the carton is deleted
  limit: Limit = :usual,
  kinds: List<KindState> = [KindState {}, KindState {}],  // by Kind
  patterns: List<Pattern> = [],                           // oldest first
  changes: Int = 0,
  carton_at: Int = 0,
  limits_at: Int = 0,
  patterns_at: Int = 0,
}

// Does the deed of someone who is looking at `seen`. Returns false if it's refused.
pub fn Book.apply(edit self, who: Person, deed: Deed, seen: Book) -> Bool {
  if not @allows(who, deed, seen) { return false }
  now = @changes + 1
  match deed {
    :approve_again => {
      for name in Name.all {
        if seen.shows_as_lapsed(name) { _ = @apply(who, :approve(name), seen) }
      }

      return true
    }
    :correct(pack) if @pack == pack => return true
    :set_limits(limit) if @limit == limit => return true
    :correct_kind(kind, build) if @state_of(kind).build == build => return true
    :retire(kind) if @state_of(kind).is_retired => return true
    :bring_back(kind) if not @state_of(kind).is_retired => return true
    :edit_pattern(name, shape) if @pattern(name)?.shape == shape => return true
    :correct(pack) => (@pack, @carton_at) = (pack, now)
    :set_limits(limit) => (@limit, @limits_at) = (limit, now)
    :correct_kind(kind, build) => @kinds[Int(kind)] = KindState {
      ..@state_of(kind),
      build,
      changed_at: now,
    }
    :retire(kind) | :bring_back(kind) => @kinds[Int(kind)] = KindState {
      ..@state_of(kind),
      is_retired: deed is :retire(_),
      changed_at: now,
    }
    :delete_carton => (@pack, @patterns) = (none, [])
    :add(name, shape) => @patterns.push(Pattern { name, shape, added_at: now, changed_at: now })
    :delete_pattern(name) => @patterns.retain(it => it.name != name)
    :edit_pattern(name, _) | :move_pattern(name) | :approve(name) | :send_back(name) => {
      measured = @measured(name.kind)
      for edit it in @patterns {
        if it.name != name { continue }
        if deed is :edit_pattern(_, shape) { it.shape = shape }
        if deed is :move_pattern(_) { it.name = name.twin() }
        it.approved_for = if deed is :approve(_) { measured } else { none }
        it.is_sent_back = deed is :send_back(_)
        it.changed_at = now
      }
    }
  }

  if deed is not (:correct(_)
      | :set_limits(_)
      | :correct_kind(_, _)
      | :retire(_)
      | :bring_back(_)) {
    @patterns_at = now
  }

  @changes = now
  true
}

fn Book.state_of(self, kind: Kind) -> KindState { @kinds[Int(kind)] }

fn Book.pallet(self, kind: Kind) -> Measurements {
  kind.details(@state_of(kind).build).measurements
}

fn Book.measured(self, kind: Kind) -> (Pack, Int)? { (try @pack, @pallet(kind).width) }
fn Book.pattern(self, name: Name) -> Pattern? { @patterns.first_where(it => it.name == name) }

fn Book.allows(self, who: Person, deed: Deed, seen: Book) -> Bool {
  is_supervisor = who is :supervisor
  match deed {
    :correct(_) => @pack is not none and @pack == seen.pack
    :set_limits(limit) => is_supervisor
      and @limit == seen.limit
      and (limit is not :low or @kinds.all(it => it.build is not :tall))
    :correct_kind(kind, build) => is_supervisor
      and @state_of(kind).build == seen.state_of(kind).build
      and (@limit is not :low or build is not :tall)
    :retire(kind) => is_supervisor
      and @state_of(kind) == seen.state_of(kind)
      and not @kinds[1 - Int(kind)].is_retired
    :bring_back(kind) => is_supervisor and @state_of(kind) == seen.state_of(kind)
    :add(name, _) => @pack is not none and @has_room_for(name)
    :edit_pattern(name, _) => @may_edit(who, name, seen)
    :move_pattern(name) => @may_edit(who, name, seen) and @has_room_for(name.twin())
    :approve(name) => is_supervisor
      and @as_seen(name, seen) is some(it)
      and @load(it).0 > 0
      and not @state_of(name.kind).is_retired
    :approve_again => is_supervisor
    :send_back(name) => is_supervisor and @as_seen(name, seen) is not none
    :delete_pattern(name) =>
      @as_seen(name, seen) is some(it) and (is_supervisor or it.approved_for is none)
    :delete_carton => is_supervisor
      and @pack is not none
      and (@carton_at, @patterns_at) == (seen.carton_at, seen.patterns_at)
  }
}

fn Book.has_room_for(self, name: Name) -> Bool {
  @pattern(name) is none and not @state_of(name.kind).is_retired
}

fn Book.may_edit(self, who: Person, name: Name, seen: Book) -> Bool {
  @pattern(name) is some(it)
    and seen.pattern(name) is some(was)
    and (it.added_at, it.shape) == (was.added_at, was.shape)
    and (who is :supervisor or it.approved_for is none)
}

// Returns the pattern, unless it, its carton, its kind or the limits have changed since `seen`.
fn Book.as_seen(self, name: Name, seen: Book) -> Pattern? {
  if (@carton_at, @limits_at) != (seen.carton_at, seen.limits_at) { return none }
  if @state_of(name.kind) != seen.state_of(name.kind) { return none }
  if @pattern(name) == seen.pattern(name) { @pattern(name) } else { none }
}

// Stacks a layer at a time, and returns the cartons and the layers. An overhang holds nothing.
fn Book.load(self, pattern: Pattern) -> (Int, Int) {
  (carton, pallet, most) =
    ((@pack else :usual).measurements, @pallet(pattern.name.kind), @limit.limits)
  var per_layer = 0, width = 0
  for row in rows_of(pattern.shape.rows) {
    sides = [carton.length, carton.width]
    if row.count * sides[Int(row.lay)] > pallet.length { return (0, 0) }
    width += sides[1 - Int(row.lay)]
    per_layer += row.count
  }

  var layers = 0
  while width <= pallet.width
      and pallet.height + (layers + 1) * carton.height <= most.max_height
      and pallet.weight + carton.weight * ((layers + 1) * per_layer) <= most.max_weight {
    layers += 1
  }

  (layers * per_layer, layers)
}

fn Book.is_approved(self, pattern: Pattern) -> Bool {
  pattern.approved_for == @measured(pattern.name.kind)
}

fn Book.shows_as_lapsed(self, name: Name) -> Bool {
  @pattern(name) is some(it) and it.approved_for is not none and not @is_approved(it)
}

// The best pattern on this kind, or else the best of those on each kind.
fn Book.best(self, kind: Kind?) -> Pattern? {
  entrants = match kind {
    some(it) if @state_of(it).is_retired => []
    some(it) => @patterns.filter(pattern => {
      pattern.name.kind == it and @is_approved(pattern) and @load(pattern).0 > 0
    })
    none => Kind.all.filter_map(it => @best(it))
  }

  entrants.min_by(it => (-@load(it).0, @load(it).1, it.added_at))
}

fn Book.is_queued(self, pattern: Pattern) -> Bool {
  if @state_of(pattern.name.kind).is_retired or pattern.is_sent_back { return false }
  fits = @load(pattern).0 > 0
  if pattern.approved_for is none { fits } else { not (fits and @is_approved(pattern)) }
}

pub fn Book.facts(self) -> Facts {
  scopes: List<Kind?> = [none, :euro, :industrial]
  Facts {
    carton: @pack?.measurements,
    limits: @limit.limits,
    kinds: Kind.all.map(it => (@pallet(it), @state_of(it).is_retired)),
    patterns: @patterns.map(it => PatternFacts {
      name: it.name,
      held: @load(it).0,
      is_approved: @is_approved(it),
      is_recommended: @best(it.name.kind) == it,
      is_best_overall: @best(none) == it,
    }),
    listed: scopes.map(scope => @best(scope).map(it => (Text(it.name.text), @load(it).0))),
    queue: @patterns
      .filter(it => @is_queued(it))
      .sorted_by(it => (@load(it).0 == 0, it.added_at))
      .map(it => it.name),
  }
}

// What the model and the server are compared by. `listed` is what the list of cartons recommends,
// overall and then on each kind.
pub data Facts {
  carton: Measurements?,
  limits: TowerLimits?,
  kinds: List<(Measurements, Bool)>,
  patterns: List<PatternFacts>,  // oldest first
  listed: List<(Text, Int)?>,
  queue: List<Name>,
}

pub data PatternFacts {
  name: Name,
  held: Int,
  is_approved: Bool,
  is_recommended: Bool,
  is_best_overall: Bool,
}

// ## The server

pub type Screen {
  carton: ShownCarton,
  limits: TowerLimits?,
  kinds: List<ShownKind>,
  sheets: List<Sheet>,
}

pub fn look(house: Warehouse) -> Screen {
  Screen {
    carton: house.sue.send(Server.cartons.get(house.carton_id)),
    limits: house.sue.send(Server.limits.current()),
    kinds: house.sue.send(Server.kinds.list()),
    sheets: house.sue.send(Server.sheets.for_carton(house.carton_id)),
  }
}

pub fn facts_of(house: Warehouse) -> Facts {
  scopes: List<Int?> = [none, 0, 1]
  lists = scopes.map(kind_id => house.sue.send(Server.cartons.list(kind_id)))
  all = if lists[0].is_empty() {
    []
  } else {
    house.sue.send(Server.sheets.for_carton(house.carton_id))
  }

  Facts {
    carton: lists[0].first()?.carton.details.measurements,
    limits: house.sue.send(Server.limits.current()),
    kinds: house.sue.send(Server.kinds.list()).map(it => (it.details.measurements, it.is_retired)),
    patterns: all.sorted_by(it => copy it.id).map(it => PatternFacts {
      name: name_of(it),
      held: if it.fit.passes() { it.fit.cartons() } else { 0 },
      is_approved: it.status is :approved(_, _),
      is_recommended: it.is_recommended,
      is_best_overall: it.is_best_overall,
    }),
    listed: lists.map(
      list => list.first()?.recommended.map(it => (copy it.name, it.fit.cartons()))
    ),
    queue: house.sue.send(Server.sheets.queue()).map(it => name_of(it)),
  }
}

fn name_of(sheet: Sheet) -> Name {
  Name.all.first_where(it => it.text == sheet.details.name and Int(it.kind) == sheet.kind.id)
    else panic("the model has no such pattern")
}

fn Name.described(self, shape: Shape) -> PatternDetails {
  described(@text, shape.rows, kind_id: Int(@kind))
}

// Makes the call that the page would make from this screen, and returns whether it's accepted.
// The packer adds every pattern, so that they may delete it.
pub fn Screen.attempt(self, house: Warehouse, who: Person, deed: Deed) -> Bool {
  client = if who is :packer or deed is :add(_, _) { house.ann } else { house.sue }
  reply = match deed {
    :correct(pack) => {
      typed = CartonDetails { ..tomatoes(), measurements: pack.measurements }
      client.post_call(Server.cartons.correct(@carton.id, Edit.of(@carton.details, typed)))
    }
    :set_limits(limit) => client.post_call(Server.limits.set(Edit.of(@limits, some(limit.limits))))
    :correct_kind(kind, build) => {
      change = Edit.of(@kinds[Int(kind)].details, kind.details(build))
      client.post_call(Server.kinds.correct(Int(kind), change))
    }
    :retire(kind) => client.post_call(Server.kinds.retire(Seen.of(@kinds[Int(kind)])))
    :bring_back(kind) => client.post_call(Server.kinds.bring_back(Seen.of(@kinds[Int(kind)])))
    :add(name, shape) => client.post_call(Server.patterns.add(@carton.id, name.described(shape)))
    :edit_pattern(name, shape) => {
      sheet = @sheet(name) else return false
      change = Edit.of(sheet.details, name.described(shape))
      client.post_call(Server.patterns.update(sheet.id, change))
    }
    :move_pattern(name) => {
      sheet = @sheet(name) else return false
      moved = PatternDetails { ..sheet.details, kind_id: Int(name.twin().kind) }
      client.post_call(Server.patterns.update(sheet.id, Edit.of(sheet.details, moved)))
    }
    :approve(name) => client.post_call(Server.approvals.approve(@seen(name) else return false))
    // The page sends only the lapsed ones, but the server mustn't depend on that.
    :approve_again =>
      client.post_call(Server.approvals.approve_again(Seen.of(@sheets.map(it => copy it.versions))))
    :send_back(name) =>
      client.post_call(Server.approvals.send_back(@seen(name) else return false, "It leans."))
    :delete_pattern(name) => client.post_call(Server.patterns.delete(@seen(name) else return false))
    :delete_carton => client.post_call(Server.cartons.delete(Seen.of(@carton)))
  }

  expect reply.status() < 500  // A mutation refuses by itself, and doesn't leave it to a rule.
  reply.status() == 200
}

fn Screen.sheet(self, name: Name) -> Sheet? { @sheets.first_where(it => name_of(it) == name) }

fn Screen.seen(self, name: Name) -> Seen<Versions>? { Seen.of(try @sheet(name)?.versions) }

// Starts both from two kinds and three patterns, of which the second and the fourth are approved.
pub fn stock(house: Warehouse) -> Book {
  var book = Book {}
  _ = house.sue.send(Server.kinds.add(industrial()))
  for deed in [
    Deed.add(:first, :block), :add(:second, :brick), :approve(:second), :add(:fourth, :brick),
    :approve(:fourth),
  ] {
    expect look(house).attempt(house, :supervisor, deed)
      and book.apply(:supervisor, deed, copy book)
  }

  book
}
