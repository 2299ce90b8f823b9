// A slow, plain model of one carton's part of the book, written from SPEC.md and NOTES.md. It
// shares no logic with the server. People act on the screen that they last saw, which may be out of
// date.
import calls { Edit, Seen }
import server/scenarios { TestClient, kill, start }
import ../share/measures { Measurements }
import ../share/stacking { TowerLimits, box, euro_tower, rows_of }
import ./approvals
import ./cartons { CartonDetails, ShownCarton, tomatoes }
import ./kinds { KindDetails, ShownKind, euro }
import ./limits
import ./main { play }
import ./patterns { Warehouse, described, open_warehouse }
import ./sheets { Sheet }

// There are few of each thing, so that steps often meet. Between them they make overhangs and ties.
pub table Pack | measurements: Measurements {
  usual        | box(400, 300, 250, 12.5)
  heavy        | box(400, 300, 200, 40)
  long         | box(401, 300, 250, 12.5)
}

pub table Limit | tower: TowerLimits {
  usual         | euro_tower().limits()
  low           | TowerLimits { max_height: 380, max_weight: 1_000 }
}

pub table Build | pallet: Measurements {
  usual         | euro().measurements
  narrow        | box(1_200, 799, 144, 25)
}

pub table Shape | rows: Str {
  block         | "4C 4C"
  brick         | "3L 4C"
  pairs         | "2L 2L"
}

pub type Name = first | second | third
pub type Person = packer | supervisor

pub type Deed =
  | correct(Pack)
  | set_limits(Limit)
  | correct_kind(Build)
  | add(Name, Shape)
  | edit_pattern(Name, Shape)
  | approve(Name)
  | send_back(Name)
  | delete_pattern(Name)
  | delete_carton

// ## The model

// Each `…_at` is the number of the change that last touched that thing.
data Entry {
  name: Name,
  shape: Shape,
  approved_for: (Pack, Build)?,
  added_at: Int,
  changed_at: Int,
}

pub data Book {
  pack: Pack? = :usual,  // none once the carton is deleted
  limit: Limit = :usual,
  build: Build = :usual,
  entries: List<Entry> = [],  // oldest first
  changes: Int = 0,
  carton_at: Int = 0,
  limits_at: Int = 0,
  kind_at: Int = 0,
  patterns_at: Int = 0,
}

// Does the deed of someone who is looking at `seen`. Returns false if it's refused.
pub fn Book.apply(edit self, who: Person, deed: Deed, seen: Book) -> Bool {
  if not @allows(who, deed, seen) { return false }
  (now, measured) = (@changes + 1, @measured())
  match deed {
    :correct(pack) if @pack == pack => return true
    :set_limits(limit) if @limit == limit => return true
    :correct_kind(build) if @build == build => return true
    :edit_pattern(name, shape) if @entry(name)?.shape == shape => return true
    :correct(pack) => (@pack, @carton_at) = (pack, now)
    :set_limits(limit) => (@limit, @limits_at) = (limit, now)
    :correct_kind(build) => (@build, @kind_at) = (build, now)
    :delete_carton => (@pack, @entries) = (none, [])
    :add(name, shape) =>
      @entries.push(Entry { name, shape, approved_for: none, added_at: now, changed_at: now })
    :delete_pattern(name) => @entries.retain(it => it.name != name)
    :edit_pattern(name, _) | :approve(name) | :send_back(name) => for edit it in @entries {
      if it.name != name { continue }
      if deed is :edit_pattern(_, shape) { it.shape = shape }
      it.approved_for = if deed is :approve(_) { measured } else { none }
      it.changed_at = now
    }
  }

  if deed is not (:correct(_) | :set_limits(_) | :correct_kind(_)) { @patterns_at = now }
  @changes = now
  true
}

fn Book.measured(self) -> (Pack, Build)? { (try @pack, @build) }

fn Book.entry(self, name: Name) -> Entry? { @entries.first_where(it => it.name == name) }

fn Book.allows(self, who: Person, deed: Deed, seen: Book) -> Bool {
  is_supervisor = who is :supervisor
  match deed {
    :correct(_) => @pack is not none and @pack == seen.pack
    :set_limits(_) => is_supervisor and @limit == seen.limit
    :correct_kind(_) => is_supervisor and @build == seen.build
    :add(name, _) => @pack is not none and @entry(name) is none
    :edit_pattern(name, _) => @entry(name) is some(it)
      and seen.entry(name) is some(was)
      and (it.added_at, it.shape) == (was.added_at, was.shape)
      and (is_supervisor or it.approved_for is none)
    :approve(name) => is_supervisor and @as_seen(name, seen) is some(it) and @load(it).0 > 0
    :send_back(name) => is_supervisor and @as_seen(name, seen) is not none
    :delete_pattern(name) =>
      @as_seen(name, seen) is some(it) and (is_supervisor or it.approved_for is none)
    :delete_carton => is_supervisor
      and @pack is not none
      and (@carton_at, @patterns_at) == (seen.carton_at, seen.patterns_at)
  }
}

// Returns the pattern, unless it, its carton, its kind or the limits have changed since `seen`.
fn Book.as_seen(self, name: Name, seen: Book) -> Entry? {
  if (@carton_at, @limits_at) != (seen.carton_at, seen.limits_at) { return none }
  if @kind_at != seen.kind_at { return none }
  if @entry(name) == seen.entry(name) { @entry(name) } else { none }
}

// Stacks a layer at a time, and returns the cartons and the layers. An overhang holds nothing.
fn Book.load(self, entry: Entry) -> (Int, Int) {
  (carton, pallet, tower) = ((@pack else :usual).measurements, @build.pallet, @limit.tower)
  var per_layer = 0, width = 0
  for row in rows_of(entry.shape.rows) {
    sides = [carton.length, carton.width]
    if row.count * sides[Int(row.lay)] > pallet.length { return (0, 0) }
    width += sides[1 - Int(row.lay)]
    per_layer += row.count
  }

  var layers = 0
  while width <= pallet.width
      and pallet.height + (layers + 1) * carton.height <= tower.max_height
      and pallet.weight + carton.weight * ((layers + 1) * per_layer) <= tower.max_weight {
    layers += 1
  }

  (layers * per_layer, layers)
}

pub fn Book.facts(self) -> Facts {
  usable = @entries.filter(it => it.approved_for == @measured() and @load(it).0 > 0)
  best = usable.min_by(it => (-@load(it).0, @load(it).1, it.added_at))
  Facts {
    carton: @pack?.measurements,
    tower: @limit.tower,
    patterns: @entries.sorted_by(it => it.name.name).map(it => {
      (Text(it.name.name), @load(it).0, it.approved_for == @measured(), best == it)
    }),
    listed: best.map(it => (Text(it.name.name), @load(it).0)),
  }
}

// What the model and the server are compared by. Each pattern has its name, what it holds, whether
// it's approved, and whether it's recommended. `listed` is what the list of cartons recommends.
pub data Facts {
  carton: Measurements?,
  tower: TowerLimits?,
  patterns: List<(Text, Int, Bool, Bool)>,
  listed: (Text, Int)?,
}

// ## The server

pub type Screen {
  carton: ShownCarton,
  tower: TowerLimits?,
  kinds: List<ShownKind>,
  sheets: List<Sheet>,
}

pub fn look(house: Warehouse) -> Screen {
  Screen {
    carton: house.sue.send(Server.cartons.get(house.carton_id)),
    tower: house.sue.send(Server.limits.current()),
    kinds: house.sue.send(Server.kinds.list()),
    sheets: house.sue.send(Server.sheets.for_carton(house.carton_id)),
  }
}

pub fn facts_of(house: Warehouse) -> Facts {
  tower = house.sue.send(Server.limits.current())
  [listed] = house.sue.send(Server.cartons.list())
    else return Facts { carton: none, tower, patterns: [], listed: none }

  all = house.sue.send(Server.sheets.for_carton(house.carton_id))
  Facts {
    carton: listed.carton.details.measurements,
    tower,
    patterns: all.sorted_by(it => copy it.details.name).map(it => {
      held = if it.fit.passes() { it.fit.cartons() } else { 0 }
      (Text(it.details.name), held, it.status is :approved(_, _), it.is_recommended)
    }),
    listed: listed.recommended.map(it => (copy it.name, it.fit.cartons())),
  }
}

// Makes the call that the page would make from this screen, and returns whether it's accepted.
// The packer adds every pattern, so that they may delete it.
pub fn Screen.attempt(self, house: Warehouse, who: Person, deed: Deed) -> Bool {
  client = if who is :packer or deed is :add(_, _) { house.ann } else { house.sue }
  reply = match deed {
    :correct(pack) => {
      typed = CartonDetails { ..tomatoes(), measurements: pack.measurements }
      client.post_call(Server.cartons.correct(@carton.id, Edit.of(@carton.details, typed)))
    }
    :set_limits(limit) => client.post_call(Server.limits.set(Edit.of(@tower, some(limit.tower))))
    :correct_kind(build) => {
      typed = KindDetails { ..euro(), measurements: build.pallet }
      client.post_call(Server.kinds.correct(0, Edit.of(@kinds[0].details, typed)))
    }
    :add(name, shape) =>
      client.post_call(Server.patterns.add(@carton.id, described(name.name, shape.rows)))
    :edit_pattern(name, shape) => {
      sheet = @sheet(name) else return false
      change = Edit.of(sheet.details, described(name.name, shape.rows))
      client.post_call(Server.patterns.update(sheet.id, change))
    }
    :approve(name) => client.post_call(Server.approvals.approve(@seen(name) else return false))
    :send_back(name) =>
      client.post_call(Server.approvals.send_back(@seen(name) else return false, "It leans."))
    :delete_pattern(name) => client.post_call(Server.patterns.delete(@seen(name) else return false))
    :delete_carton => client.post_call(Server.cartons.delete(Seen.of(@carton)))
  }

  expect reply.status() < 500  // A mutation refuses by itself, and doesn't leave it to a rule.
  reply.status() == 200
}

fn Screen.sheet(self, name: Name) -> Sheet? {
  @sheets.first_where(it => it.details.name == name.name)
}

fn Screen.seen(self, name: Name) -> Seen<sheets.Versions>? { Seen.of(try @sheet(name)?.versions) }

// Starts both from two patterns, of which the second is approved.
pub fn stock(house: Warehouse) -> Book {
  var book = Book {}
  for deed in [Deed.add(:first, :block), :add(:second, :brick), :approve(:second)] {
    expect look(house).attempt(house, :supervisor, deed)
      and book.apply(:supervisor, deed, copy book)
  }

  book
}

data Step { who: Person, deed: Deed, looks_first: Bool }
type Steps = List<Step> where 30 <= it.size <= 40

test "the server agrees with the model, whatever people do from whatever screen" (steps: Steps)
    with scenarios {
  set_time_limit(2m)
  play(() => {
    house = open_warehouse()
    var book = stock(house)
    var screens = List.filled(2, (look(house), copy book))
    for step in steps {
      if step.looks_first { screens[Int(step.who)] = (look(house), copy book) }
      (screen, seen) = screens[Int(step.who)]
      expect screen.attempt(house, step.who, step.deed) == book.apply(step.who, step.deed, seen)
      expect facts_of(house) == book.facts()
      if book.pack is none { break }
    }

    kill()
    start([])
    expect facts_of(house) == book.facts()
  })
}

// This doesn't ask the model, which could share a mistake with the rules.
test "nothing that a packer does, in any number of steps, costs the book an approved pattern" (
  deeds: List<Deed>,
) with scenarios {
  set_time_limit(5m)
  play(() => {
    house = open_warehouse()
    _ = stock(house)
    approved = facts_of(house).listed
    for deed in deeds {
      _ = look(house).attempt(house, :packer, deed)
      expect not look(house).attempt(house, :packer, :edit_pattern(:second, :pairs))
      expect not look(house).attempt(house, :packer, :delete_pattern(:second))
    }

    expect look(house).attempt(house, :packer, :correct(:usual))
    expect approved is not none and facts_of(house).listed == approved
  })
}
