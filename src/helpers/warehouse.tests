// The cartons, kinds and patterns that scenes start from, and the changes that they make to them.
import calls { Edit, Seen }
import server/scenarios { TestClient }
import ../../share/measures { Measurements }
import ../../share/samples { box, euro_tower, rows_of }
import ../../share/stacking { Tower, TowerLimits }
import ../approvals
import ../cartons { CartonDetails }
import ../kinds { KindDetails }
import ../limits
import ../patterns { PatternDetails }
import ../sheets { Sheet }
import ../versions { Versions }
import ./accounts { invited }

// ## Cartons

pub fn tomatoes() -> CartonDetails {
  CartonDetails { code: "TOM-12", name: "Tomatoes", measurements: box(400, 300, 250, 12.5) }
}

pub fn tea() -> CartonDetails {
  CartonDetails { code: "TEA-12", name: "Tea", measurements: box(400, 300, 250, 10) }
}

pub fn remeasure(packer: TestClient, id: Str, measurements: Measurements) {
  was = packer.send(Server.cartons.get(id)).details
  _ = packer.send(Server.cartons.correct(id, Edit.of(was, CartonDetails { ..was, measurements })))
}

// ## Kinds of pallet, and the limits

pub const euro_id = 0
pub const industrial_id = 1

pub fn euro() -> KindDetails {
  KindDetails { name: "Euro", measurements: box(1_200, 800, 144, 25) }
}

pub fn industrial() -> KindDetails {
  KindDetails { name: "Industrial", measurements: box(1_200, 1_000, 162, 35) }
}

pub fn correct_kind(who: TestClient, id: Int, measurements: Measurements, name: Str? = none) {
  was = who.send(Server.kinds.get(id)).details
  typed = KindDetails { name: name else was.name, measurements }
  _ = who.send(Server.kinds.correct(id, Edit.of(was, typed)))
}

pub fn retire_kind(who: TestClient, id: Int) {
  who.send(Server.kinds.retire(Seen.of(who.send(Server.kinds.get(id)))))
}

pub fn bring_kind_back(who: TestClient, id: Int) {
  who.send(Server.kinds.bring_back(Seen.of(who.send(Server.kinds.get(id)))))
}

pub fn set_limits(supervisor: TestClient, typed: TowerLimits) {
  was = supervisor.send(Server.limits.current())
  _ = supervisor.send(Server.limits.set(Edit.of(was, some(copy typed))))
}

// Sets the limits and the measurements of the first kind, which is added as Euro if there's none.
pub fn set_tower(supervisor: TestClient, tower: Tower) {
  set_limits(supervisor, tower.limits())
  if supervisor.send(Server.kinds.list()).is_empty() {
    _ = supervisor.send(Server.kinds.add(KindDetails { ..euro(), measurements: tower.pallet }))
  } else {
    correct_kind(supervisor, euro_id, tower.pallet)
  }
}

// ## Patterns

pub fn described(name: Str, rows: Str, kind_id: Int = euro_id) -> PatternDetails {
  PatternDetails { name, kind_id, rows: rows_of(rows) }
}

// Most scenes start from this. Sue is a supervisor, and has set up `euro_tower`. Ann is a packer,
// and has recorded one carton.
pub data Warehouse { sue: TestClient, ann: TestClient, carton_id: Text }

pub fn open_warehouse(carton: CartonDetails = tomatoes()) -> Warehouse {
  (sue, ann) = (invited("sue", :supervisor), invited("ann"))
  set_tower(sue, euro_tower())
  carton_id = ann.send(Server.cartons.add(carton))
  Warehouse { sue, ann, carton_id }
}

// Returns the warehouse with the ids of two approved patterns for tea. Block holds 48 on Euro, and
// Brick holds 60 on Industrial.
pub fn open_with_two_kinds(approved_by: TestClient? = none) -> (Warehouse, Text, Text) {
  house = open_warehouse(tea())
  expect house.sue.send(Server.kinds.add(industrial())) == industrial_id
  (block, brick) =
    (house.add("Block", "4C 4C"), house.add("Brick", "3L 3L 4C", kind_id: industrial_id))
  for id in [block, brick] { house.approve(id, by: approved_by) }

  (house, block, brick)
}

// Has Ann add a pattern, and returns its id.
pub fn Warehouse.add(self, name: Str, rows: Str, kind_id: Int = euro_id) -> Text {
  @ann.send(Server.patterns.add(@carton_id, described(name, rows, kind_id: kind_id)))
}

pub fn Warehouse.sheet(self, id: Str) -> Sheet { @sue.send(Server.sheets.get(id)) }
pub fn Warehouse.look_at(self, id: Str) -> Seen<Versions> { Seen.of(@sheet(id).versions) }

// Sue makes these two decisions, unless `by` is someone else.
pub fn Warehouse.approve(self, id: Str, by: TestClient? = none) {
  (by else @sue).send(Server.approvals.approve(@look_at(id)))
}

pub fn Warehouse.send_back(self, id: Str, reason: Str, by: TestClient? = none) {
  (by else @sue).send(Server.approvals.send_back(@look_at(id), reason))
}

// Has someone edit a pattern's rows.
pub fn Warehouse.lay_out(self, who: TestClient, id: Str, rows: Str) {
  was = @sheet(id).details
  typed = PatternDetails { ..was, rows: rows_of(rows) }
  _ = who.send(Server.patterns.update(id, Edit.of(was, typed)))
}

// What the list of cartons recommends: overall, on Euro and on Industrial.
pub fn Warehouse.recommendations(self) -> List<Text> {
  scopes: List<Int?> = [none, euro_id, industrial_id]
  scopes.map(kind_id => {
    best = @ann.send(Server.cartons.list(kind_id))[0].recommended else return "nothing"
    "{best.name} {best.fit.cartons()}"
  })
}
