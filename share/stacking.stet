// How a pattern stacks up: how big its layer is, and how many layers the tower allows. The server
// decides with these functions, and the page previews with them.
import ./direction { isolated }
import ./measures { Measurements, Millimeters, Weight, kg, mm }

// The tower's limits are for the whole load, with the pallet that it stands on.
pub data TowerLimits { max_height: Millimeters, max_weight: Weight }

// The limits together with one kind of pallet, which is what a pattern is checked against.
pub data Tower { pallet: Measurements, max_height: Millimeters, max_weight: Weight }
  where pallet.height < max_height and pallet.weight < max_weight,
    "The limits have to be more than the empty pallet's own height and weight."

// Returns none if the empty pallet would reach either limit.
pub fn TowerLimits.around(self, pallet: Measurements) -> Tower? {
  claim (result is none) == (pallet.height >= @max_height or pallet.weight >= @max_weight)
  claim if result is some(tower) {
    tower.pallet == pallet and tower.max_height == @max_height and tower.max_weight == @max_weight
  }

  if pallet.height >= @max_height or pallet.weight >= @max_weight { return none }
  Tower { pallet, max_height: @max_height, max_weight: @max_weight }
}

pub fn Tower.limits(self) -> TowerLimits {
  TowerLimits { max_height: @max_height, max_weight: @max_weight }
}

// Says why these limits and the kind of pallet that has this name can't go together, if they can't.
pub fn TowerLimits.clash(self, name: Str, pallet: Measurements) -> Text? {
  if @around(pallet) is not none { return none }
  empty = "{isolated(name)} is {mm(pallet.height)} tall and {kg(pallet.grams())} when empty"
  "The limits have to be more than each pallet's own height and weight, and {empty}."
}

// Rows run along the pallet's length. A carton that's laid lengthwise has its length that way too.
pub type Lay = lengthwise | crosswise

pub const max_rows = 50
pub const max_in_row = 100

pub type RowCount = Int where 1 <= it <= max_in_row, "Enter from 1 to 100 cartons."

// The id only lets an editor tell a pattern's rows apart.
pub data Row { key id: Int, lay: Lay, count: RowCount }

pub type Rows = List<Row>
  where 1 <= it.size <= max_rows and has_distinct_ids(it), "A layer needs from 1 to 50 rows."

pub fn has_distinct_ids(rows: [Row]) -> Bool {
  rows.all(row => rows.count(other => other.id == row.id) == 1)
}

// How much of the pallet's length each carton in a row takes.
pub table Lay.along(self, carton: Measurements) -> Millimeters {
  :lengthwise | _ => carton.length
  :crosswise  | _ => carton.width
}

// How much of the pallet's width the row takes.
pub table Lay.across(self, carton: Measurements) -> Millimeters {
  :lengthwise | _ => carton.width
  :crosswise  | _ => carton.length
}

pub fn Row.length(self, carton: Measurements) -> Int { @count * @lay.along(carton) }

pub fn layer_width(rows: [Row], carton: Measurements) -> Int {
  rows.sum(row => row.lay.across(carton))
}

fn layer_length(rows: [Row], carton: Measurements) -> Int {
  rows.map(row => row.length(carton)).max() else 0
}

// A pattern's figures, for one carton and one tower. `height` and `grams` include the pallet. An
// overhang is how much bigger the layer is than the pallet, or 0.
pub data Fit {
  per_layer: Int,
  layers: Int,
  layers_by_height: Int,
  layers_by_weight: Int,
  height: Int,
  grams: Int,
  length_overhang: Int,
  width_overhang: Int,
}

pub fn Fit.cartons(self) -> Int { @per_layer * @layers }
pub fn Fit.overhangs(self) -> Bool { @length_overhang > 0 or @width_overhang > 0 }

// Whether the tower would take a pallet that's stacked this way, with something on it.
pub fn Fit.passes(self) -> Bool { not @overhangs() and @layers > 0 }

pub fn fit(rows: Rows, carton: Measurements, tower: Tower) -> Fit {
  // The layer count is the largest whole number within both limits.
  claim result.layers >= 0 and is_within_limits(result.layers, rows, carton, tower)
  claim every more: Int {
    if more > result.layers { not is_within_limits(more, rows, carton, tower) }
  }

  claim result.overhangs() == not stays_on_pallet(rows, carton, tower.pallet)
  claim result.passes() == (not result.overhangs() and is_within_limits(1, rows, carton, tower))
  claim result.per_layer == rows.sum(row => row.count)
  claim result.cartons() == result.layers * rows.sum(row => row.count)

  // The height and the weight that are reported are the real ones, and the tower takes both.
  claim result.height == tower.pallet.height + result.layers * carton.height
  claim result.grams == tower.pallet.weight.units + result.cartons() * carton.weight.units
  claim result.height <= tower.max_height and result.grams <= tower.max_weight.units

  // The page says from these which limit is in the way, and how far a layer overhangs.
  claim every layers: Int {
    (layers <= result.layers_by_height) == is_low_enough(layers, carton, tower)
      and (layers <= result.layers_by_weight) == is_light_enough(layers, rows, carton, tower)
  }

  claim result.width_overhang == max(0, width_needed(rows, carton) - tower.pallet.width)
  claim result.length_overhang >= 0 and every row in rows {
    length_needed(row, carton) <= tower.pallet.length + result.length_overhang
  }

  claim result.length_overhang == 0 or any row in rows {
    length_needed(row, carton) == tower.pallet.length + result.length_overhang
  }

  pallet = tower.pallet
  per_layer = rows.sum(row => row.count)
  layer_grams = per_layer * carton.grams()
  layers_by_height = (tower.max_height - pallet.height) / carton.height
  layers_by_weight = (tower.max_weight.units - pallet.grams()) / layer_grams
  layers = min(layers_by_height, layers_by_weight)
  Fit {
    per_layer,
    layers,
    layers_by_height,
    layers_by_weight,
    height: pallet.height + layers * carton.height,
    grams: pallet.grams() + layers * layer_grams,
    length_overhang: max(0, layer_length(rows, carton) - pallet.length),
    width_overhang: max(0, layer_width(rows, carton) - pallet.width),
  }
}

// ## What the tower asks of a pallet
// These are for claims. They share no code with `fit`, so that a slip in one can't hide in both.

pub spec fn is_accepted(layers: Int, rows: [Row], carton: Measurements, tower: Tower) -> Bool {
  layers >= 1
    and is_within_limits(layers, rows, carton, tower)
    and stays_on_pallet(rows, carton, tower.pallet)
}

pub spec fn is_within_limits(layers: Int, rows: [Row], carton: Measurements, tower: Tower) -> Bool {
  is_low_enough(layers, carton, tower) and is_light_enough(layers, rows, carton, tower)
}

spec fn is_low_enough(layers: Int, carton: Measurements, tower: Tower) -> Bool {
  tower.pallet.height + layers * carton.height <= tower.max_height
}

spec fn is_light_enough(layers: Int, rows: [Row], carton: Measurements, tower: Tower) -> Bool {
  layer_grams = rows.sum(row => row.count) * carton.weight.units
  tower.pallet.weight.units + layers * layer_grams <= tower.max_weight.units
}

pub spec fn stays_on_pallet(rows: [Row], carton: Measurements, pallet: Measurements) -> Bool {
  width_needed(rows, carton) <= pallet.width
    and every row in rows { length_needed(row, carton) <= pallet.length }
}

pub spec fn width_needed(rows: [Row], carton: Measurements) -> Int {
  rows.sum(row => if row.lay is :lengthwise { carton.width } else { carton.length })
}

pub spec fn length_needed(row: Row, carton: Measurements) -> Int {
  row.count * (if row.lay is :lengthwise { carton.length } else { carton.width })
}
