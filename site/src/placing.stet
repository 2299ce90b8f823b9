// Where a layer's cartons go, in millimeters from a corner of the pallet. `x` runs along the
// pallet's length, and `y` across it.
import ../../share/measures { Measurements }
import ../../share/stacking { Lay, Row, layer_width }

pub data Rect { x: Int, y: Int, length: Int, width: Int }

pub fn deck(pallet: Measurements) -> Rect {
  Rect { x: 0, y: 0, length: pallet.length, width: pallet.width }
}

pub fn Rect.end_x(self) -> Int { @x + @length }
pub fn Rect.end_y(self) -> Int { @y + @width }

pub fn Rect.contains(self, other: Rect) -> Bool {
  @x <= other.x and other.end_x() <= @end_x() and @y <= other.y and other.end_y() <= @end_y()
}

// The smallest rectangle that holds both.
pub fn Rect.joined(self, other: Rect) -> Rect {
  (x, y) = (min(@x, other.x), min(@y, other.y))
  Rect { x, y, length: max(@end_x(), other.end_x()) - x, width: max(@end_y(), other.end_y()) - y }
}

pub data PlacedRow { area: Rect, lay: Lay, count: stacking.RowCount }

pub fn PlacedRow.cartons(self) -> List<Rect> {
  length = @area.length / @count
  List.filled_by(@count, i => Rect { ..@area, x: @area.x + i * length, length })
}

// The rows touch each other, and the layer and each row are centered, which keeps a load balanced.
pub fn place(rows: [Row], carton: Measurements, pallet: Measurements) -> List<PlacedRow> {
  var placed = List<PlacedRow>(), y = (pallet.width - layer_width(rows, carton)) / 2
  for row in rows {
    (length, width) = (row.length(carton), row.lay.across(carton))
    area = Rect { x: (pallet.length - length) / 2, y, length, width }
    placed.push(PlacedRow { area, lay: row.lay, count: row.count })
    y += width
  }

  placed
}
