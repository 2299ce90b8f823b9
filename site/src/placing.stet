// Where a layer's cartons go, in millimeters from a corner of the pallet. `x` runs along the
// pallet's length, and `y` across it.
import ../../share/measures { Measurements }
import ../../share/stacking { Lay, Row, layer_width, length_needed, stays_on_pallet, width_needed }

pub data Rect { x: Int, y: Int, length: Int, width: Int }

pub fn deck(pallet: Measurements) -> Rect {
  Rect { x: 0, y: 0, length: pallet.length, width: pallet.width }
}

pub fn Rect.end_x(self) -> Int { @x + @length }
pub fn Rect.end_y(self) -> Int { @y + @width }

fn Rect.contains(self, other: Rect) -> Bool {
  @x <= other.x and other.end_x() <= @end_x() and @y <= other.y and other.end_y() <= @end_y()
}

// The smallest rectangle that holds both.
pub fn Rect.joined(self, other: Rect) -> Rect {
  (x, y) = (min(@x, other.x), min(@y, other.y))
  Rect { x, y, length: max(@end_x(), other.end_x()) - x, width: max(@end_y(), other.end_y()) - y }
}

pub data PlacedRow { area: Rect, lay: Lay, count: stacking.RowCount }

fn PlacedRow.cartons(self) -> List<Rect> {
  spec each_length = @area.length / @count
  claim result.size == @count and every i, it in result {
    it == Rect { ..@area, x: @area.x + i * each_length, length: each_length }
  }

  length = @area.length / @count
  List.filled_by(@count, i => Rect { ..@area, x: @area.x + i * length, length })
}

// The rows touch each other, and the layer and each row are centered, which keeps a load balanced.
pub fn place(rows: [Row], carton: Measurements, pallet: Measurements) -> List<PlacedRow> {
  spec margin = (pallet.width - width_needed(rows, carton)) / 2
  claim result.size == rows.size and every i, it in result {
    it.lay == rows[i].lay
      and it.count == rows[i].count
      and it.area.length == length_needed(rows[i], carton)
      and it.area.width == (if it.lay is :lengthwise { carton.width } else { carton.length })
      and it.area.x == (pallet.length - it.area.length) / 2
      and it.area.y == margin + width_needed(rows[..i], carton)
  }

  var placed = List<PlacedRow>(), y = (pallet.width - layer_width(rows, carton)) / 2
  for at, row in rows {
    invariant y == margin + width_needed(rows[..at], carton)

    (length, width) = (row.length(carton), row.lay.across(carton))
    area = Rect { x: (pallet.length - length) / 2, y, length, width }
    placed.push(PlacedRow { area, lay: row.lay, count: row.count })
    y += width
  }

  placed
}

pub data PlacedCarton { area: Rect, lay: Lay, is_over: Bool }

// Every carton of a layer, a row at a time. This is all that the drawing shows of them.
pub fn lay_out(rows: [Row], carton: Measurements, pallet: Measurements) -> List<PlacedCarton> {
  // Each carton is there once, at its true size, and laid as its row says.
  claim result.size == rows.sum(row => row.count)
  claim result.count(it => it.lay is :lengthwise)
    == rows.sum(row => if row.lay is :lengthwise { row.count } else { 0 })
  claim every it in result { has_size_of(carton, it) }
  claim every i, one in result {
    every other in result[..i] { are_apart(one.area, other.area) }
  }

  // The drawing and the check agree on whether the layer is wholly on the pallet.
  claim every it in result { it.is_over == not is_on(pallet, it.area) }
  claim stays_on_pallet(rows, carton, pallet) == every it in result { is_on(pallet, it.area) }

  var cartons = List<PlacedCarton>()
  placed = place(rows, carton, pallet)
  spec margin = (pallet.width - width_needed(rows, carton)) / 2
  for at, row in placed {
    invariant cartons.size == rows[..at].sum(row => row.count)
    invariant cartons.count(it => it.lay is :lengthwise)
      == rows[..at].sum(row => if row.lay is :lengthwise { row.count } else { 0 })
    invariant every it in cartons {
      has_size_of(carton, it) and it.is_over == not is_on(pallet, it.area)
    }

    invariant every it in cartons {
      it.area.y + it.area.width <= margin + width_needed(rows[..at], carton)
    }

    invariant every i, one in cartons {
      every other in cartons[..i] { are_apart(one.area, other.area) }
    }

    invariant if stays_on_pallet(rows, carton, pallet) {
      every it in cartons { is_on(pallet, it.area) }
    }

    invariant if every it in cartons { is_on(pallet, it.area) } {
      at == 0
        or (margin >= 0
          and margin + width_needed(rows[..at], carton) <= pallet.width
          and every done in rows[..at] { length_needed(done, carton) <= pallet.length })
    }

    cartons.append(row.cartons()
      .map(area => PlacedCarton { area, lay: row.lay, is_over: not deck(pallet).contains(area) }))
  }

  cartons
}

// Each row is centered, so turning a layer half way round only reverses the order of its rows.
pub fn turned(rows: [Row]) -> List<Row> {
  claim is_permutation(result, rows)
  claim every carton: Measurements {
    every pallet: Measurements {
      stays_on_pallet(result, carton, pallet) == stays_on_pallet(rows, carton, pallet)
    }
  }

  rows.reversed()
}

// ## For claims

spec fn has_size_of(carton: Measurements, it: PlacedCarton) -> Bool {
  match it.lay {
    :lengthwise => it.area.length == carton.length and it.area.width == carton.width
    :crosswise => it.area.length == carton.width and it.area.width == carton.length
  }
}

spec fn is_on(pallet: Measurements, it: Rect) -> Bool {
  it.x >= 0 and it.y >= 0 and it.x + it.length <= pallet.length and it.y + it.width <= pallet.width
}

spec fn are_apart(a: Rect, b: Rect) -> Bool {
  a.x + a.length <= b.x or b.x + b.length <= a.x or a.y + a.width <= b.y or b.y + b.width <= a.y
}
