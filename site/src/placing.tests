import ../../share/samples { box, euro_tower, rows_of }
import ../../share/stacking

test "a layer is centered on the pallet" {
  placed = lay_out(rows_of("2L 3C"), box(400, 300, 250, 1), euro_tower().pallet)
  expect placed.map(it => it.area).map(it => (it.x, it.y, it.length, it.width)) == [
    (200, 50, 400, 300),
    (600, 50, 400, 300),
    (150, 350, 300, 400),
    (450, 350, 300, 400),
    (750, 350, 300, 400),
  ]
}

type Side = Int where 100 <= it <= 500
type Few = Int where 1 <= it <= 6

test "a carton is drawn over the edge exactly when the check says that the layer overhangs" (
  first: (Lay, Few),
  others: List<(Lay, Few)>,
  length: Side,
  width: Side,
) {
  var rows: List<Row> = [Row { id: -1, lay: first.0, count: first.1 }]
  for id, other in others[..min(others.size, 3)] {
    rows.push(Row { id, lay: other.0, count: other.1 })
  }

  (carton, tower) = (box(length, width, 250, 1), euro_tower())
  found = stacking.fit(rows, carton, tower)
  drawn = lay_out(rows, carton, tower.pallet)
  expect drawn.size == found.per_layer
  expect drawn.any(it => it.is_over) == found.overhangs()
}

test "an overhang of one millimeter is drawn over the edge" {
  (rows, carton) = each(("1L", box(1_201, 800, 9, 1)), ("1L", box(1_200, 801, 9, 1)))
  pallet = euro_tower().pallet
  expect lay_out(rows_of(rows), carton, pallet)[0].is_over
}

test "a turned layer is the same one, seen from the opposite side" {
  (rows, carton, pallet) = (rows_of("2L 3C 1L"), box(400, 200, 250, 1), euro_tower().pallet)
  seen_from_behind = lay_out(rows, carton, pallet).reversed().map(it => {
    Rect { ..it.area, x: 1_200 - it.area.end_x(), y: 800 - it.area.end_y() }
  })

  expect lay_out(turned(rows), carton, pallet).map(it => it.area) == seen_from_behind
}
