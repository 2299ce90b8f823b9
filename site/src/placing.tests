import ../../share/stacking { RowCount, box, euro_tower, rows_of }

test "a layer is centered on the pallet" {
  placed = place(rows_of("2L 3C"), box(400, 300, 250, 1), euro_tower().pallet)
  expect placed.flat_map(row => row.cartons()).map(it => (it.x, it.y, it.length, it.width)) == [
    (200, 50, 400, 300),
    (600, 50, 400, 300),
    (150, 350, 300, 400),
    (450, 350, 300, 400),
    (750, 350, 300, 400),
  ]
}

type Side = Int where 100 <= it <= 500
type Few = Int where 1 <= it <= 6

test "a carton is drawn over the edge exactly when the check says that the layer overhangs" (
  first: (Lay, Few),
  others: List<(Lay, Few)>,
  length: Side,
  width: Side,
) {
  var rows: List<Row> = [Row { id: -1, lay: first.0, count: first.1 }]
  for id, other in others[..min(others.size, 3)] {
    rows.push(Row { id, lay: other.0, count: other.1 })
  }

  (carton, tower) = (box(length, width, 250, 1), euro_tower())
  found = stacking.fit(rows, carton, tower)
  drawn = place(rows, carton, tower.pallet).flat_map(row => row.cartons())
  expect drawn.size == found.per_layer
  expect drawn.any(it => not deck(tower.pallet).contains(it)) == found.overhangs()
}

test "an overhang of one millimeter is drawn over the edge" {
  (rows, carton) = each(("1L", box(1_201, 800, 9, 1)), ("1L", box(1_200, 801, 9, 1)))
  pallet = euro_tower().pallet
  expect not deck(pallet).contains(place(rows_of(rows), carton, pallet)[0].area)
}
