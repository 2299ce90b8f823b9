import ./samples { box, euro_tower, rows_of }

test "height limits a light carton, and the pallet's own height counts" {
  // Seven layers are 1,750 mm, which would be within the limit without the pallet.
  found = fit(rows_of("4C 4C"), box(400, 300, 250, 12.5), euro_tower())
  expect (found.per_layer, found.layers, found.cartons()) == (8, 6, 48)
  expect (found.layers_by_height, found.layers_by_weight) == (6, 9)
  expect (found.height, found.grams) == (1_644, 625_000) and found.passes()
}

test "weight limits a heavy carton, and the pallet's own weight counts" {
  // Five layers are 1,000 kg, which would be within the limit without the pallet.
  found = fit(rows_of("4C 4C"), box(400, 300, 250, 25), euro_tower())
  expect (found.layers, found.height, found.grams) == (4, 1_144, 825_000)
}

test "a load may just meet a limit, but not pass it by a millimeter or a gram" {
  (rows, tower) = (rows_of("4C 4C"), euro_tower())
  expect fit(rows, box(400, 300, 276, 1), tower).layers == 6
  expect fit(rows, box(400, 300, 276, 1), Tower { ..tower, max_height: 1_799 }).layers == 5
  expect fit(rows, box(400, 300, 100, 24.375), tower).layers == 5
  expect fit(rows, box(400, 300, 100, 24.375), Tower { ..tower, max_weight: 999.999 }).layers == 4
}

test "a layer overhangs if its longest row, or all its rows together, pass the pallet's edge" {
  overhang_of("3L 4C", 400, 300, length: 0, width: 0)
  overhang_of("4C 4C", 400, 301, length: 4, width: 0)
  overhang_of("2L 4L", 400, 300, length: 400, width: 0)
  overhang_of("3L 3L 3L", 400, 300, length: 0, width: 100)
}

fn overhang_of(rows: Str, carton_length: Int, carton_width: Int, length: Int = 0, width: Int = 0) {
  found = fit(rows_of(rows), box(carton_length, carton_width, 250, 1), euro_tower())
  expect (found.length_overhang, found.width_overhang) == (length, width)
  expect found.passes() == (length == 0 and width == 0)
}

test "a pattern with no room for one layer doesn't pass" {
  found =
    fit(rows_of("4C 4C"), each(box(400, 300, 1_657, 1), box(400, 300, 250, 122)), euro_tower())
  expect found.layers == 0 and not found.overhangs() and not found.passes()
}

test "the layer count is what stacking one layer at a time gives" (
  count: RowCount,
  carton: Measurements,
  tower: Tower,
) {
  var layers = 0, height: Int = tower.pallet.height, grams = tower.pallet.weight.units
  loop {
    height += carton.height
    grams += count * carton.weight.units
    if height > tower.max_height or grams > tower.max_weight.units { break }
    layers += 1
  }

  expect fit(rows_of("{count}L"), carton, tower).layers == layers
}
