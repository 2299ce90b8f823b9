import ../../share/samples { box, euro_tower }

fn suggested(carton: Measurements) -> List<Text> {
  suggest(carton, euro_tower()).map(it => "{rows_in_words(it.rows)}: {it.fit.cartons()}")
}

test "the layers that hold the most come first, even if they're mixed" {
  expect suggested(box(320, 235, 290, 10)) == [
    "2 rows of 3 lengthwise, then 5 crosswise: 55",
    "2 rows of 5 crosswise: 50",
    "3 rows of 3 lengthwise: 45",
  ]
}

test "a carton that only fits one way gets one suggestion, and one that can't fit gets none" {
  expect suggested(box(1_000, 500, 800, 10)) == ["1 lengthwise: 2"]
  expect suggested(each(box(1_300, 500, 200, 10), box(400, 300, 1_700, 10))).is_empty()
}

test "a tiny carton's suggestions stay within what a pattern can have" {
  expect suggested(box(1, 1, 1, 0.001))[0] == "50 rows of 100 crosswise: 975000"
}
