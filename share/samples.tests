// Short ways to write measurements and rows, for the tests of both the server and the page.
import ./measures { Measurements, Weight }
import ./stacking { Lay, Row, Rows, Tower }

// A Euro pallet, in a tower that takes 1,800 mm and 1,000 kg.
pub fn euro_tower() -> Tower {
  pallet = Measurements { length: 1_200, width: 800, height: 144, weight: 25 }
  Tower { pallet, max_height: 1_800, max_weight: 1_000 }
}

pub fn box(length: Int, width: Int, height: Int, weight: Weight) -> Measurements {
  Measurements { length, width, height, weight }
}

// Reads rows that are written as in "3L 4C", for three lengthwise and then four crosswise.
pub fn rows_of(text: Str) -> Rows {
  var rows = List<Row>()
  for word in text.words() {
    count = word[..word.size - 1].to_int() else panic("a row begins with its count")
    lay: Lay = if word.ends_with("L") { :lengthwise } else { :crosswise }
    rows.push(Row { id: rows.size, lay, count })
  }

  rows
}
