// Sizes and weights. They're exact, so that a load that just meets a limit is never rounded over
// it.

// The upper bounds are far beyond any pallet, and are only there to catch a slip of the finger.
pub type Millimeters = Int where 1 <= it <= 10_000, "Enter whole millimeters, from 1 to 10,000."

pub type Kilograms = Decimal(3)
pub type Weight = Kilograms where 0.001 <= it <= 10_000, "Enter a weight from 0.001 to 10,000 kg."

// The outside of a packed carton, or of an empty pallet.
pub data Measurements {
  length: Millimeters,
  width: Millimeters,
  height: Millimeters,
  weight: Weight,
}

pub fn Measurements.grams(self) -> Int { @weight.units }

// The top of a pallet, which is all of it that an approval depends on.
pub data Deck { length: Millimeters, width: Millimeters }

pub fn Measurements.deck(self) -> Deck { Deck { length: @length, width: @width } }

pub fn Measurements.size_text(self) -> Text {
  "{@length.with_commas()} × {@width.with_commas()} × {mm(@height)}"
}

// Says what a correction changed, as in "height 250 mm → 260 mm, weight 12 kg → 12.5 kg".
pub fn differences(was: Measurements, now: Measurements) -> Text {
  parts = [
    ("length", mm(was.length), mm(now.length)),
    ("width", mm(was.width), mm(now.width)),
    ("height", mm(was.height), mm(now.height)),
    ("weight", kg(was.grams()), kg(now.grams())),
  ]

  parts.filter(it => it.1 != it.2).map(((name, from, to)) => "{name} {from} → {to}").join(", ")
}

pub fn mm(millimeters: Int) -> Text { "{millimeters.with_commas()} mm" }

// Writes a number of grams in kilograms, with no more decimals than it needs.
pub fn kg(grams: Int) -> Text {
  var decimals = (grams % 1_000).zero_pad(3)
  while decimals.ends_with("0") { decimals.truncate(decimals.size - 1) }
  point = if decimals.is_empty() { "" } else { "." }
  "{(grams / 1_000).with_commas()}{point}{decimals} kg"
}

expect kg(0) == "0 kg" and kg(5) == "0.005 kg" and kg(12_500) == "12.5 kg"
expect kg(1_000_000) == "1,000 kg" and kg(10_050) == "10.05 kg"
