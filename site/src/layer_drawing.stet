// A layer, seen from above and to scale. The drawing's units are millimeters.
import ../../share/measures { Measurements, mm }
import ../../share/stacking { Lay, Row }
import ./placing { Rect }

// With `has_dimensions`, the pallet's length and width are written beside it.
pub view LayerDrawing(
  rows: [Row],
  carton: Measurements,
  pallet: Measurements,
  has_dimensions: Bool = false,
) {
  deck = placing.deck(pallet)
  placed = placing.lay_out(rows, carton, pallet)
  bounds = bounds_of(deck, placed)
  unit = max(bounds.length, bounds.width).ceil_div(40)
  margin = if has_dimensions { 4 * unit } else { unit }

  <svg
    class="layer"
    role="img"
    aria-label="A layer of {rows_in_words(rows)}"
    viewBox="{bounds.x - margin} {bounds.y - margin} {bounds.length + margin + unit} {bounds.width + margin + unit}"
  >
    <rect class="deck" width={deck.length} height={deck.width}/>
    for i, it in placed key i {
      <Carton area={it.area} lay={it.lay} is_over={it.is_over}/>
    }
    <rect class="edge" width={deck.length} height={deck.width}/>
    if has_dimensions {
      <g font-size={unit * 9 / 5} text-anchor="middle">
        <text x={deck.length / 2} y={bounds.y - unit}>{mm(deck.length)}</text>
        <text transform="translate({bounds.x - unit} {deck.width / 2}) rotate(-90)">
          {mm(deck.width)}
        </text>
      </g>
    }
  </svg>
}

// The tape runs along the carton's length, which shows how even a nearly square one is laid.
view Carton(area: Rect, lay: Lay, is_over: Bool) {
  (x, y, length, width) = (area.x, area.y, area.length, area.width)
  tape = match lay {
    :lengthwise => "M{x + length / 8} {y + width / 2}h{length * 3 / 4}"
    :crosswise => "M{x + length / 2} {y + width / 8}v{width * 3 / 4}"
  }

  <g class="carton {lay.name}" class.over={is_over}>
    <rect x={x} y={y} width={length} height={width}/>
    <path d={tape} stroke-width={min(length, width) / 8}/>
  </g>
}

fn bounds_of(deck: Rect, placed: [placing.PlacedCarton]) -> Rect {
  var bounds = deck
  for it in placed { bounds = bounds.joined(it.area) }
  bounds
}

// Rows that repeat are counted, as in "5 crosswise, then 2 rows of 3 lengthwise".
pub fn rows_in_words(rows: [Row]) -> Text {
  var runs = List<(Text, Int)>()
  for row in rows {
    words = "{row.count} {row.lay.name}"
    if runs.last()?.0 == words { runs[runs.size - 1].1 += 1 } else { runs.push((words, 1)) }
  }

  runs
    .map(((words, times)) => if times == 1 { words } else { "{times} rows of {words}" })
    .join(", then ")
}
