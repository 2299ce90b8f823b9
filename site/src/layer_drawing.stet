// A layer, seen from above and to scale. The drawing's units are millimeters.
import ../../share/measures { Measurements, mm }
import ../../share/stacking { Lay, Row }
import ./placing { Rect }

// With `has_dimensions`, the pallet's length and width are written beside it.
pub view LayerDrawing(
  rows: [Row],
  carton: Measurements,
  pallet: Measurements,
  has_dimensions: Bool = false,
) {
  deck = placing.deck(pallet)
  placed = placing.place(rows, carton, pallet)
  bounds = bounds_of(deck, placed)
  unit = max(bounds.length, bounds.width).ceil_div(40)
  margin = if has_dimensions { 3 * unit } else { unit }

  <svg
    class="layer"
    role="img"
    aria-label="A layer of {rows_in_words(rows)}"
    viewBox="{bounds.x - margin} {bounds.y - margin} {bounds.length + margin + unit} {bounds.width + margin + unit}"
  >
    <rect class="deck" width={deck.length} height={deck.width}/>
    for i, row in placed key i {
      for j, area in row.cartons() key j {
        <Carton area={area} lay={row.lay} is_over={not deck.contains(area)}/>
      }
    }
    <rect class="edge" width={deck.length} height={deck.width}/>
    if has_dimensions {
      <g font-size={unit * 7 / 5} text-anchor="middle">
        <text x={deck.length / 2} y={bounds.y - unit}>{mm(deck.length)}</text>
        <text transform="translate({bounds.x - unit} {deck.width / 2}) rotate(-90)">
          {mm(deck.width)}
        </text>
      </g>
    }
  </svg>
}

// The tape runs along the carton's length, which shows how even a nearly square one is laid.
view Carton(area: Rect, lay: Lay, is_over: Bool) {
  <g class="carton {lay.name}" class.over={is_over}>
    <rect x={area.x} y={area.y} width={area.length} height={area.width}/>
    match lay {
      :lengthwise => <path d="M{area.x} {area.y + area.width / 2}h{area.length}"/>
      :crosswise => <path d="M{area.x + area.length / 2} {area.y}v{area.width}"/>
    }
  </g>
}

pub fn bounds_of(deck: Rect, placed: [placing.PlacedRow]) -> Rect {
  var bounds = deck
  for row in placed { bounds = bounds.joined(row.area) }
  bounds
}

pub fn rows_in_words(rows: [Row]) -> Text {
  rows.map(row => "{row.count} {row.lay.name}").join(", then ")
}
