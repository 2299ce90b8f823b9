// The whole load, seen from a corner, under a dashed outline of the height limit.
import ../../share/measures { Measurements, mm }
import ../../share/stacking { Fit, Row, Tower }
import ./figures
import ./placing { Rect }

// A load of hundreds of thin layers would be slow to draw, and would show nothing.
const most_rows_drawn = 600

pub view StackDrawing(
  rows: [Row],
  is_interlocked: Bool,
  carton: Measurements,
  tower: Tower,
  fit: Fit,
) {
  if not fit.passes() or fit.layers * rows.size > most_rows_drawn { return }

  deck = placing.deck(tower.pallet)
  odd = placing.place(rows, carton, tower.pallet)
  even = if is_interlocked {
    placing.place(placing.turned(rows), carton, tower.pallet)
  } else {
    copy odd
  }

  (left, right) = (project(0, deck.width, 0).0, project(deck.length, 0, 0).0)
  (top, bottom) = (-tower.max_height, project(deck.length, deck.width, 0).1)
  unit = max(right - left, bottom - top).ceil_div(40)

  <svg
    class="load"
    role="img"
    aria-label="A pallet with {figures.breakdown(fit)}"
    viewBox="{left - unit} {top - 3 * unit} {right - left + 2 * unit} {bottom - top + 4 * unit}"
  >
    <path class="limit" d={corner_posts(deck, tower.max_height)}/>
    <Pallet deck={deck} height={tower.pallet.height}/>
    // Each block is drawn over those that are behind it or below it.
    for layer in 0..fit.layers {
      base = tower.pallet.height + layer * carton.height
      <g class="tier">
        for i, row in if layer % 2 == 0 { odd } else { even } key i {
          <g class={row.lay.name}>
            <Block area={row.area} bottom={base} top={base + carton.height} parts={row.count}/>
          </g>
        }
      </g>
    }
    <path class="limit" d={top_face(deck, tower.max_height)}/>
    <text x={(left + right) / 2} y={top - unit} font-size={2 * unit} text-anchor="middle">
      "Limit {mm(tower.max_height)}"
    </text>
  </svg>
}

// Three runners, and the deck on them.
view Pallet(deck: Rect, height: Int) {
  (runner_width, underside) = (deck.width / 8, height * 3 / 4)

  <g class="wood">
    for i in 0..3 {
      runner = Rect { ..deck, y: i * (deck.width - runner_width) / 2, width: runner_width }
      <Block area={runner} bottom={0} top={underside}/>
    }
    <Block area={deck} bottom={underside} top={height}/>
  </g>
}

// A box's three visible faces, with seams that cut it into `parts` along the pallet's length.
view Block(area: Rect, bottom: Int, top: Int, parts: stacking.RowCount = 1) {
  (x, y, end_x, end_y) = (area.x, area.y, area.end_x(), area.end_y())
  front = [(x, end_y, top), (end_x, end_y, top), (end_x, end_y, bottom), (x, end_y, bottom)]
  end = [(end_x, y, top), (end_x, end_y, top), (end_x, end_y, bottom), (end_x, y, bottom)]
  seams = List.filled_by(parts - 1, i => {
    at = x + (i + 1) * area.length / parts
    line([(at, y, top), (at, end_y, top), (at, end_y, bottom)])
  })

  <path class="top" d={top_face(area, top)}/>
  <path class="front" d="{line(front)}Z"/>
  <path class="side" d="{line(end)}Z"/>
  <path class="seams" d={seams.join("")}/>
}

fn top_face(area: Rect, z: Int) -> Text {
  (x, y, end_x, end_y) = (area.x, area.y, area.end_x(), area.end_y())
  "{line([(x, y, z), (end_x, y, z), (end_x, end_y, z), (x, end_y, z)])}Z"
}

fn corner_posts(deck: Rect, height: Int) -> Text {
  corners = [(0, 0), (deck.length, 0), (0, deck.width)]
  corners.map(((x, y)) => line([(x, y, 0), (x, y, height)])).join("")
}

// An SVG path through these points, each of which is along, across and above the pallet's corner.
fn line(points: [(Int, Int, Int)]) -> Text {
  flat = points.map(((x, y, z)) => project(x, y, z))
  "M{flat.map(((right, down)) => "{right} {down}").join("L")}"
}

fn project(x: Int, y: Int, z: Int) -> (Int, Int) { ((x - y) * 7 / 8, (x + y) * 3 / 10 - z) }
