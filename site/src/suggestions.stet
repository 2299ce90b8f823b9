// Layers for a packer to start from. They're checked and approved like any other pattern.
import ../../share/measures { Measurements }
import ../../share/stacking { Fit, Lay, Row, Rows, Tower, max_in_row, max_rows }
import ./figures { carton_count }
import ./layer_drawing { LayerDrawing, rows_in_words }

// A row with as many cartons as the pallet's length holds, or one if it doesn't hold any.
pub fn full_row(id: Int, lay: Lay, carton: Measurements, pallet: Measurements) -> Row {
  Row { id, lay, count: (pallet.length / lay.along(carton)).clamp(1, max_in_row) }
}

data Suggestion { rows: Rows, fit: Fit }

// Tries each number of lengthwise rows, with crosswise rows in the space that's left, and returns
// the three that hold the most. Only full rows are tried, so a sparser layer may suit a heavy
// carton.
fn suggest(carton: Measurements, tower: Tower) -> List<Suggestion> {
  // Nothing is suggested that the tower would reject.
  claim every it in result { stacking.fit(it.rows, carton, tower).passes() }

  var found = List<Suggestion>()
  for lengthwise in 0..=min(tower.pallet.width / carton.width, max_rows) {
    rows = Rows.of(filled_layer(lengthwise, carton, tower.pallet)) else continue
    fit = stacking.fit(rows, carton, tower)
    if fit.passes() { found.push(Suggestion { rows, fit }) }
  }

  found.sort_by(it => (-it.fit.cartons(), it.fit.layers))
  found.truncate(3)
  found
}

fn filled_layer(lengthwise: Int, carton: Measurements, pallet: Measurements) -> List<Row> {
  crosswise = (pallet.width - lengthwise * carton.width) / carton.length
  List.filled_by(min(lengthwise + crosswise, max_rows), id => {
    full_row(id, if id < lengthwise { :lengthwise } else { :crosswise }, carton, pallet)
  })
}

pub view Suggestions(carton: Measurements, tower: Tower, on.choose: Rows) {
  found = suggest(carton, tower)

  if found.is_empty() { return }

  <fieldset>
    <legend>"Start from a layer that fits"</legend>
    <div class="suggestions">
      for i, it in found key i {
        <button
          type="button"
          class="plain"
          aria-label="Use {rows_in_words(it.rows)}"
          on.click={on.choose(it.rows)}
        >
          <LayerDrawing rows={it.rows} carton={carton} pallet={tower.pallet}/>
          {carton_count(it.fit.cartons())}
        </button>
      }
    </div>
  </fieldset>
}
