// The rows of a layer, to add, turn, count and drag into order.
import editing { Draft }
import icons { Icon }
import extra/sortable { Sortable }
import ../../share/measures { Measurements }
import ../../share/stacking { Lay, Row, max_rows }
import ../../src/patterns { PatternDetails }
import ./suggestions { full_row }

// Ids are random, so that two people who add a row to one pattern don't give theirs the same id.
pub fn new_row_id() -> Int { Random.below(1 << 50) }

data Slot { id: Int, index: Int }

pub view RowEditor(edit draft: Draft<PatternDetails>, carton: Measurements, pallet: Measurements) {
  live slots = List.filled_by(@draft.rows.size, index => Slot {
    id: @draft.rows[index].id.value() else 0,
    index,
  })

  fn move_row(move: sortable.Move<Int>) {
    row = @draft.rows.remove(move.from.index)
    @draft.rows.insert(move.to.index, row)
  }

  <fieldset>
    <legend>"Rows, from the top of the drawing down"</legend>
    <Sortable
      items={@slots}
      id={slot => slot.id}
      name={slot => "Row {slot.index + 1}"}
      label="Rows"
      by_handle_only
      on.move={move_row(value)}
    >
      view row(slot) {
        if slot.index < @draft.rows.size {
          <RowFields
            row={edit @draft.rows[slot.index]}
            number={slot.index + 1}
            is_only={@slots.size == 1}
            on.remove={@draft.rows.retain(other => other.id.value() != slot.id)}
          />
        }
      }
    </Sortable>
    <div class="row">
      for lay in Lay.all {
        <button
          type="button"
          class="small"
          aria-label="Add a {lay.name} row"
          disabled={@slots.size >= max_rows}
          on.click={@draft.rows.push(Draft.of(full_row(new_row_id(), lay, carton, pallet)))}
        >
          <Icon name={icons.plus}/>
          "Add a {lay.name} row"
        </button>
      }
    </div>
    <small>
      "Each row runs along the pallet's length. So does a carton that's laid lengthwise."
    </small>
  </fieldset>
}

view RowFields(edit row: Draft<Row>, number: Int, is_only: Bool, on.remove) {
  <div class="row-fields">
    <div>
      <input type="number" aria-label="Cartons in row {number}" value={edit @row.count} required/>
    </div>
    <select aria-label="How row {number} is laid" value={edit @row.lay}>
      for lay in Lay.all { <option value={lay.name}>{lay.name}</option> }
    </select>
    <button
      type="button"
      class="ghost icon"
      aria-label="Remove row {number}"
      disabled={is_only}
      on.click={on.remove()}
    >
      <Icon name={icons.x}/>
    </button>
  </div>
}
