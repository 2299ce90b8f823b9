// Describing a new pattern, and editing one. Both draw and check the layer as it's typed.
import drafts
import editing { Draft }
import router
import ../../share/measures { Measurements }
import ../../share/stacking { Tower }
import ../../src/cartons { CartonDetails }
import ../../src/kinds
import ../../src/limits
import ../../src/patterns { PatternDetails }
import ../../src/sheets
import ./carton_screen { CartonFacts }
import ./figures { Figures }
import ./form_parts { Field }
import ./layer_drawing { LayerDrawing }
import ./layout { Shell }
import ./review_views { WhySentBack }
import ./row_editor { RowEditor }
import ./stack_drawing { StackDrawing }
import ./suggestions { Suggestions }

// `like` is the id of a pattern to start from.
view NewPattern(id: Text, like: Text = "") at "/cartons/{id}/new-pattern" in Shell {
  live carton = await Server.cartons.get(id)
  live others = await Server.sheets.for_carton(id)
  live tower_limits = await Server.limits.current()
  live all_kinds = await Server.kinds.list()

  <Heading title="New pattern" carton={@carton.details}/>
  if @all_kinds.first() is some(kind)
      and @tower_limits?.around(kind.details.measurements) is some(tower) {
    original = @others.first_where(sheet => sheet.id == like)?.details
    <NewPatternForm carton={@carton} tower={tower} original={original}/>
  } else {
    <p class="alert warning">
      "A supervisor has to set the tower's limits and add a kind of pallet first."
    </p>
  }
}

view NewPatternForm(carton: cartons.ShownCarton, tower: Tower, original: PatternDetails?) {
  var draft = Draft<PatternDetails>.blank().preset((edit new) => {
    first_row = suggestions.full_row(0, :lengthwise, carton.details.measurements, tower.pallet)
    new.rows.set(copy (original?.rows else [first_row]))
    new.is_interlocked.set(original?.is_interlocked else false)
    new.note.set(original?.note else "")
  })

  <form
    class="workbench"
    edits={edit @draft}
    key={carton.id}
    on.submit={
      id = await Server.patterns.add(carton.id, form)
      form.reset()
      router.push("/patterns/{id}")
    }
  >
    <div class="card stack">
      <drafts.Autosave name="pattern"/>
      <PatternFields
        draft={edit @draft}
        carton={carton.details.measurements}
        tower={tower}
        on.cancel={router.push("/cartons/{carton.id}")}
      />
    </div>
    <Preview draft={edit @draft} carton={carton.details.measurements} tower={tower}/>
  </form>
}

view EditPattern(id: Text) at "/patterns/{id}/edit" in Shell {
  live sheet = await Server.sheets.get(id)
  var draft = Draft.of(@sheet.details)

  <Heading title="Edit {@sheet.details.name}" carton={@sheet.carton}/>
  if @sheet.status is :approved(_, _) {
    <p class="alert warning">
      if @sheet.may_edit {
        "This pattern is approved. If you change it, it has to be approved again."
      } else {
        "This pattern is approved, so only a supervisor can change it. You can copy it."
      }
    </p>
  } else if @sheet.status is :lapsed(_, _, _) and not @sheet.may_edit {
    <p class="alert warning">
      "This pattern was approved, so only a supervisor can change it. You can copy it."
    </p>
  } else if @sheet.status is :sent_back(_, _, _) | :reworked(_, _, _) {
    <p class="alert warning" role="status"><WhySentBack status={@sheet.status}/></p>
  }
  <form
    class="workbench"
    edits={edit @draft}
    key={id}
    on.submit={
      await Server.patterns.update(id, form)
      router.push("/patterns/{id}")
    }
  >
    <div class="card stack">
      <drafts.Autosave name="pattern"/>
      <PatternFields
        draft={edit @draft}
        carton={@sheet.carton.measurements}
        tower={@sheet.tower}
        on.cancel={router.push("/patterns/{id}")}
      />
    </div>
    <Preview draft={edit @draft} carton={@sheet.carton.measurements} tower={@sheet.tower}/>
  </form>
}

view Heading(title: Str, carton: CartonDetails) {
  <title>{title}</title>
  <header>
    <hgroup><h1>{title}</h1><p>"{carton.name} · " <CartonFacts details={carton}/></p></hgroup>
  </header>
}

view PatternFields(
  edit draft: Draft<PatternDetails>,
  carton: Measurements,
  tower: Tower,
  on.cancel,
) {
  fn use_rows(rows: stacking.Rows) {
    @draft.rows.clear()
    for row in rows {
      @draft.rows.push(Draft.of(stacking.Row { ..row, id: row_editor.new_row_id() }))
    }
  }

  <Field label="Pattern name" value={edit @draft.name} required autocomplete="off"/>
  <Suggestions carton={carton} tower={tower} on.choose={use_rows(value)}/>
  <RowEditor draft={edit @draft} carton={carton} pallet={tower.pallet}/>
  if @draft.rows.value() is some(rows) {
    <div class="near-preview">
      <LayerDrawing rows={rows} carton={carton} pallet={tower.pallet}/>
    </div>
  }
  <label>
    <input type="checkbox" checked={edit @draft.is_interlocked}/>
    "Turn every second layer half way round"
  </label>
  <div>
    <label>"Note for packers" <textarea value={edit @draft.note}></textarea></label>
  </div>
  <div class="row">
    <button
      type="button"
      class="end"
      on.click={
        form.reset()
        on.cancel()
      }
    >
      "Cancel"
    </button>
    <button class="primary">"Save pattern"</button>
  </div>
}

view Preview(edit draft: Draft<PatternDetails>, carton: Measurements, tower: Tower) {
  <aside class="card stack" aria-label="Preview">
    if @draft.rows.value() is some(rows) {
      <LayerDrawing rows={rows} carton={carton} pallet={tower.pallet} has_dimensions/>
      fit = stacking.fit(rows, carton, tower)
      <div class="preview-load">
        <Figures fit={fit} tower={tower}/>
        <StackDrawing
          rows={rows}
          is_interlocked={@draft.is_interlocked.value() else false}
          carton={carton}
          tower={tower}
          fit={fit}
        />
      </div>
    } else {
      <p class="empty">"Give each row from 1 to {stacking.max_in_row} cartons to see the layer."</p>
    }
  </aside>
}
