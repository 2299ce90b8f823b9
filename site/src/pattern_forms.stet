// Describing a new pattern, and editing one. Both draw and check the layer as it's typed.
import drafts
import editing { Draft }
import router
import ../../share/direction { isolated }
import ../../share/measures { Measurements }
import ../../share/stacking { Tower, TowerLimits }
import ../../src/cartons { CartonDetails }
import ../../src/kinds { ShownKind }
import ../../src/limits
import ../../src/patterns { PatternDetails }
import ../../src/sheets
import ./figures { CartonFacts, Figures, KindFacts }
import ./form_parts { Field }
import ./layer_drawing { LayerDrawing }
import ./layout { Shell }
import ./review_views { WhySentBack }
import ./row_editor { RowEditor }
import ./stack_drawing { StackDrawing }
import ./suggestions { Suggestions }
import ./typed { Typed }

// A kind that the form can offer, with what a pattern on it is checked against.
data KindChoice { kind: ShownKind, tower: Tower }

fn kind_choices(all: [ShownKind], tower_limits: TowerLimits?) -> List<KindChoice> {
  all.filter_map(kind => KindChoice {
    kind,
    tower: try tower_limits?.around(kind.details.measurements),
  })
}

fn with_id(choices: [KindChoice], id: Int?) -> KindChoice? {
  choices.first_where(it => it.kind.id == id)
}

// `like` is the id of a pattern to start from, and `kind` that of a kind to start on.
view NewPattern(
  id: Text,
  like: Text = "",
  kind: Int? = none,
) at "/cartons/{id}/new-pattern" in Shell {
  live carton = await Server.cartons.get(id)
  live others = await Server.sheets.for_carton(id)
  live tower_limits = await Server.limits.current()
  live all_kinds = await Server.kinds.list()
  live choices = kind_choices(@all_kinds, @tower_limits)
  live in_use = @choices.filter(it => not it.kind.is_retired)
  live original = @others.first_where(sheet => sheet.id == like)?.details

  <Heading title="New pattern" carton={@carton.details}/>
  if (with_id(@in_use, @original?.kind_id else kind) else @in_use.first()) is some(start) {
    <NewPatternForm carton={@carton} choices={@choices} start={start} original={@original}/>
  } else {
    <p class="alert warning">
      "A supervisor has to set the tower's limits and add a kind of pallet first."
    </p>
  }
}

view NewPatternForm(
  carton: cartons.ShownCarton,
  choices: [KindChoice],
  start: KindChoice,
  original: PatternDetails?,
) {
  var draft = Draft<PatternDetails>.blank().preset((edit new) => {
    first_row =
      suggestions.full_row(0, :lengthwise, carton.details.measurements, start.tower.pallet)
    new.kind_id.set(start.kind.id)
    new.rows.set(copy (original?.rows else [first_row]))
    new.is_interlocked.set(original?.is_interlocked else false)
    new.note.set(original?.note else "")
  })

  <form
    class="workbench"
    edits={edit @draft}
    key={carton.id}
    on.submit={
      id = await Server.patterns.add(carton.id, form)
      form.reset()
      router.push("/patterns/{id}")
    }
  >
    <div class="card stack">
      <drafts.Autosave name="pattern"/>
      <PatternFields
        draft={edit @draft}
        carton={carton.details.measurements}
        choices={choices}
        on.cancel={router.push("/cartons/{carton.id}")}
      />
    </div>
    <Preview draft={edit @draft} carton={carton.details.measurements} choices={choices}/>
  </form>
}

view EditPattern(id: Text) at "/patterns/{id}/edit" in Shell {
  live sheet = await Server.sheets.get(id)
  live all_kinds = await Server.kinds.list()
  live choices = kind_choices(@all_kinds, @sheet.tower.limits())
  var draft = Draft.of(@sheet.details)

  <Heading title="Edit {isolated(@sheet.details.name)}" carton={@sheet.carton}/>
  if @sheet.status is :approved(_, _) {
    <p class="alert warning">
      if @sheet.may_edit {
        "This pattern is approved. If you change it, it has to be approved again."
      } else {
        "This pattern is approved, so only a supervisor can change it. You can copy it."
      }
    </p>
  } else if @sheet.status is :lapsed(_, _, _, _) and not @sheet.may_edit {
    <p class="alert warning">
      "This pattern was approved, so only a supervisor can change it. You can copy it."
    </p>
  } else if @sheet.status is :sent_back(_, _, _) | :reworked(_, _, _) {
    <p class="alert warning" role="status"><span><WhySentBack status={@sheet.status}/></span></p>
  }
  <form
    class="workbench"
    edits={edit @draft}
    key={id}
    on.submit={
      await Server.patterns.update(id, form)
      router.push("/patterns/{id}")
    }
  >
    <div class="card stack">
      <drafts.Autosave name="pattern"/>
      <PatternFields
        draft={edit @draft}
        carton={@sheet.carton.measurements}
        choices={@choices}
        saved_kind_id={@sheet.kind.id}
        on.cancel={router.push("/patterns/{id}")}
      />
    </div>
    <Preview draft={edit @draft} carton={@sheet.carton.measurements} choices={@choices}/>
  </form>
}

view Heading(title: Str, carton: CartonDetails) {
  <title>{title}</title>
  <header>
    <hgroup>
      <h1>{title}</h1><p><Typed text={carton.name}/> " · " <CartonFacts details={carton}/></p>
    </hgroup>
  </header>
}

view PatternFields(
  edit draft: Draft<PatternDetails>,
  carton: Measurements,
  choices: [KindChoice],
  saved_kind_id: Int? = none,
  on.cancel,
) {
  fn use_rows(rows: stacking.Rows) {
    @draft.rows.clear()
    for row in rows {
      @draft.rows.push(Draft.of(stacking.Row { ..row, id: row_editor.new_row_id() }))
    }
  }

  // A kind that's retired while it's chosen stays chosen, so that nothing is moved unnoticed.
  offered = choices.filter(it => {
    not it.kind.is_retired or it.kind.id == @draft.kind_id.value() or it.kind.id == saved_kind_id
  })

  <Field label="Pattern name" value={edit @draft.name} required autocomplete="off"/>
  <div>
    <label>
      "Kind of pallet"
      <select value={edit @draft.kind_id}>
        for it in offered key it.kind.id {
          <option value="{it.kind.id}">{figures.kind_name(it.kind)}</option>
        }
      </select>
    </label>
  </div>
  if with_id(choices, @draft.kind_id.value())?.tower is some(tower) {
    <Suggestions carton={carton} tower={tower} on.choose={use_rows(value)}/>
    <RowEditor draft={edit @draft} carton={carton} pallet={tower.pallet}/>
    if @draft.rows.value() is some(rows) {
      <div class="near-preview">
        <LayerDrawing rows={rows} carton={carton} pallet={tower.pallet}/>
      </div>
    }
  }
  <label>
    <input type="checkbox" checked={edit @draft.is_interlocked}/>
    "Turn every second layer half way round"
  </label>
  <div>
    <label>"Note for packers" <textarea dir="auto" value={edit @draft.note}></textarea></label>
  </div>
  <div class="row">
    <button
      type="button"
      class="end"
      on.click={
        form.reset()
        on.cancel()
      }
    >
      "Cancel"
    </button>
    <button class="primary">"Save pattern"</button>
  </div>
}

view Preview(edit draft: Draft<PatternDetails>, carton: Measurements, choices: [KindChoice]) {
  chosen = with_id(choices, @draft.kind_id.value()) else return
  tower = chosen.tower

  <aside class="card stack" aria-label="Preview">
    <KindFacts kind={chosen.kind}/>
    if @draft.rows.value() is some(rows) {
      <LayerDrawing rows={rows} carton={carton} pallet={tower.pallet} has_dimensions/>
      fit = stacking.fit(rows, carton, tower)
      <div class="preview-load">
        <Figures fit={fit} tower={tower}/>
        <StackDrawing
          rows={rows}
          is_interlocked={@draft.is_interlocked.value() else false}
          carton={carton}
          tower={tower}
          fit={fit}
        />
      </div>
    } else {
      <p class="empty">"Give each row from 1 to {stacking.max_in_row} cartons to see the layer."</p>
    }
  </aside>
}
