// A pattern in full, and as a card among others.
import icons { Icon }
import ../../share/stacking
import ../../src/sheets { Sheet }
import ./figures { Figures, KindFacts }
import ./layer_drawing { LayerDrawing, rows_in_words }
import ./placing
import ./review_views { StatusBadge }
import ./stack_drawing { StackDrawing }
import ./typed { Typed }

// All that a packer needs to build the pallet.
pub view Plan(sheet: Sheet) {
  <KindFacts kind={sheet.kind}/>
  <div class="plan">
    <Layers sheet={sheet}/>
    <StackDrawing
      rows={sheet.details.rows}
      is_interlocked={sheet.details.is_interlocked}
      carton={sheet.carton.measurements}
      tower={sheet.tower}
      fit={sheet.fit}
    />
    <Figures fit={sheet.fit} tower={sheet.tower}/>
  </div>
  if not sheet.details.note.is_blank() {
    <p class="alert note">{sheet.details.note}</p>
  }
}

view Layers(sheet: Sheet) {
  rows = sheet.details.rows

  <div class="layers">
    if sheet.details.is_interlocked and sheet.fit.layers > 1 {
      <Layer title="Odd layers" rows={rows} sheet={sheet}/>
      <Layer title="Even layers" rows={placing.turned(rows)} sheet={sheet}/>
    } else {
      <Layer title="Every layer" rows={rows} sheet={sheet}/>
    }
  </div>
}

view Layer(title: Str, rows: [stacking.Row], sheet: Sheet) {
  <figure>
    <LayerDrawing
      rows={rows}
      carton={sheet.carton.measurements}
      pallet={sheet.tower.pallet}
      has_dimensions
    />
    <figcaption><strong>{title}</strong> " {rows_in_words(rows)}"</figcaption>
  </figure>
}

pub view PatternCard(sheet: Sheet) {
  <li class="card pattern-card">
    <LayerDrawing
      rows={sheet.details.rows}
      carton={sheet.carton.measurements}
      pallet={sheet.tower.pallet}
    />
    <h3><a href="/patterns/{sheet.id}"><Typed text={sheet.details.name}/></a></h3>
    <small class="muted">"On " <Typed text={sheet.kind.details.name}/></small>
    if figures.problem(sheet.fit) is some(problem) {
      <p class="danger">{problem}</p>
    } else {
      <p>
        <strong>{figures.carton_count(sheet.fit.cartons())}</strong>
        <span class="muted">" in {figures.breakdown(sheet.fit)}"</span>
      </p>
    }
    <div><StatusBadge sheet={sheet}/></div>
  </li>
}

// The printout has just the carton and its plan, to pin up where the pallets are built.
pub view PrintButton() {
  <button class="ghost" on.click={Window.print()}><Icon name={icons.printer}/>"Print"</button>
}
