// The tower's limits, which everyone can read and a supervisor can set.
import editing { Draft }
import widgets/toasts
import ../../share/measures { Measurements, kg, mm }
import ../../share/stacking { Tower }
import ../../src/account
import ../../src/kinds
import ../../src/limits
import ./form_parts { Field, MeasurementFields }
import ./kinds_table { KindsTable }
import ./layout { Shell }
import ./previews { LimitsPreview }

view TowerScreen() at "/tower" in Shell {
  live tower = await Server.limits.current()
  live all_kinds = await Server.kinds.list()
  live is_supervisor = await Server.account.is_supervisor()

  <title>"Tower limits"</title>
  <header>
    <hgroup>
      <h1>"Tower limits"</h1>
      <p>"The tower rejects a pallet that's too tall, too heavy or loaded over the edge."</p>
    </hgroup>
  </header>
  if @tower is some(tower) {
    <LimitFigures tower={tower}/>
  } else {
    <p class="alert warning">
      "A supervisor has to set the limits before any pattern can be added."
    </p>
  }
  if @is_supervisor { <TowerForm tower={@tower}/> }
  <KindsTable all={@all_kinds} is_supervisor={@is_supervisor}/>
}

view LimitFigures(tower: Tower) {
  pallet = tower.pallet

  <dl class="stats">
    <div>
      <dt>"Height limit"</dt>
      <dd>{mm(tower.max_height)}</dd>
      <dd>"Leaves {mm(tower.max_height - pallet.height)} for cartons"</dd>
    </div>
    <div>
      <dt>"Weight limit"</dt>
      <dd>{kg(tower.max_weight.units)}</dd>
      <dd>"Leaves {kg(tower.max_weight.units - pallet.grams())} for cartons"</dd>
    </div>
    <div>
      <dt>"Pallet"</dt>
      <dd>"{pallet.length.with_commas()} × {mm(pallet.width)}"</dd>
      <dd>"{mm(pallet.height)} tall and {kg(pallet.grams())} when empty"</dd>
    </div>
  </dl>
}

type CommonPallet = euro | industrial | american

table CommonPallet.label(self) -> Str {
  :euro       => "Euro"
  :industrial => "Industrial"
  :american   => "48 × 40 inch"
}

table CommonPallet.measurements(self) -> Measurements {
  :euro       => Measurements { length: 1_200, width: 800, height: 144, weight: 25 }
  :industrial => Measurements { length: 1_200, width: 1_000, height: 162, weight: 35 }
  :american   => Measurements { length: 1_219, width: 1_016, height: 141, weight: 22 }
}

view TowerForm(tower: Tower?) {
  var draft = Draft.of(tower)

  <div class="workbench">
    <form
      class="card"
      edits={edit @draft}
      key="tower"
      on.submit={
        await Server.limits.set(form)
        toasts.show("The limits are saved, and every pattern is rechecked.", kind: :success)
      }
    >
      <h2>"The most that the tower takes, with the pallet"</h2>
      <div class="field-grid">
        <Field
          label="Height limit (mm)"
          inputmode="numeric"
          value={edit @draft.max_height}
          required
        />
        <Field
          label="Weight limit (kg)"
          inputmode="decimal"
          value={edit @draft.max_weight}
          required
        />
      </div>
      <h2>"The empty pallet"</h2>
      <MeasurementFields draft={edit @draft.pallet}/>
      <div class="row">
        <span class="muted">"Fill in a typical one:"</span>
        for common in CommonPallet.all {
          <button type="button" class="small" on.click={@draft.pallet.set(common.measurements())}>
            {common.label()}
          </button>
        }
      </div>
      <footer><button class="primary">"Save limits"</button></footer>
    </form>
    if tower is not none {
      <aside class="card stack">
        <h2>"What would change"</h2>
        if @draft.value() is some(typed) and tower != typed {
          <LimitsPreview typed={typed}/>
        } else {
          <p class="muted">
            "Enter new limits to see what they'd do to each carton, before you save."
          </p>
        }
      </aside>
    }
  </div>
}
