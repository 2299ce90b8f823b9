// The tower's limits and the kinds of pallet, which everyone can read and a supervisor can change.
import editing { Draft }
import widgets/toasts
import ../../share/measures { kg, mm }
import ../../share/stacking { TowerLimits }
import ../../src/account
import ../../src/kinds { ShownKind }
import ../../src/limits
import ./form_parts { Field }
import ./kinds_table { KindsTable }
import ./layout { Shell }
import ./previews { LimitsPreview }

view TowerScreen() at "/tower" in Shell {
  live tower_limits = await Server.limits.current()
  live all_kinds = await Server.kinds.list()
  live is_supervisor = await Server.account.is_supervisor()

  <title>"Tower limits"</title>
  <header>
    <hgroup>
      <h1>"Tower limits"</h1>
      <p>"The tower rejects a pallet that's too tall, too heavy or loaded over the edge."</p>
    </hgroup>
  </header>
  if @tower_limits is some(tower_limits) {
    <LimitFigures tower_limits={tower_limits}/>
  } else {
    <p class="alert warning">
      "A supervisor has to set the limits before any pattern can be added."
    </p>
  }
  if @is_supervisor {
    <LimitsForm tower_limits={@tower_limits} all_kinds={@all_kinds}/>
  }
  <KindsTable all={@all_kinds} tower_limits={@tower_limits} is_supervisor={@is_supervisor}/>
}

view LimitFigures(tower_limits: TowerLimits) {
  <dl class="stats">
    <div>
      <dt>"Height limit"</dt><dd>{mm(tower_limits.max_height)}</dd><dd>"With the pallet"</dd>
    </div>
    <div>
      <dt>"Weight limit"</dt><dd>{kg(tower_limits.max_weight.units)}</dd><dd>"With the pallet"</dd>
    </div>
  </dl>
}

view LimitsForm(tower_limits: TowerLimits?, all_kinds: [ShownKind]) {
  var draft = Draft.of(tower_limits)

  <div class="workbench">
    <form
      class="card"
      edits={edit @draft}
      key="tower"
      on.submit={
        await Server.limits.set(form)
        toasts.show("The limits are saved, and every pattern is rechecked.", kind: :success)
      }
    >
      <h2>"The most that the tower takes, with the pallet"</h2>
      <div class="field-grid">
        <Field
          label="Height limit (mm)"
          inputmode="numeric"
          value={edit @draft.max_height}
          required
        />
        <Field
          label="Weight limit (kg)"
          inputmode="decimal"
          value={edit @draft.max_weight}
          required
        />
      </div>
      <footer><button class="primary">"Save limits"</button></footer>
    </form>
    if tower_limits is not none {
      <aside class="card stack">
        <h2>"What would change"</h2>
        if @draft.value() is some(typed) and tower_limits != typed {
          clashes =
            all_kinds.filter_map(it => typed.clash(it.details.name, it.details.measurements))
          if clashes.first() is some(problem) {
            <p class="danger">{problem}</p>
          } else {
            <LimitsPreview typed={typed}/>
          }
        } else {
          <p class="muted">
            "Enter new limits to see what they'd do to each carton, before you save."
          </p>
        }
      </aside>
    }
  </div>
}
