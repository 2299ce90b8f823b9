// What a correction, a new limit or retiring a kind would do, shown before it's saved.
import ../../share/direction { isolated }
import ../../share/measures { Measurements }
import ../../share/stacking { Fit, TowerLimits }
import ../../src/effects
import ../../src/sheets { Sheet }
import ./figures { carton_count }
import ./layer_drawing { LayerDrawing }
import ./typed { Typed }

pub view CorrectionPreview(patterns: [Sheet], typed: Measurements) {
  lapsing = patterns.count(it => it.status is :approved(_, _) and it.carton.measurements != typed)

  if lapsing > 0 {
    <p class="alert warning">
      "{lapsing.with_noun("approved pattern", "approved patterns")} can't be recommended after this, "
      "until a supervisor has looked again."
    </p>
  }
  <ul class="list effects">
    for sheet in patterns {
      fit = stacking.fit(sheet.details.rows, typed, sheet.tower)
      <li>
        <LayerDrawing rows={sheet.details.rows} carton={typed} pallet={sheet.tower.pallet}/>
        <div>
          <strong><Typed text={sheet.details.name}/> " on {figures.kind_name(sheet.kind)}"</strong>
          <p class.danger={not fit.passes()}>{outcome(sheet.fit, fit)}</p>
        </div>
      </li>
    }
  </ul>
}

fn outcome(was: Fit, now: Fit) -> Text {
  if figures.problem(now) is some(problem) { return problem }
  load = "{carton_count(now.cartons())} in {figures.breakdown(now)}"
  if not was.passes() { return "Now fits, with {load}" }
  if was.cartons() == now.cartons() { load } else { "{was.cartons().with_commas()} → {load}" }
}

pub view LimitsPreview(typed: TowerLimits) {
  live found = Server.effects.of_limits(typed)

  if @found is some(changes) { <Effects changes={changes} lapsing={0}/> }
}

pub view KindPreview(id: Int, typed: Measurements) {
  live found = Server.effects.of_correction(id, typed)

  if @found is some(preview) {
    <Effects changes={preview.effects} lapsing={preview.lapsing}/>
  }
}

pub view Effects(changes: [effects.Effect], lapsing: Int) {
  if lapsing > 0 {
    <p class="alert warning">"{lapsing.with_noun("approval", "approvals")} would lapse."</p>
  } else {
    <p class="muted">"No approval would lapse."</p>
  }
  if changes.is_empty() {
    <p class="muted">"No carton's recommendation would change."</p>
  }
  <ul class="list effects">
    for effect in changes key (effect.carton_id, effect.kind_id) {
      <li>
        <div>
          <strong>
            <Typed text={effect.carton}/>
            " ("
            <Typed text={effect.code}/>
            ") on "
            <Typed text={effect.kind}/>
          </strong>
          <p class.danger={effect.now is none}>"{in_words(effect.was)} → {in_words(effect.now)}"</p>
        </div>
      </li>
    }
  </ul>
}

fn in_words(found: effects.Load?) -> Text {
  load = found else return "nothing to recommend"
  "{isolated(load.pattern)}, {carton_count(load.cartons)}"
}
