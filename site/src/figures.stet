// A pattern's figures, problems, carton and kind, in the words that every screen uses for them.
import icons { Icon }
import ../../share/direction { isolated }
import ../../share/measures { kg, mm }
import ../../share/stacking { Fit, Tower }
import ../../src/cartons { CartonDetails }
import ../../src/kinds { ShownKind }
import ../../src/sheets { Sheet }
import ./typed { Typed }

// Says why the tower would reject the pattern, or none if it passes.
pub fn problem(fit: Fit) -> Text? {
  var excesses = List<Text>()
  if fit.length_overhang > 0 { excesses.push("{mm(fit.length_overhang)} too long") }
  if fit.width_overhang > 0 { excesses.push("{mm(fit.width_overhang)} too wide") }
  if not excesses.is_empty() { return "Overhangs: {excesses.join(" and ")}" }
  if fit.layers_by_height == 0 { return "Even one layer is too tall" }
  if fit.layers_by_weight == 0 { return "Even one layer is too heavy" }
  none
}

pub fn carton_count(count: Int) -> Text { count.with_noun("carton", "cartons") }

pub fn breakdown(fit: Fit) -> Text {
  "{fit.layers.with_noun("layer", "layers")} of {fit.per_layer.with_commas()}"
}

fn why_no_more(fit: Fit) -> Str {
  if fit.layers_by_height < fit.layers_by_weight { return "Another layer would be too tall." }
  if fit.layers_by_weight < fit.layers_by_height { return "Another layer would be too heavy." }
  "Another layer would be too tall and too heavy."
}

pub fn kind_name(kind: ShownKind) -> Text {
  "{isolated(kind.details.name)}{if kind.is_retired { " (retired)" } else { "" }}"
}

// As in "Block for TEA-12 on Euro". A label that's only read aloud needs no direction marks.
pub fn full_title(sheet: Sheet, after_name: Str = "", is_drawn: Bool = true) -> Text {
  typed: [Str] = [sheet.details.name, sheet.carton.code, sheet.kind.details.name]
  parts = typed.map(it => if is_drawn { isolated(it) } else { Text(it) })
  "{parts[0]}{after_name} for {parts[1]} on {parts[2]}"
}

pub view CartonFacts(details: CartonDetails) {
  <Typed text={details.code}/>
  " · {details.measurements.size_text()} · {kg(details.measurements.grams())}"
}

pub view KindFacts(kind: ShownKind) {
  <p class="kind">
    "On " <strong>{kind_name(kind)}</strong> ", {kind.details.measurements.size_text()}"
  </p>
}

// A pattern that fails gets no total, so that nobody takes it for a load to build.
pub view Figures(fit: Fit, tower: Tower) {
  <div class="figures">
    if problem(fit) is some(text) {
      <p class="alert danger"><Icon name={icons.triangle_alert}/>{text}</p>
      <p class="muted">"The tower would reject this pallet."</p>
    } else {
      <p class="total"><strong>{carton_count(fit.cartons())}</strong> " {breakdown(fit)}"</p>
      <Gauge label="Height" used={fit.height} limit={tower.max_height}>
        "{mm(fit.height)} of {mm(tower.max_height)}"
      </Gauge>
      <Gauge label="Weight" used={fit.grams} limit={tower.max_weight.units}>
        "{kg(fit.grams)} of {kg(tower.max_weight.units)}"
      </Gauge>
      <p class="muted">"Both include the pallet. {why_no_more(fit)}"</p>
    }
  </div>
}

view Gauge(label: Str, used: Int, limit: Int, children: view()) {
  <div class="gauge">
    <span>{label}</span>
    <span class="number">children()</span>
    <div class="track"><div style.width="{used * 100 / limit}%"></div></div>
  </div>
}
