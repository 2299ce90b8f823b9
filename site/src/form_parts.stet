// Fields that several forms share.
import editing { Draft }
import ../../share/measures { Measurements }

// An input and its label. If what's typed is refused, Stet puts the reason after the label, inside
// the div.
pub view Field(label: Str, ...input) {<div><label>{label} <input dir="auto" .../></label></div>}

pub view MeasurementFields(edit draft: Draft<Measurements>) {
  <div class="field-grid">
    <Field label="Length (mm)" inputmode="numeric" value={edit @draft.length} required/>
    <Field label="Width (mm)" inputmode="numeric" value={edit @draft.width} required/>
    <Field label="Height (mm)" inputmode="numeric" value={edit @draft.height} required/>
    <Field label="Weight (kg)" inputmode="decimal" value={edit @draft.weight} required/>
  </div>
}
