// Adding a kind of pallet, correcting one and retiring one.
import editing { Draft }
import router
import widgets/toasts
import ../../share/direction { isolated }
import ../../share/measures { Measurements }
import ../../src/effects
import ../../src/kinds { KindDetails }
import ../../src/limits
import ./decisions
import ./form_parts { Field, MeasurementFields }
import ./layout { Shell }
import ./looks
import ./previews { Effects, KindPreview }
import ./typed { Typed }

view NewKind() at "/tower/kinds/new" in Shell {
  var draft = Draft<KindDetails>.blank()

  <title>"Add a kind of pallet"</title>
  <header>
    <hgroup><h1>"Add a kind of pallet"</h1><p>"Measure and weigh an empty one."</p></hgroup>
  </header>
  <form
    class="card short-form"
    edits={edit @draft}
    key="new"
    on.submit={
      _ = await Server.kinds.add(form)
      form.reset()
      router.push("/tower")
    }
  >
    <KindFields draft={edit @draft}/>
    <footer>
      <button type="button" on.click={router.push("/tower")}>"Cancel"</button>
      <button class="primary">"Save kind"</button>
    </footer>
  </form>
}

view CorrectKind(id: Int) at "/tower/kinds/{id}/correct" in Shell {
  live kind = await Server.kinds.get(id)
  live tower_limits = await Server.limits.current()
  var draft = Draft.of(@kind.details)

  <title>"Correct {isolated(@kind.details.name)}"</title>
  <header>
    <hgroup>
      <h1>"Correct " <Typed text={@kind.details.name}/></h1>
      <p>"Every pattern on this kind of pallet is redrawn and rechecked when you save."</p>
    </hgroup>
  </header>
  <div class="workbench">
    <form
      class="card"
      edits={edit @draft}
      key={id}
      on.submit={
        await Server.kinds.correct(id, form)
        toasts.show("The correction is saved.", kind: :success)
        router.push("/tower")
      }
    >
      <KindFields draft={edit @draft}/>
      <footer>
        <button type="button" on.click={router.push("/tower")}>"Cancel"</button>
        <button class="primary">"Save correction"</button>
      </footer>
    </form>
    <aside class="card stack">
      <h2>"What would change"</h2>
      if @draft.measurements.value() is some(typed) {
        if @tower_limits?.clash(@kind.details.name, typed) is some(problem) {
          <p class="danger">{problem}</p>
        } else {
          <KindPreview id={id} typed={typed}/>
        }
      } else {
        <p class="muted">"Fill in all four measurements to see."</p>
      }
    </aside>
  </div>
}

view RetireKind(id: Int) at "/tower/kinds/{id}/retire" in Shell {
  live kind = await Server.kinds.get(id)
  live preview = await Server.effects.of_retiring(id)
  live look = looks.looks_at([@kind], it => "{it.id}")

  <title>"Retire {isolated(@kind.details.name)}"</title>
  <header>
    <hgroup>
      <h1>"Retire " <Typed text={@kind.details.name}/></h1>
      <p>"Its patterns stay in the book, but aren't recommended unless you bring it back."</p>
    </hgroup>
  </header>
  <form
    class="card short-form"
    on.submit={
      await decisions.about_kind(@look, @kind, :retire)
      router.push("/tower")
    }
  >
    <h2>"What would change"</h2>
    <Effects changes={@preview.effects} lapsing={@preview.lapsing}/>
    <footer>
      <button type="button" on.click={router.push("/tower")}>"Cancel"</button>
      <button class="danger">"Retire kind"</button>
    </footer>
  </form>
}

type CommonPallet = euro | industrial | american

table CommonPallet.label(self) -> Str {
  :euro       => "Euro"
  :industrial => "Industrial"
  :american   => "48 × 40 inch"
}

table CommonPallet.measurements(self) -> Measurements {
  :euro       => Measurements { length: 1_200, width: 800, height: 144, weight: 25 }
  :industrial => Measurements { length: 1_200, width: 1_000, height: 162, weight: 35 }
  :american   => Measurements { length: 1_219, width: 1_016, height: 141, weight: 22 }
}

view KindFields(edit draft: Draft<KindDetails>) {
  fn fill_in(common: CommonPallet) {
    if @draft.name.text().is_blank() { @draft.name.set(common.label()) }
    @draft.measurements.set(common.measurements())
  }

  <Field label="Name" value={edit @draft.name} required autocomplete="off"/>
  <MeasurementFields draft={edit @draft.measurements}/>
  <div class="row">
    <span class="muted">"Fill in a typical one:"</span>
    for common in CommonPallet.all {
      <button type="button" class="small" on.click={fill_in(common)}>{common.label()}</button>
    }
  </div>
}
