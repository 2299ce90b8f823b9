// Recording a carton, and correcting one.
import editing { Draft }
import router
import widgets/toasts
import ../../share/direction { isolated }
import ../../src/cartons { CartonDetails }
import ../../src/sheets
import ./form_parts { Field, MeasurementFields }
import ./layout { Shell }
import ./previews { CorrectionPreview }
import ./typed { Typed }

view NewCarton() at "/cartons/new" in Shell {
  var draft = Draft<CartonDetails>.blank()

  <title>"Record a carton"</title>
  <header>
    <hgroup>
      <h1>"Record a carton"</h1>
      <p>"Measure the outside of a packed carton, at its widest, and weigh it."</p>
    </hgroup>
  </header>
  <form
    class="card short-form"
    edits={edit @draft}
    key="new"
    on.submit={
      id = await Server.cartons.add(form)
      form.reset()
      router.push("/cartons/{id}")
    }
  >
    <CartonFields draft={edit @draft}/>
    <footer>
      <button type="button" on.click={router.push("/")}>"Cancel"</button>
      <button class="primary">"Save carton"</button>
    </footer>
  </form>
}

view CorrectCarton(id: Text) at "/cartons/{id}/correct" in Shell {
  live carton = await Server.cartons.get(id)
  live patterns = await Server.sheets.for_carton(id)
  var draft = Draft.of(@carton.details)

  <title>"Correct {isolated(@carton.details.name)}"</title>
  <header>
    <hgroup>
      <h1>"Correct " <Typed text={@carton.details.name}/></h1>
      <p>"Every pattern for this carton is redrawn and rechecked when you save."</p>
    </hgroup>
  </header>
  <div class="workbench">
    <form
      class="card"
      edits={edit @draft}
      key={id}
      on.submit={
        await Server.cartons.correct(id, form)
        toasts.show("The correction is saved.", kind: :success)
        router.push("/cartons/{id}")
      }
    >
      <CartonFields draft={edit @draft}/>
      <footer>
        <button type="button" on.click={router.push("/cartons/{id}")}>"Cancel"</button>
        <button class="primary">"Save correction"</button>
      </footer>
    </form>
    if not @patterns.is_empty() {
      <aside class="card stack">
        <h2>"Its patterns, with these measurements"</h2>
        if @draft.measurements.value() is some(typed) {
          <CorrectionPreview patterns={@patterns} typed={typed}/>
        } else {
          <p class="muted">"Fill in all four to see them."</p>
        }
      </aside>
    }
  </div>
}

view CartonFields(edit draft: Draft<CartonDetails>) {
  <div class="field-grid">
    <Field label="Code" value={edit @draft.code} required autocomplete="off"/>
    <Field label="Name" value={edit @draft.name} required autocomplete="off"/>
  </div>
  <MeasurementFields draft={edit @draft.measurements}/>
}
