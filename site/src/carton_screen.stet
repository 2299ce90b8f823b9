// One carton, and how to stack it.
import calls
import icons { Icon }
import router
import widgets/dialog
import ../../share/measures { kg }
import ../../src/account
import ../../src/cartons { ShownCarton }
import ../../src/sheets { Sheet }
import ./delivery { DeliveryPlanner }
import ./history_screen { RecentChanges }
import ./layout { Shell }
import ./pattern_views { PatternCard, Plan, PrintButton }
import ./review_views { StatusBadge, StatusStory }

view CartonScreen(id: Text) at "/cartons/{id}" in Shell {
  live carton = await Server.cartons.get(id)
  live all = await Server.sheets.for_carton(id)
  live is_supervisor = await Server.account.is_supervisor()
  live details = @carton.details

  <title>{@details.name}</title>
  <header>
    <hgroup>
      <h1>{@details.name}</h1>
      <p><CartonFacts details={@details}/></p>
    </hgroup>
    <div class="row screen-only">
      if @all.any(sheet => sheet.is_recommended) { <PrintButton/> }
      <a class="button" href="/cartons/{id}/correct"><Icon name={icons.ruler}/>"Correct carton"</a>
      if @is_supervisor { <DeleteCarton carton={@carton}/> }
    </div>
  </header>
  if @all.first_where(sheet => sheet.is_recommended) is some(best) {
    <Recommendation sheet={best}/>
  } else if not @all.is_empty() {
    <p class="alert warning"><Icon name={icons.triangle_alert}/>{why_none(@all)}</p>
  }
  <section class="screen-only">
    <header>
      <h2>"Patterns"</h2>
      <a class="button" href="/cartons/{id}/new-pattern"><Icon name={icons.plus}/>"New pattern"</a>
    </header>
    if @all.is_empty() {
      <p class="empty">"Nobody has described a pattern for this carton yet."</p>
    }
    <ul class="cards">
      for sheet in @all { <PatternCard sheet={sheet}/> }
    </ul>
  </section>
  <RecentChanges carton_id={id}/>
}

view Recommendation(sheet: Sheet) {
  <article class="card stack recommendation">
    <div class="row">
      <h2><a href="/patterns/{sheet.id}">{sheet.details.name}</a></h2>
      <StatusBadge sheet={sheet}/>
      <div class="end muted"><StatusStory sheet={sheet}/></div>
    </div>
    <Plan sheet={sheet}/>
    <DeliveryPlanner fit={sheet.fit}/>
  </article>
}

fn why_none(all: [Sheet]) -> Str {
  if all.any(sheet => sheet.status is :lapsed(_, _, _) and sheet.fit.passes()) {
    "No pattern is recommended. This carton has been corrected, so a supervisor has to approve one again."
  } else if all.any(sheet => sheet.fit.passes()) {
    "No pattern is recommended until a supervisor approves one that fits."
  } else {
    "No pattern is recommended, since the tower would reject them all."
  }
}

pub view CartonFacts(details: cartons.CartonDetails) {
  "{details.code} · {details.measurements.size_text()} · {kg(details.measurements.grams())}"
}

view DeleteCarton(carton: ShownCarton) {
  live decision = calls.deciding_on(carton)

  <button
    class="ghost icon"
    aria-label="Delete carton"
    on.click={
      if await dialog.confirm(
        "Delete {carton.details.name}?",
        detail: "Its {carton.pattern_count.with_noun("pattern", "patterns")} will go too, for good.",
        accept: "Delete",
        is_destructive: true,
      ) {
        await Server.cartons.delete(@decision.seen)
        router.push("/")
      }
    }
  >
    <Icon name={icons.trash_2}/>
  </button>
}
