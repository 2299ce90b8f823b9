// One carton, and how to stack it.
import icons { Icon }
import router
import widgets/dialog
import widgets/tabs
import ../../share/direction { isolated }
import ../../src/account
import ../../src/cartons { ShownCarton }
import ../../src/kinds { ShownKind }
import ../../src/sheets { Sheet }
import ./decisions
import ./delivery { DeliveryPlanner }
import ./figures { CartonFacts, carton_count }
import ./history_screen { RecentChanges }
import ./layout { Shell }
import ./looks
import ./pattern_views { PatternCard, Plan, PrintButton }
import ./review_views { StatusBadge, StatusStory }
import ./typed { Typed }

// `kind` is the id of the kind of pallet that has been chosen, if any.
view CartonScreen(id: Text, edit kind: Int? = none) at "/cartons/{id}" in Shell {
  live carton = await Server.cartons.get(id)
  live all = await Server.sheets.for_carton(id)
  live is_supervisor = await Server.account.is_supervisor()
  live all_kinds = await Server.kinds.list()
  live offered = @all_kinds.filter(it => not it.is_retired)
  live details = @carton.details
  live leader = @all.first_where(sheet => sheet.is_best_overall) else @all.first()
  live chosen =
    with_id(@offered, @kind) else with_id(@offered, @leader?.kind.id) else @offered.first()
  live on_chosen = @all.filter(sheet => sheet.kind.id == @chosen?.id)

  <title>{isolated(@details.name)}</title>
  <header>
    <hgroup>
      <h1><Typed text={@details.name}/></h1>
      <p><CartonFacts details={@details}/></p>
    </hgroup>
    <div class="row screen-only">
      if @on_chosen.any(sheet => sheet.is_recommended) { <PrintButton/> }
      <a class="button" href="/cartons/{id}/correct"><Icon name={icons.ruler}/>"Correct carton"</a>
      if @is_supervisor { <DeleteCarton carton={@carton}/> }
    </div>
  </header>
  if @chosen is some(chosen) {
    <tabs.Tabs
      id="kinds"
      class="screen-only"
      aria-label="Kinds of pallet"
      items={@offered}
      selected={chosen}
      on.select={@kind = value.id}
    >
      view label(it) { <KindLabel kind={it} all={@all}/> }
    </tabs.Tabs>
    <tabs.Panel id="kinds">
      if @on_chosen.first_where(sheet => sheet.is_recommended) is some(best) {
        <Recommendation sheet={best}/>
      } else {
        <p class="alert warning">
          <Icon name={icons.triangle_alert}/>{why_none(@on_chosen, chosen.details.name)}
        </p>
      }
    </tabs.Panel>
  }
  <section class="screen-only">
    <header>
      <h2>"Patterns"</h2>
      <a class="button" href="/cartons/{id}/new-pattern?kind={@chosen?.id else 0}">
        <Icon name={icons.plus}/>"New pattern"
      </a>
    </header>
    if @all.is_empty() {
      <p class="empty">"Nobody has described a pattern for this carton yet."</p>
    }
    <ul class="cards">
      for sheet in @all { <PatternCard sheet={sheet}/> }
    </ul>
  </section>
  <RecentChanges carton_id={id}/>
}

fn with_id(all: [ShownKind], id: Int?) -> ShownKind? { all.first_where(it => it.id == id) }

view KindLabel(kind: ShownKind, all: [Sheet]) {
  <span>
    <Typed text={kind.details.name}/>
    if all.first_where(sheet => sheet.is_recommended and sheet.kind.id == kind.id) is some(best) {
      ": {carton_count(best.fit.cartons())}"
    } else {
      ": no recommendation"
    }
  </span>
}

view Recommendation(sheet: Sheet) {
  <article class="card stack recommendation">
    <div class="row">
      <h2><a href="/patterns/{sheet.id}"><Typed text={sheet.details.name}/></a></h2>
      <StatusBadge sheet={sheet}/>
      <div class="end muted"><StatusStory sheet={sheet}/></div>
    </div>
    <Plan sheet={sheet}/>
    <DeliveryPlanner fit={sheet.fit}/>
  </article>
}

// `all` are the carton's patterns on the kind that has this name.
fn why_none(all: [Sheet], kind: Str) -> Text {
  why = if all.is_empty() {
    ", since nobody has described one."
  } else if all.any(sheet => sheet.status is :lapsed(_, _, _, _) and sheet.fit.passes()) {
    ". The carton or the pallet has been corrected, so a supervisor has to approve one again."
  } else if all.any(sheet => sheet.fit.passes()) {
    " until a supervisor approves one that fits."
  } else {
    ", since the tower would reject them all."
  }

  "No pattern is recommended on {isolated(kind)}{why}"
}

view DeleteCarton(carton: ShownCarton) {
  live look = looks.looks_at([carton], it => it.id)

  <button
    class="ghost icon"
    aria-label="Delete carton"
    on.click={
      if await dialog.confirm(
        "Delete {isolated(carton.details.name)}?",
        detail: "Its {carton.pattern_count.with_noun("pattern", "patterns")} will go too, for good.",
        accept: "Delete",
        is_destructive: true,
      ) {
        await decisions.delete_carton(@look, carton)
        router.push("/")
      }
    }
  >
    <Icon name={icons.trash_2}/>
  </button>
}
