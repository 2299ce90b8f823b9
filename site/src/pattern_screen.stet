// One pattern, with what can be done to it.
import calls
import icons { Icon }
import router
import widgets/dialog
import ../../share/direction { isolated }
import ../../src/account
import ../../src/patterns
import ../../src/sheets { Sheet }
import ./carton_screen { CartonFacts }
import ./layout { Shell }
import ./pattern_views { Plan, PrintButton }
import ./review_views { Decision, FirstShown, StatusBadge, StatusStory }
import ./typed { Typed }

view PatternScreen(id: Text) at "/patterns/{id}" in Shell {
  live sheet = await Server.sheets.get(id)
  live is_supervisor = await Server.account.is_supervisor()
  var first_shown: FirstShown = Map()

  <title>"{isolated(@sheet.details.name)}, for {isolated(@sheet.carton.name)}"</title>
  <header>
    <hgroup>
      <h1><Typed text={@sheet.details.name}/></h1>
      <p>
        <a href="/cartons/{@sheet.carton_id}"><Typed text={@sheet.carton.name}/></a>
        " · "
        <CartonFacts details={@sheet.carton}/>
      </p>
    </hgroup>
    <div class="row screen-only">
      <PrintButton/>
      <a class="button ghost" href="/cartons/{@sheet.carton_id}/new-pattern?like={id}">
        <Icon name={icons.copy_plus}/>
        "Copy"
      </a>
      if @sheet.may_edit {
        <a class="button" href="/patterns/{id}/edit"><Icon name={icons.pencil}/>"Edit"</a>
      }
      if @sheet.may_delete { <DeletePattern sheet={@sheet}/> }
    </div>
  </header>
  <article class="card stack">
    <div class="row">
      <StatusBadge sheet={@sheet}/>
      <StatusStory sheet={@sheet}/>
      if @is_supervisor {
        <div class="row end screen-only">
          <Decision sheet={@sheet} first_shown={edit @first_shown}/>
        </div>
      }
    </div>
    <Plan sheet={@sheet}/>
  </article>
}

view DeletePattern(sheet: Sheet) {
  live decision = calls.deciding_on(sheet.versions)

  <button
    class="ghost icon"
    aria-label="Delete pattern"
    on.click={
      if await dialog.confirm(
        "Delete {isolated(sheet.details.name)} on {isolated(sheet.kind.details.name)}?",
        detail: "This can't be undone.",
        accept: "Delete",
        is_destructive: true,
      ) {
        await Server.patterns.delete(@decision.seen)
        router.push("/cartons/{sheet.carton_id}")
      }
    }
  >
    <Icon name={icons.trash_2}/>
  </button>
}
