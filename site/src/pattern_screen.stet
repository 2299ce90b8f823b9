// One pattern, with what can be done to it.
import icons { Icon }
import router
import widgets/dialog
import ../../share/direction { isolated }
import ../../src/account
import ../../src/sheets { Sheet }
import ../../src/versions { Versions }
import ./decisions
import ./figures { CartonFacts }
import ./layout { Shell }
import ./looks { looks_at }
import ./pattern_views { Plan, PrintButton }
import ./review_buttons { ReviewButtons }
import ./review_views { StatusBadge, StatusStory }
import ./typed { Typed }

view PatternScreen(id: Text) at "/patterns/{id}" in Shell {
  live sheet = await Server.sheets.get(id)
  live is_supervisor = await Server.account.is_supervisor()
  live looks = looks_at([@sheet.versions], it => it.pattern_id)

  <title>"{isolated(@sheet.details.name)}, for {isolated(@sheet.carton.name)}"</title>
  <header>
    <hgroup>
      <h1><Typed text={@sheet.details.name}/></h1>
      <p>
        <a href="/cartons/{@sheet.carton_id}"><Typed text={@sheet.carton.name}/></a>
        " · "
        <CartonFacts details={@sheet.carton}/>
      </p>
    </hgroup>
    <div class="row screen-only">
      <PrintButton/>
      <a class="button ghost" href="/cartons/{@sheet.carton_id}/new-pattern?like={id}">
        <Icon name={icons.copy_plus}/>
        "Copy"
      </a>
      if @sheet.may_edit {
        <a class="button" href="/patterns/{id}/edit"><Icon name={icons.pencil}/>"Edit"</a>
      }
      if @sheet.may_delete { <DeletePattern sheet={@sheet} looks={@looks}/> }
    </div>
  </header>
  <article class="card stack">
    <div class="row">
      <StatusBadge sheet={@sheet}/>
      <StatusStory sheet={@sheet}/>
      if @is_supervisor {
        <div class="row end screen-only">
          <ReviewButtons sheet={@sheet} looks={@looks}/>
        </div>
      }
    </div>
    <Plan sheet={@sheet}/>
  </article>
}

view DeletePattern(sheet: Sheet, looks: looks_at<Versions>) {
  <button
    class="ghost icon"
    aria-label="Delete pattern"
    on.click={
      if await dialog.confirm(
        "Delete {isolated(sheet.details.name)} on {isolated(sheet.kind.details.name)}?",
        detail: "This can't be undone.",
        accept: "Delete",
        is_destructive: true,
      ) {
        await decisions.about_pattern(looks, sheet.versions, :delete)
        router.push("/cartons/{sheet.carton_id}")
      }
    }
  >
    <Icon name={icons.trash_2}/>
  </button>
}
