// Where a pattern stands with the supervisors, and their buttons for deciding on it.
import icons { Icon }
import locale
import widgets/dialog
import widgets/toasts
import ../../share/direction { isolated }
import ../../share/measures { Deck, Measurements }
import ../../src/approvals
import ../../src/sheets { Sheet, Status }
import ../../src/versions { Versions }
import ./decisions
import ./looks { looks_at }
import ./typed { Typed }

// A pattern that fails or is retired isn't called approved, whatever was decided before.
pub view StatusBadge(sheet: Sheet) {
  if sheet.kind.is_retired {
    <span class="badge warning">"Retired"</span>
  } else if not sheet.fit.passes() {
    <span class="badge danger">"Doesn't fit"</span>
  } else if sheet.is_best_overall {
    <span class="badge success"><Icon name={icons.star}/>"Recommended"</span>
  } else if sheet.is_recommended {
    <span class="badge success">"Recommended on this pallet"</span>
  } else {
    match sheet.status {
      :waiting | :reworked(_, _, _) => <span class="badge">"Waiting for approval"</span>
      :approved(_, _) => <span class="badge success">"Approved"</span>
      :lapsed(_, _, _, _) => <span class="badge warning">"Needs approving again"</span>
      :sent_back(_, _, _) => <span class="badge danger">"Sent back"</span>
    }
  }
}

pub view StatusStory(sheet: Sheet) {
  <p class="story">
    match sheet.status {
      :waiting => { "Added by " <Typed text={sheet.author}/> "." }
      :approved(by, at) => {
        "Approved by " <Typed text={by}/> " on {locale.moment_date(at)}"
        if sheet.fit.passes() { "." } else { ", before the tower's limits or the pallet changed." }
      }
      :lapsed(by, _, was, deck) => "{why_lapsed(sheet, by, was, deck)}"
      :sent_back(_, _, _) => <WhySentBack status={sheet.status}/>
      :reworked(_, _, _) => {
        "Added by " <Typed text={sheet.author}/> ". "
        <strong class="warning"><WhySentBack status={sheet.status}/></strong>
      }
    }
  </p>
}

fn why_lapsed(sheet: Sheet, by: Str, carton: Measurements, deck: Deck) -> Text {
  (pallet, who) = (sheet.tower.pallet, isolated(by))
  changes = [
    ("carton", measures.differences(carton, sheet.carton.measurements)),
    (
      "pallet",
      measures.differences(
        Measurements { ..pallet, length: deck.length, width: deck.width },
        pallet,
      ),
    ),
  ]

  changes
    .filter(it => not it.1.is_empty())
    .map(((thing, change)) => "The {thing} has been corrected since {who} approved this: {change}.")
    .join(" ")
}

pub view WhySentBack(status: Status) {
  if status is :sent_back(by, at, reason) | :reworked(by, at, reason) {
    "Sent back by " <Typed text={by}/> " on {locale.moment_date(at)}"
    if status is :reworked(_, _, _) { ", and edited since" }
    ": “" <Typed text={reason}/> "”"
  }
}

pub view Decision(sheet: Sheet, looks: looks_at<Versions>) {
  live title = "{sheet.details.name} for {sheet.carton.code} on {sheet.kind.details.name}"
  var is_sending_back = false

  fn send_back(reason: approvals.Reason) {
    await decisions.about_pattern(looks, sheet.versions, :send_back(reason))
    @is_sending_back = false
  }

  if sheet.status is not :sent_back(_, _, _) {
    <button aria-label="Send back {@title}" on.click={@is_sending_back = true}>"Send back"</button>
  }
  if sheet.fit.passes() and not sheet.kind.is_retired and sheet.status is not :approved(_, _) {
    <button
      class="primary"
      aria-label="Approve {@title}"
      on.click={
        load = "{isolated(sheet.carton.code)} on {isolated(sheet.kind.details.name)}"
        message = "{isolated(sheet.details.name)} for {load} is approved."
        await decisions.about_pattern(looks, sheet.versions, :approve)
        toasts.show(message, kind: :success)
      }
    >
      <Icon name={icons.check}/>
      "Approve"
    </button>
  }
  if @is_sending_back {
    <dialog.Dialog aria-label="Send back" on.close={@is_sending_back = false}>
      <form on.submit={await send_back(form)}>
        <h2>
          "Send back "
          <Typed text={sheet.details.name}/>
          " on "
          <Typed text={sheet.kind.details.name}/>
        </h2>
        if sheet.status is :approved(_, _) { <p>"This takes back its approval."</p> }
        <div>
          <label>
            "What's wrong with it?" <textarea dir="auto" name="reason" autofocus></textarea>
          </label>
        </div>
        <footer>
          <button type="button" on.click={@is_sending_back = false}>"Cancel"</button>
          <button class="primary">"Send it back"</button>
        </footer>
      </form>
    </dialog.Dialog>
  }
}
