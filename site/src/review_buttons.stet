// A supervisor's buttons for approving a pattern or sending it back.
import icons { Icon }
import widgets/dialog
import widgets/toasts
import ../../src/approvals { Reason }
import ../../src/sheets { Sheet }
import ../../src/versions { Versions }
import ./decisions
import ./figures { full_title }
import ./looks { looks_at }
import ./typed { Typed }

pub view ReviewButtons(sheet: Sheet, looks: looks_at<Versions>) {
  live label = full_title(sheet, is_drawn: false)
  var is_sending_back = false

  fn send_back(reason: Reason) {
    await decisions.about_pattern(looks, sheet.versions, :send_back(reason))
    @is_sending_back = false
  }

  if sheet.status is not :sent_back(_, _, _) {
    <button aria-label="Send back {@label}" on.click={@is_sending_back = true}>"Send back"</button>
  }
  if sheet.fit.passes() and not sheet.kind.is_retired and sheet.status is not :approved(_, _) {
    <button class="primary" aria-label="Approve {@label}" on.click={await approve(sheet, looks)}>
      <Icon name={icons.check}/>
      "Approve"
    </button>
  }
  if @is_sending_back {
    // allow(unchecked-edit): its one field is the reason, which starts empty.
    <SendBackDialog
      sheet={sheet}
      on.submit={await send_back(form)}
      on.dismiss={@is_sending_back = false}
    />
  }
}

fn approve(sheet: Sheet, looks: looks_at<Versions>) {
  message = "{full_title(sheet)} is approved."
  await decisions.about_pattern(looks, sheet.versions, :approve)
  toasts.show(message, kind: :success)
}

view SendBackDialog(sheet: Sheet, on.dismiss, ...form) {
  <dialog.Dialog aria-label="Send back" on.close={on.dismiss()}>
    <form ...>
      <h2>
        "Send back "
        <Typed text={sheet.details.name}/>
        " on "
        <Typed text={sheet.kind.details.name}/>
      </h2>
      if sheet.status is :approved(_, _) { <p>"This takes back its approval."</p> }
      <div>
        <label>
          "What's wrong with it?" <textarea dir="auto" name="reason" autofocus></textarea>
        </label>
      </div>
      <footer>
        <button type="button" on.click={on.dismiss()}>"Cancel"</button>
        <button class="primary">"Send it back"</button>
      </footer>
    </form>
  </dialog.Dialog>
}
