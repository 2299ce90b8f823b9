// The button that approves a screenful of lapsed patterns again, and the message that it leaves.
import icons { Icon }
import widgets/dialog
import ../../src/approvals
import ../../src/sheets { Sheet }
import ../../src/versions { Versions }
import ./figures { full_title }
import ./looks { looks_at }

// `refusals` has a line for each lapsed pattern that was shown and wasn't approved.
pub data Report { approved: Int = 0, refusals: List<Text> = [] }

pub view ApproveAgainButton(queue: List<Sheet>, looks: looks_at<Versions>, edit report: Report?) {
  live lapsed = queue.filter(sheet => sheet.status is :lapsed(_, _, _, _))
  live count = @lapsed.count(sheet => sheet.fit.passes())

  // The queue can change while the question is open, so this goes by what the press found.
  fn approve_again() {
    shown = copy @lapsed
    seen = looks.all_seen(shown.map(sheet => sheet.versions))
    question = "Approve {@count.with_noun("pattern", "patterns")} again?"
    detail = "This is only for patterns shown here whose approval has lapsed and that still fit."
    if not await dialog.confirm(question, detail: detail, accept: "Approve again") { return }

    @report = none
    outcomes = await Server.approvals.approve_again(seen)
    @report = report_on(shown, outcomes)

    for at, sheet in shown {
      if outcomes[at] is not :does_not_fit { looks.start_over(sheet.versions) }
    }
  }

  if @count > 0 {
    <button class="primary" on.click={await approve_again()}>
      <Icon name={icons.check_check}/>
      "Approve {@count} again"
    </button>
  }
}

fn report_on(shown: [Sheet], outcomes: [approvals.Outcome]) -> Report {
  var report = Report {}
  for at, sheet in shown {
    title = full_title(sheet, after_name: ",")
    match outcomes[at] {
      :approved => report.approved += 1
      :does_not_fit => report.refusals.push("{title}: It doesn't fit.")
      :changed(why) => report.refusals.push("{title}: {why}")
    }
  }

  report
}

pub view ReportMessage(report: Report, on.dismiss) {
  <div
    class="alert report {if report.refusals.is_empty() { "success" } else { "warning" }}"
    role="alert"
  >
    <div>
      <p>
        <strong>"{report.approved.with_noun("pattern was", "patterns were")} approved."</strong>
        if not report.refusals.is_empty() {
          " {report.refusals.size.with_noun("wasn't", "weren't")}:"
        }
      </p>
      if not report.refusals.is_empty() {
        <ul>
          for at, refusal in report.refusals key at { <li>{refusal}</li> }
        </ul>
      }
    </div>
    <button class="ghost icon" aria-label="Dismiss" on.click={on.dismiss()}>
      <Icon name={icons.x}/>
    </button>
  </div>
}
