// The patterns that a supervisor should look at.
import ../../src/sheets { Sheet }
import ../../src/versions { Versions }
import ./approving_again { ApproveAgainButton, Report, ReportMessage }
import ./figures { CartonFacts, Figures, KindFacts }
import ./layer_drawing { LayerDrawing }
import ./layout { Shell }
import ./looks { looks_at }
import ./review_buttons { ReviewButtons }
import ./review_views { StatusBadge, StatusStory }
import ./typed { Typed }

view ApprovalsScreen() at "/approvals" in Shell {
  live queue = await Server.sheets.queue()
  live size = await Server.sheets.queue_size()
  live looks = looks_at(@queue.map(sheet => sheet.versions), it => it.pattern_id)
  var report: Report? = none

  <title>"Approvals"</title>
  <header>
    <hgroup>
      <h1>"Approvals"</h1>
      <p>"New patterns, and approved ones that a correction or a new limit has affected."</p>
    </hgroup>
    <ApproveAgainButton queue={@queue} looks={@looks} report={edit @report}/>
  </header>
  if @report is some(report) {
    <ReportMessage report={report} on.dismiss={@report = none}/>
  }
  if @queue.is_empty() { <p class="empty">"Nothing is waiting for you."</p> }
  <ul class="queue">
    for sheet in @queue {
      <QueueItem sheet={sheet} looks={@looks}/>
    }
  </ul>
  if @size > @queue.size {
    <p class="muted">
      "{(@size - @queue.size).with_commas()} more will follow as you decide on these."
    </p>
  }
}

view QueueItem(sheet: Sheet, looks: looks_at<Versions>) {
  <li class="card">
    <LayerDrawing
      rows={sheet.details.rows}
      carton={sheet.carton.measurements}
      pallet={sheet.tower.pallet}
    />
    <div class="stack">
      <hgroup>
        <h2>
          <a href="/patterns/{sheet.id}">
            <Typed text={sheet.details.name}/> ", for " <Typed text={sheet.carton.name}/>
          </a>
        </h2>
        <p><CartonFacts details={sheet.carton}/></p>
      </hgroup>
      <KindFacts kind={sheet.kind}/>
      <div><StatusBadge sheet={sheet}/></div>
      <StatusStory sheet={sheet}/>
      if sheet.details.is_interlocked { <p>"Every second layer is turned half way round."</p> }
      if not sheet.details.note.is_blank() {
        <p>"Note for packers: " <Typed text={sheet.details.note}/></p>
      }
      <div class="row"><ReviewButtons sheet={sheet} looks={looks}/></div>
    </div>
    <Figures fit={sheet.fit} tower={sheet.tower}/>
  </li>
}
