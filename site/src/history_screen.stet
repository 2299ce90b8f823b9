// Who did what, for the whole book or for one carton.
import locale
import ../../src/history { Line }
import ./layout { Shell }

view HistoryScreen(carton: Text? = none, before: Text? = none) at "/history" in Shell {
  live page = await Server.history.page(carton, before, 50)

  <title>"History"</title>
  <header>
    <hgroup>
      <h1>"History"</h1>
      <p>
        if carton is none { "Every change to the book." } else { "Every change to one carton." }
      </p>
    </hgroup>
    if carton is not none { <a class="button" href="/history">"Show the whole book"</a> }
  </header>
  if @page.lines.is_empty() { <p class="empty">"Nothing has happened yet."</p> }
  <HistoryLines lines={@page.lines} has_links/>
  if @page.next is some(next) {
    <p>
      match carton {
        some(id) => <a href="/history?carton={id}&before={next}">"Older changes"</a>
        none => <a href="/history?before={next}">"Older changes"</a>
      }
    </p>
  }
}

// The last few changes, for a carton's own screen.
pub view RecentChanges(carton_id: Str) {
  live page = Server.history.page(carton_id, none, 5)

  if @page is some(recent) {
    <section class="screen-only">
      <header>
        <h2>"Recent changes"</h2>
        if recent.next is not none { <a href="/history?carton={carton_id}">"See them all"</a> }
      </header>
      <HistoryLines lines={recent.lines}/>
    </section>
  }
}

view HistoryLines(lines: [Line], has_links: Bool = false) {
  <ul class="list history">
    for line in lines {
      <li>
        <div><p>{line.text}</p><small>{locale.date_time(line.at)}</small></div>
        if has_links and line.carton_id is some(id) { <a href="/cartons/{id}">"Open carton"</a> }
      </li>
    }
  </ul>
}
