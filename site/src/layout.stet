// The frames around the screens.
import avatar { Avatar }
import drafts
import icons { Icon }
import router
import widgets/dialog
import widgets/toasts
import ../../src/account
import ../../src/sheets
import ./sign_in { SignInAgain }
import ./typed { Typed }

// Goes around every screen.
pub view Layout(children: view()) {
  <title>"The Pallet Pattern Book"</title>
  if Server.session_ended { <SignInAgain/> }

  // An invisible screen keeps its typing and its scroll position.
  <div class.signed-out={Server.session_ended}>children()</div>
  <dialog.ConfirmDialog/>
  <toasts.ToastList/>

  // The last title wins, and the screen's may be private.
  if Server.session_ended { <title>"Sign in again"</title> }
}

// The frame for someone who may not be signed in.
pub view Doorway(children: view()) {
  <main class="flow narrow doorway">
    <hgroup>
      <Icon name={icons.boxes}/>
      <strong>"The Pallet Pattern Book"</strong>
      <p>"How to stack each carton so that the tower takes the pallet."</p>
    </hgroup>
    children()
  </main>
}

pub view VisitorLayout(children: view()) in Layout { <Doorway>children()</Doorway> }

// Goes around the screens that need an account.
pub view Shell(children: view()) in Layout {
  live name = await Server.account.my_name()
  live is_supervisor = await Server.account.is_supervisor()
  live queue_size = await Server.sheets.queue_size()

  // This is what redraws a screen when someone else corrects a carton.
  task live { await Server.follow_changes() }

  <div class="shell">
    <header>
      <a class="brand" href="/"><Icon name={icons.boxes}/>"Pattern Book"</a>
      <Navigation is_supervisor={@is_supervisor} queue_size={@queue_size}/>
      <div class="row">
        <a class="button ghost" href="/account" aria-label="Your account">
          <Avatar name={@name}/>
          <span class="wide-only"><Typed text={@name}/></span>
        </a>
        <button class="ghost" on.click={Server.sign_out("/")}>"Sign out"</button>
      </div>
    </header>
    <main class="flow">children() <drafts.UnsavedDrafts/></main>
  </div>
}

view Navigation(is_supervisor: Bool, queue_size: Int) {
  live section = Text(router.segments().first() else "cartons")

  <nav>
    <a href="/" aria-current={if @section is "cartons" | "patterns" { "page" }}>
      <Icon name={icons.package}/>
      "Cartons"
    </a>
    if is_supervisor {
      <a href="/approvals" aria-current={if @section == "approvals" { "page" }}>
        <Icon name={icons.clipboard_check}/>
        "Approvals"
        if queue_size > 0 { <span class="badge warning">"{queue_size}"</span> }
      </a>
    }
    <a href="/tower" aria-current={if @section == "tower" { "page" }}>
      <Icon name={icons.warehouse}/>
      "Tower"
    </a>
    <a href="/history" aria-current={if @section == "history" { "page" }}>
      <Icon name={icons.history}/>
      "History"
    </a>
    if is_supervisor {
      <a href="/people" aria-current={if @section == "people" { "page" }}>
        <Icon name={icons.users}/>
        "People"
      </a>
    }
  </nav>
}
