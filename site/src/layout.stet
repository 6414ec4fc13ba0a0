// The frame that the screens share.
import avatar { Avatar }
import icons { Icon }
import router
import widgets/dialog
import widgets/toasts
import ../../src/account
import ../../src/inbox
import ./sign_in { SignInAgain }

// Goes around every screen, including the sign-in form.
pub view Layout(children: view()) {
  <title>"Ask the Boat Just Back"</title>
  if Server.session_ended { <SignInAgain/> }

  // An invisible screen keeps its typing and its scroll position.
  <div class.signed-out={Server.session_ended}>children()</div>
  <dialog.ConfirmDialog/>
  <toasts.ToastList/>

  // The last title wins, and the screen's may be private.
  if Server.session_ended { <title>"Sign in again"</title> }
}

// Goes around the small screens that need no account.
pub view Doorway(children: view()) in Layout { <main class="flow narrow">children()</main> }

// Goes around the screens that need an account.
pub view Shell(children: view()) in Layout {
  live me = await Server.account.me()
  live waiting = await Server.inbox.count()

  // Shows what other skippers have done meanwhile.
  task live { await Server.follow_changes() }

  <div class="shell">
    <header>
      <a class="brand" href="/"><Icon name={icons.sailboat}/>"Ask the Boat Just Back"</a>
      <nav>
        <a href="/" aria-current={current("")}><Icon name={icons.messages_square}/>"Board"</a>
        <a href="/inbox" aria-current={current("inbox")}>
          <Icon name={icons.inbox}/>
          "Inbox"
          if @waiting > 0 { <span class="count">"{@waiting}"</span> }
        </a>
        <a href="/log" aria-current={current("log")}><Icon name={icons.notebook_pen}/>"My log"</a>
        <a href="/anchorages" aria-current={current("anchorages")}>
          <Icon name={icons.anchor}/>
          "Anchorages"
        </a>
      </nav>
      <a class="row me" href="/account" aria-label="Your account">
        <Avatar name={@me.profile.name}/>
        <span class="wide-only">{@me.profile.name}</span>
      </a>
    </header>
    <main class="flow">children()</main>
  </div>
}

// The `aria-current` of the link to the addresses that begin with `section`.
fn current(section: Str) -> Literal? {
  if (router.segments().first() else "") == section { "page" } else { none }
}

// An input and its label. If what's typed is refused, Stet puts the reason after the label, inside
// the div.
pub view Field(label: Str, ...input) {<div><label>{label} <input .../></label></div>}

pub view DialogButtons(accept: Str, on.cancel) {
  <footer>
    <button type="button" on.click={on.cancel()}>"Cancel"</button>
    <button class="primary">{accept}</button>
  </footer>
}

// Takes the place of a list that has nothing in it.
pub view Empty(icon: icons.Drawing, title: Str, children: view()) {
  <div class="empty">
    <Icon name={icon}/>
    <h3>{title}</h3>
    children()
  </div>
}
