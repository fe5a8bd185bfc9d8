// The frame that the screens share. A screen can ask it for more room, by drawing `MessagesOnTop`,
// or by the class `fills-window` in style.css.
import avatar { Avatar }
import drafts
import icons { Icon }
import router
import widgets/dialog
import widgets/menus
import widgets/toasts
import widgets/tooltips
import ../../src/account
import ./sign_in { SignInAgain }

// It's a number because the next screen may appear before the last has gone.
var asking_for_messages_on_top = 0

// Draws nothing. While it's there, toasts and notices go over the top bar.
pub view MessagesOnTop() {
  task ask {
    @asking_for_messages_on_top += 1
    on_exit(() => { @asking_for_messages_on_top -= 1 })
    await sleep(forever)
  }
}

// Goes around every screen.
pub view Layout(children: view()) {
  <title>"One Day of Traffic"</title>
  if Server.session_ended { <SignInAgain/> }

  // An invisible screen keeps its typing and its scroll position.
  <div
    class.signed-out={Server.session_ended}
    class.messages-on-top={@asking_for_messages_on_top > 0}
  >
    children()
  </div>
  <drafts.UnsavedDrafts/>
  <dialog.ConfirmDialog/>
  <toasts.ToastList/>
  <tooltips.Tooltips delay={50ms}/>

  // The last title wins, and the screen's may be private.
  if Server.session_ended { <title>"Sign in again"</title> }
}

// Goes around the screens that need an account.
pub view Shell(children: view()) in Layout {
  live name = await Server.account.my_name()
  live is_organizer = await Server.account.is_organizer()
  live section = router.segments().first() else "streets"

  // Shows what the neighbors have done meanwhile.
  task live { await Server.follow_changes() }

  <div class="shell">
    <header>
      <a class="brand" href="/"><CrossingSign/>"One Day of Traffic"</a>
      <nav>
        <NavLink href="/" is_current={@section == "streets"}>
          <Icon name={icons.signpost}/>"Streets"
        </NavLink>
        <NavLink href="/turns" is_current={@section == "turns"}>
          <Icon name={icons.hand}/>"Your turns"
        </NavLink>
        <NavLink href="/dates" is_current={@section == "dates"}>
          <Icon name={icons.calendar_off}/>"Unusual dates"
        </NavLink>
        if @is_organizer {
          <NavLink href="/people" is_current={@section == "people"}>
            <Icon name={icons.users}/>"People"
          </NavLink>
        }
      </nav>
      <div class="row"><AccountMenu name={@name}/></div>
    </header>
    <main class="flow">children()</main>
  </div>
}

view AccountMenu(name: Str) {
  <menus.Menu class="ghost" aria-label="Account">
    view label() {
      <Avatar name={name}/>
      <span class="wide-only account-name">{name}</span>
    }
    <menus.MenuLink href="/account">"Your account"</menus.MenuLink>
    <menus.MenuItem on.click={Server.sign_out("/")}>"Sign out"</menus.MenuItem>
  </menus.Menu>
}

// Goes around the small screens that a visitor can reach.
pub view Doorway(children: view()) in Layout {
  <main class="flow narrow">children()</main>
}

pub view NavLink(is_current: Bool, children: view(), ...a) {
  <a aria-current={if is_current { "page" }} ...>
    children()
  </a>
}

pub view CrossingSign() {
  <span class="crossing-sign"><Icon name={icons.footprints}/></span>
}
