// What the screens share.
import avatar { Avatar }
import icons { Icon }
import router
import widgets/dialog
import widgets/menus
import widgets/toasts
import ../../src/account
import ./sign_in { SignInAgain }

// Goes around every screen.
pub view Layout(children: view()) {
  <title>"Sample Kit Library"</title>
  if Server.session_ended { <SignInAgain/> }

  // An invisible screen keeps its typing and its scroll position.
  <div class.signed-out={Server.session_ended}>children()</div>
  <dialog.ConfirmDialog/>
  <toasts.ToastList/>

  // The last title wins, and the screen's may be private.
  if Server.session_ended { <title>"Sign in again"</title> }
}

// Goes around the screens for someone who isn't signed in.
pub view Doorway(children: view()) in Layout { <main class="flow narrow">children()</main> }

// Goes around the screens that need an account.
pub view Shell(children: view()) in Layout {
  live name = await Server.account.my_name()
  live is_lead = await Server.account.is_lead()

  // This brings other people's loans and rule changes to every open screen.
  task live { await Server.follow_changes() }

  <div class="shell">
    <header>
      <a class="brand" href="/"><Icon name={icons.recycle}/>"Sample Kit Library"</a>
      <nav>
        <NavLink href="/" section=""><Icon name={icons.layout_grid}/>"Shelf"</NavLink>
        <NavLink href="/loans" section="loans"><Icon name={icons.hand_helping}/>"My loans"</NavLink>
        <NavLink href="/rules" section="rules"><Icon name={icons.signpost}/>"Rules"</NavLink>
      </nav>
      <menus.Menu class="ghost" aria-label="Account menu">
        view label() {
          <Avatar name={@name}/><span class="wide-only">{@name}</span>
        }
        <menus.MenuLink href="/account">"Your account"</menus.MenuLink>
        if @is_lead { <menus.MenuLink href="/people">"People"</menus.MenuLink> }
        <menus.MenuItem on.click={Server.sign_out("/")}>"Sign out"</menus.MenuItem>
      </menus.Menu>
    </header>
    <main class="flow">children()</main>
  </div>
}

// `section` is the first segment of the addresses for which this link is marked as current.
view NavLink(section: Str, children: view(), ...a) {
  <a aria-current={if (router.segments().first() else "") == section { "page" }} ...>
    children()
  </a>
}

// An input and its label. If what's typed is refused, Stet puts the reason after the label, inside
// the div.
pub view Field(label: Str, ...input) {<div><label>{label} <input .../></label></div>}
