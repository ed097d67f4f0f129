// What the screens share.
import avatar { Avatar }
import icons { Icon }
import router
import widgets/dialog
import widgets/toasts
import ../../src/account
import ./sign_in { SignInAgain }

// Goes around every screen.
pub view Layout(children: view()) {
  <title>"Tubs in the Hold"</title>
  if Server.session_ended { <SignInAgain/> }

  // An invisible screen keeps its typing and its scroll position.
  <div class.signed-out={Server.session_ended}>children()</div>

  // The last title wins, and the screen's may be private.
  if Server.session_ended { <title>"Sign in again"</title> }
}

// Goes around the screens that a visitor can see.
pub view VisitorLayout(children: view()) in Layout { <Gangway>children()</Gangway> }

pub view Gangway(children: view()) {
  <main class="gangway">
    <hgroup>
      <p class="wordmark"><Icon name={icons.ship}/>"Tubs in the Hold"</p>
      <p class="muted">"Stow it at sea the way you'll land it in port."</p>
    </hgroup>
    children()
  </main>
}

// Goes around the crew's screens.
pub view Shell(children: view()) in Layout {
  live name = await Server.account.my_name()
  live is_mate = await Server.account.is_staff()

  task live { await Server.follow_changes() }

  <div class="shell">
    <header>
      <a class="brand" href="/"><Icon name={icons.ship}/>"Tubs in the Hold"</a>
      <nav>
        <NavLink href="/"><Icon name={icons.boxes}/>"Hold"</NavLink>
        <NavLink href="/landing"><Icon name={icons.anchor}/>"Landing"</NavLink>
        <NavLink href="/order"><Icon name={icons.list_ordered}/>"Order"</NavLink>
        <NavLink href="/catch"><Icon name={icons.fish}/>"Catch"</NavLink>
        if @is_mate {
          <NavLink href="/layout"><Icon name={icons.ruler}/>"Layout"</NavLink>
          <NavLink href="/people"><Icon name={icons.users}/>"Crew"</NavLink>
        }
      </nav>
      <a class="row me" href="/account" aria-label="Your account">
        <Avatar name={@name}/>
        <span class="wide-only">{@name}</span>
      </a>
    </header>
    children()
  </div>
  <dialog.ConfirmDialog/>
  <toasts.ToastList/>
}

view NavLink(href: Href, children: view()) {
  live is_current = "{href}" == "/{router.segments().first() else ""}"

  <a href={href} aria-current={if @is_current { "page" }}>
    children()
  </a>
}

// An input and its label. If what's typed is refused, Stet puts the reason after the label, inside
// the div.
pub view Field(label: Str, ...input) {<div><label>{label} <input .../></label></div>}
