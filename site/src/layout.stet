// What the screens share.
import avatar { Avatar }
import icons { Icon }
import router
import widgets/dialog
import widgets/toasts
import widgets/tooltips
import ../../src/account
import ../../src/days
import ../../src/inbox
import ./sign_in { SignInAgain }

// Goes around every screen.
pub view Layout(children: view()) {
  <title>"Where the Events Went"</title>
  if Server.session_ended { <SignInAgain/> }

  // An invisible screen keeps its typing and its scroll position.
  <div class.signed-out={Server.session_ended}>children()</div>

  // The last title wins, and the screen's may be private.
  if Server.session_ended { <title>"Sign in again"</title> }
}

// Goes around the forms that need no account.
pub view NarrowLayout(children: view()) in Layout { <main class="flow narrow">children()</main> }

// Goes around the screens that need an account, and keeps them up to date.
pub view Shell(children: view()) in Layout {
  live me = await Server.account.me()
  live today = await Server.days.today()
  live waiting = await Server.inbox.waiting_for_me()

  task live { await Server.follow_changes() }

  <div class="shell">
    <header>
      <a class="brand" href="/"><Icon name={icons.waypoints}/>"Where the Events Went"</a>
      <nav>
        <NavLink section="" href="/"><Icon name={icons.gauge}/>"Overview"</NavLink>

        // Yesterday is the latest day that's over.
        <NavLink section="days" href="/days/{@today.plus_days(-1) else @today}">
          <Icon name={icons.calendar_days}/>
          "Days"
        </NavLink>
        <NavLink section="counts" href="/counts">
          <Icon name={icons.pencil_line}/>"Counts"
        </NavLink>
        <NavLink section="explanations" href="/explanations">
          <Icon name={icons.list_checks}/>
          "Explanations"
          if @waiting > 0 { <span class="badge">"{@waiting}"</span> }
        </NavLink>
        <NavLink section="pipeline" href="/pipeline">
          <Icon name={icons.workflow}/>"Pipeline"
        </NavLink>
        if @me.role is not :engineer {
          <NavLink section="people" href="/people"><Icon name={icons.users}/>"People"</NavLink>
        }
      </nav>
      <div class="row">
        <a class="me" href="/account" aria-label="Your account">
          <Avatar name={@me.name}/>
          <span class="wide-only">{@me.name}</span>
        </a>
        <button class="ghost small" on.click={Server.sign_out("/")}>"Sign out"</button>
      </div>
    </header>
    <main class="flow">children()</main>
  </div>
  <dialog.ConfirmDialog/>
  <toasts.ToastList/>
  <tooltips.Tooltips/>
}

// It's marked as current while the address begins with `section`.
view NavLink(section: Str, children: view(), ...a) {
  <a aria-current={if (router.segments().first() else "") == section { "page" }} ...>
    children()
  </a>
}

// An input and its label. If what's typed is refused, Stet puts the reason after the label, inside
// the div.
pub view Field(label: Str, ...input) {<div><label>{label} <input .../></label></div>}
