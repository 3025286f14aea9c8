// What the screens share.
import avatar { Avatar }
import icons { Icon }
import router
import widgets/dialog
import widgets/menus
import widgets/toasts
import ../../src/account
import ./sign_in { SignInAgain }

// Goes around every screen, including the sign-in form.
pub view Layout(children: view()) {
  <title>"Where the Booster Seat Is"</title>
  if Server.session_ended { <SignInAgain/> }

  // An invisible screen keeps its typing and its scroll position.
  <div class.signed-out={Server.session_ended}>children()</div>
  <dialog.ConfirmDialog/>
  <toasts.ToastList/>

  // The last title wins, and the screen's may be private.
  if Server.session_ended { <title>"Sign in again"</title> }
}

// Goes around the small screens that come before signing in.
pub view Doorway(children: view()) in Layout { <main class="flow narrow">children()</main> }

// Goes around the screens that need an account.
pub view Shell(children: view()) in Layout {
  live me = await Server.account.me()

  // Shows what the rest of the carpool has done meanwhile.
  task live { await Server.follow_changes() }

  <div class="shell">
    <header>
      <a class="brand" href="/"><Logo/>"Booster Seat"</a>
      <nav aria-label="Main">
        <a href="/" aria-current={current_if("")}><Icon name={icons.calendar_days}/>"Week"</a>
        <a href="/driving" aria-current={current_if("driving")}>
          <Icon name={icons.car}/>"My rides"
        </a>
        <a href="/boosters" aria-current={current_if("boosters")}>
          <Icon name={icons.armchair}/>"Boosters"
        </a>
        <a href="/roster" aria-current={current_if("roster")}>
          <Icon name={icons.house}/>
          "Families"
        </a>
        if @me.role is :organizer {
          <a href="/people" aria-current={current_if("people")}>
            <Icon name={icons.users}/>
            "People"
            if @me.newcomers > 0 {
              <span class="badge newcomers">
                "{@me.newcomers}" <span class="sr-only">" waiting"</span>
              </span>
            }
          </a>
        }
      </nav>
      <menus.Menu class="ghost" aria-label="Your account">
        view label() {
          <Avatar name={@me.name}/>
          <span class="wide-only">{@me.name}</span>
        }
        <menus.MenuLink href="/account">"Name and password"</menus.MenuLink>
        <menus.MenuItem on.click={Server.sign_out("/")}>"Sign out"</menus.MenuItem>
      </menus.Menu>
    </header>
    children()
  </div>
}

fn current_if(section: Str) -> Literal? {
  if (router.segments().first() else "") == section { "page" } else { none }
}

pub view Logo() { <span class="logo"><Icon name={icons.armchair}/></span> }

// An input and its label. If what's typed is refused, Stet puts the reason after the label, inside
// the div.
pub view Field(label: Str, ...input) {<div><label>{label} <input .../></label></div>}
