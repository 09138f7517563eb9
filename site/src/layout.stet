// What the screens share.
import avatar { Avatar }
import icons { Icon }
import router
import widgets/dialog
import widgets/menus
import widgets/toasts
import ../../src/account { Profile }
import ./sign_in { SignInAgain }
import ./timer_bar { TimerBar }

// Goes around every screen.
pub view Layout(children: view()) {
  live me = await Server.account.me()

  task live { await Server.follow_changes() }

  <title>"The Honest Wait"</title>
  if Server.session_ended { <SignInAgain/> }

  // An invisible screen keeps its typing and its scroll position.
  <div class="shell" class.signed-out={Server.session_ended}>
    <header>
      <a class="brand" href="/"><Icon name={icons.hourglass}/>"The Honest Wait"</a>
      <Navigation me={@me}/>
      <div class="row">
        if @me is some(profile) {
          <AccountMenu name={profile.name}/>
        } else if router.segments() != ["sign-in"] {
          <a class="button" href="/sign-in">"Sign in or join"</a>
        }
      </div>
    </header>
    <main class="flow">
      if @me is not none { <TimerBar/> }
      children()
    </main>
    <dialog.ConfirmDialog/>
    <toasts.ToastList/>
  </div>

  // The last title wins, and the screen's may be private.
  if Server.session_ended { <title>"Sign in again"</title> }
}

// Goes around a screen that's just one form.
pub view NarrowLayout(children: view()) in Layout { <div class="stack one-form">children()</div> }

view Navigation(me: Profile?) {
  live section = router.segments().first() else "counters"

  <nav>
    <a href="/" aria-current={if @section == "counters" { "page" }}>
      <Icon name={icons.store}/>"Counters"
    </a>
    if me is not none {
      <a href="/waits" aria-current={if @section == "waits" { "page" }}>
        <Icon name={icons.ticket}/>"My waits"
      </a>
    }
    if me?.is_coordinator == true {
      <a href="/manage" aria-current={if @section == "manage" { "page" }}>
        <Icon name={icons.clipboard_list}/>"Manage"
      </a>
      <a href="/people" aria-current={if @section == "people" { "page" }}>
        <Icon name={icons.users}/>"People"
      </a>
    }
    <a href="/how-it-works" aria-current={if @section == "how-it-works" { "page" }}>
      <Icon name={icons.lightbulb}/>"How it works"
    </a>
  </nav>
}

view AccountMenu(name: Str) {
  <menus.Menu class="ghost" aria-label="Account menu for {name}">
    view label() {
      <Avatar name={name}/><span class="wide-only account-name">{name}</span>
    }
    <menus.MenuLink href="/account">"Your account"</menus.MenuLink>
    <menus.MenuItem on.click={Server.sign_out("/")}>"Sign out"</menus.MenuItem>
  </menus.Menu>
}

// An input and its label. If what's typed is refused, Stet puts the reason after the label, inside
// the div.
pub view Field(label: Str, ...input) {<div><label>{label} <input .../></label></div>}
