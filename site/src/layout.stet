// The frames that go around the screens.
import avatar { Avatar }
import icons { Icon }
import router
import widgets/dialog
import widgets/toasts
import ../../src/account
import ../../src/requests
import ./sign_in { SignInAgain }
import ./skyline { Skyline }

view Layout(children: view()) {
  <title>"Hut Codes"</title>
  if Server.session_ended { <SignInAgain/> }

  // An invisible screen keeps its typing and its scroll position.
  <div class.signed-out={Server.session_ended}>children()</div>
  <dialog.ConfirmDialog/>
  <toasts.ToastList/>

  // The last title wins, and the screen's may be private.
  if Server.session_ended { <title>"Sign in again"</title> }
}

// Goes around the screens that need no account.
pub view Outside(children: view()) in Layout { <Porch>children()</Porch> }

pub view Porch(children: view()) {
  <div class="porch">
    <main class="stack">
      <hgroup>
        <p class="brand"><Icon name={icons.lock_keyhole}/>"Hut Codes"</p>
        <p>"Ask for a trip, get the code, and help keep the club's huts locked."</p>
      </hgroup>
      children()
    </main>
    <Skyline name="Hut Codes"/>
  </div>
}

// Goes around the members' screens.
pub view Shell(children: view()) in Layout {
  live name = await Server.account.my_name()
  live is_warden = await Server.account.is_warden()
  live waiting_count = await Server.requests.waiting_count()

  task live { await Server.follow_changes() }

  <div class="shell">
    <header>
      <a class="brand" href="/"><Icon name={icons.lock_keyhole}/>"Hut Codes"</a>
      <nav>
        <NavLink href="/" section=""><Icon name={icons.footprints}/>"Your trips"</NavLink>
        <NavLink href="/huts" section="huts"><Icon name={icons.house}/>"Huts"</NavLink>
        if @is_warden {
          <NavLink href="/register" section="register">
            <Icon name={icons.key_round}/>"Register"
          </NavLink>
          <NavLink href="/requests" section="requests">
            <Icon name={icons.inbox}/>
            "Requests"
            if @waiting_count > 0 { <span class="badge warning">{@waiting_count}</span> }
          </NavLink>
          <NavLink href="/people" section="people"><Icon name={icons.users}/>"People"</NavLink>
        }
      </nav>
      <div class="row">
        <a href="/account" class="account" aria-label="Your account"><Avatar name={@name}/></a>
        // This waits for unfinished saves itself, and holds even if the tab is closed meanwhile.
        <button class="ghost" on.click={Server.sign_out("/")}>"Sign out"</button>
      </div>
    </header>
    <main class="flow">children()</main>
  </div>
}

// `section` is the first part of the addresses that the link stands for.
view NavLink(section: Str, children: view(), ...a) {
  live is_current = (router.segments().first() else "") == section

  <a aria-current={if @is_current { "page" }} ...>
    children()
  </a>
}

// An input and its label. If what's typed is refused, Stet puts the reason after the label, inside
// the div.
pub view Field(label: Str, ...input) {<div><label>{label} <input .../></label></div>}
