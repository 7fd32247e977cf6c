// What the screens share.
import icons { Icon }
import widgets/dialog
import widgets/toasts
import ../../src/account
import ./sign_in { SignInAgain }

// Goes around every screen.
pub view Root(children: view()) {
  <title>"Snow on the Seabed"</title>
  if Server.session_ended { <SignInAgain/> }

  // An invisible screen keeps its typing and its scroll position.
  <div class.signed-out={Server.session_ended}>children()</div>
  <dialog.ConfirmDialog/>
  <toasts.ToastList/>

  // The last title wins, and the screen's may be private.
  if Server.session_ended { <title>"Sign in again"</title> }
}

// Goes around the screens that a visitor can see.
pub view Layout(children: view()) in Root {
  <header class="top-bar"><Brand/></header>
  <main class="flow">children()</main>
}

// Goes around the screens that need an account.
pub view PlayerLayout(children: view()) in Root {
  live name = await Server.account.my_name()

  // Shows the other players' moves as they're made.
  task live { await Server.follow_changes() }

  <header class="top-bar">
    <Brand/>
    <nav>
      <a href="/how-to-play">"How to play"</a>
      <a href="/account" class="own-name">{@name}</a>
      <button class="ghost small" on.click={Server.sign_out("/")}>"Sign out"</button>
    </nav>
  </header>
  <main class="flow">children()</main>
}

view Brand() {
  <a class="brand" href="/" aria-label="Snow on the Seabed">
    <Icon name={icons.snowflake}/>
    <span>"Snow on the Seabed"</span>
  </a>
}

// An input and its label. If what's typed is refused, Stet puts the reason after the label, inside
// the div.
pub view Field(label: Str, ...input) {<div><label>{label} <input .../></label></div>}
