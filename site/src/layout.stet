// What the screens share.
import avatar { Avatar }
import drafts
import icons { Icon }
import router
import widgets/dialog
import widgets/menus
import widgets/toasts
import ../../src/account
import ../../src/offers
import ./sign_in { SignInAgain }
import ./tank_drawing { SteelGradient }

// Goes around every screen.
pub view Layout(children: view()) {
  <title>"Will the Tank Go In"</title>
  if Server.session_ended { <SignInAgain/> }

  // An invisible screen keeps its typing and its scroll position.
  <div class.signed-out={Server.session_ended}>children()</div>
  <dialog.ConfirmDialog/>
  <toasts.ToastList/>
  <SteelGradient/>

  // The last title wins, and the screen's may be private.
  if Server.session_ended { <title>"Sign in again"</title> }
}

// Goes around the screens that need no account.
pub view Lobby(children: view()) in Layout { <main class="flow narrow">children()</main> }

// Goes around the screens that need an account.
pub view Shell(children: view()) in Layout {
  live name = await Server.account.my_name()
  live is_staff = await Server.account.is_staff()
  live waiting = await Server.offers.waiting_count()

  task live { await Server.follow_changes() }

  <div class="shell">
    <header>
      <a class="brand" href="/"><Icon name={icons.cylinder}/>"Will the Tank Go In"</a>
      <nav>
        <a href="/" aria-current={page_if_in(["", "tanks", "new-tank"])}>
          <Icon name={icons.layout_grid}/>
          "Tanks"
        </a>
        <a href="/offers" aria-current={page_if_in(["offers"])}>
          <Icon name={icons.handshake}/>
          "Offers"
          if @waiting > 0 {
            <span class="badge" title="Waiting for you">{@waiting}</span>
          }
        </a>
        if @is_staff {
          <a href="/people" aria-current={page_if_in(["people"])}>
            <Icon name={icons.users}/>
            "People"
          </a>
        } else {
          <a href="/cellar" aria-current={page_if_in(["cellar"])}>
            <Icon name={icons.door_open}/>
            "My cellar"
          </a>
        }
      </nav>
      <AccountMenu name={@name}/>
    </header>
    <main class="flow">
      <drafts.UnsavedDrafts/>
      children()
    </main>
  </div>
}

// Saves a winery from filling in a form that the server would refuse.
pub view StaffOnly(children: view()) in Shell {
  live is_staff = await Server.account.is_staff()

  if @is_staff { children() } else { <p class="empty">"This page is for the builder's staff."</p> }
}

fn page_if_in(sections: [Str]) -> Literal? {
  if sections.has(router.segments().first() else "") { "page" } else { none }
}

view AccountMenu(name: Str) {
  <menus.Menu class="ghost account-menu" aria-label="Account">
    view label() {
      <Avatar name={name}/>
      <span class="wide-only">{name}</span>
    }
    <menus.MenuLink href="/account">"Change password"</menus.MenuLink>
    <menus.MenuItem on.click={Server.sign_out("/")}>"Sign out"</menus.MenuItem>
  </menus.Menu>
}

// An input and its label. If what's typed is refused, Stet puts the reason after the label, inside
// the div.
pub view Field(label: Str, ...input) {<div><label>{label} <input .../></label></div>}

pub view NumberField(label: Str, unit: Str, is_optional: Bool = false, ...input) {
  <div>
    <label>
      {label}
      <span class="input">
        <input inputmode="numeric" autocomplete="off" required={not is_optional} .../>
        <span aria-hidden="true">{unit}</span>
      </span>
    </label>
  </div>
}
