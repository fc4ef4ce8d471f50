// The frame around the screens.
import avatar { Avatar }
import icons { Icon }
import router
import widgets/dialog
import widgets/menus { Menu, MenuItem, MenuLink }
import widgets/toasts
import ../../src/account
import ../../src/shop
import ./sign_in { SignInAgain }

// Goes around every screen.
pub view Layout(children: view()) {
  <title>"Chair Rent"</title>
  if Server.session_ended { <SignInAgain/> }

  // An invisible screen keeps its typing and its scroll position.
  <div class.signed-out={Server.session_ended}>
    children()
    <toasts.ToastList/>
    <dialog.ConfirmDialog/>
  </div>

  // The last title wins, and the screen's may be private.
  if Server.session_ended { <title>"Sign in again"</title> }
}

// Goes around what a visitor can see.
pub view ShopFront(children: view()) {
  live name = Server.shop.name()

  <div class="shop-front">
    <header>
      <span class="pole"></span>
      <p class="shop-name">{@name else ""}</p>
      <p>"Pay your cut up to the ceiling. After that, it's all yours."</p>
    </header>
    <main class="stack">children()</main>
  </div>
}

// Goes around the screens that need an account.
pub view Shell(children: view()) in Layout {
  live me = await Server.account.me()
  live name = await Server.shop.name()

  task live { await Server.follow_changes() }

  <div class="shell">
    <header>
      <a class="brand" href="/"><span class="pole"></span>{@name}</a>
      <nav>
        if @me.is_owner {
          <NavLink to="floor"><Icon name={icons.armchair}/>"Floor"</NavLink>
        }
        <NavLink to="week"><Icon name={icons.scissors}/>"My week"</NavLink>
        <NavLink to="lending"><Icon name={icons.handshake}/>"Lent days"</NavLink>
        <NavLink to="bills"><Icon name={icons.receipt_text}/>"Bills"</NavLink>
        if @me.is_owner {
          <NavLink to="people"><Icon name={icons.users}/>"People"</NavLink>
          <NavLink to="setup"><Icon name={icons.sliders_horizontal}/>"Setup"</NavLink>
        }
      </nav>
      <div class="row">
        <Menu class="ghost" aria-label="Account">
          view label() {
            <Avatar name={@me.name}/> <span class="wide-only">{@me.name}</span>
          }
          <MenuLink href="/account">"Your account"</MenuLink>
          <MenuItem on.click={Server.sign_out("/")}>"Sign out"</MenuItem>
        </Menu>
      </div>
    </header>
    <main class="flow">children()</main>
  </div>
}

view NavLink(to: Str, children: view()) {
  <a href="/{to}" aria-current={if router.segments().first() == to { "page" }}>
    children()
  </a>
}
