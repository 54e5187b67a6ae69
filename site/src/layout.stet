// The frames that go around the screens.
import avatar { Avatar }
import icons { Icon }
import router
import widgets/dialog
import widgets/menus
import widgets/toasts
import ../../src/account { Profile }
import ../../src/requests
import ./deadline
import ./sign_in { SignInAgain }

// Goes around every screen, whether or not anyone is signed in.
pub view Layout(children: view()) {
  <title>"Before the Walls Close"</title>
  if Server.session_ended { <SignInAgain/> }

  // An invisible screen keeps its typing and its scroll position.
  <div class.signed-out={Server.session_ended}>children()</div>
  <dialog.ConfirmDialog/>
  <toasts.ToastList/>

  // The last title wins, and the screen's may be private.
  if Server.session_ended { <title>"Sign in again"</title> }
}

// Goes around the few screens that a visitor can open.
pub view Porch(children: view()) in Layout { <main class="flow narrow">children()</main> }

// Goes around the screens that need an account.
pub view Shell(children: view()) in Layout {
  live me = await Server.account.profile()

  // Prices and stages change while people are looking at them.
  task live { await Server.follow_changes() }

  task keep_time {
    loop {
      await deadline.read_server_clock()
      await sleep(10m)
    }
  }

  <div class="shell">
    <header>
      <a class="brand" href="/" aria-label="Before the Walls Close">
        <Icon name={icons.plug_zap}/><span class="app-name">"Before the Walls Close"</span>
      </a>
      <nav aria-label="Main">
        if @me.may.has(:see_site) {
          <NavLink to="/" icon={icons.land_plot}>"Site"</NavLink>
          <NavLink to="/wiring" icon={icons.list_checks}>"Wiring list"</NavLink>
          <NavLink to="/requests" icon={icons.hand}>
            "Requests"
            if @me.may.has(:answer_late) { <RequestCount/> }
          </NavLink>
        } else {
          <NavLink to="/" icon={icons.house}>"My house"</NavLink>
        }
        if @me.may.has(:manage_orders) {
          <NavLink to="/orders" icon={icons.receipt_text}>"Orders"</NavLink>
        }
        <NavLink to="/prices" icon={icons.tags}>"Price list"</NavLink>
        if @me.role is :contractor {
          <NavLink to="/people" icon={icons.users}>"People"</NavLink>
        }
      </nav>
      <AccountMenu me={@me}/>
    </header>
    <main class="flow">children()</main>
  </div>
}

view NavLink(to: Href, icon: icons.Drawing, children: view()) {
  // A house's screens are reached from the first one, so they count as part of it.
  live section = router.segments().first() else "houses"
  live is_open = "{to}" == if @section == "houses" { "/" } else { "/{@section}" }

  <a href={to} aria-current={if @is_open { "page" }}>
    <Icon name={icon}/>children()
  </a>
}

view RequestCount() {
  live waiting = Server.requests.count()

  if @waiting is some(count) and count > 0 { <span class="badge primary">"{count}"</span> }
}

view AccountMenu(me: Profile) {
  <div class="row">
    <menus.Menu class="ghost account-button" aria-label="Account">
      view label() {
        <Avatar name={me.name}/>
        <span class="user-name">{me.name}</span>
      }
      <menus.MenuLink href="/account">"Your account"</menus.MenuLink>
      <menus.MenuItem on.click={Server.sign_out("/")}>"Sign out"</menus.MenuItem>
    </menus.Menu>
  </div>
}
