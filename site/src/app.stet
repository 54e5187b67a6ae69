// The page. Each screen is a view with an address, in one of the files that's imported here.
import calls { CallError }
import ./layout { Layout }
import ./account_screen
import ./prices_screen
import ./history_screen
import ./house_screen
import ./orders_screen
import ./people_screen
import ./requests_screen
import ./reset_screens
import ./room_screen
import ./setup_screen
import ./site_screen
import ./statement_screen
import ./welcome { Welcome }
import ./wiring_screen
import ./work_screen

// This takes a screen's place if there's no such address, or if a query that the screen awaits is
// refused.
view ErrorPage(error: CallError) at else in Layout {
  // If a session has just ended, the layout is already offering a sign-in.
  if error.kind is :signed_out and not Server.session_ended {
    <Welcome/>
  } else {
    <div class="refusal stack">
      <h1>{error.message}</h1>
      <a href="/">"Go to the first page"</a>
    </div>
  }
}
