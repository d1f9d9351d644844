// The page. Each screen is a view with an address, in one of the files that's imported here.
import calls { CallError }
import site
import ./account_screen
import ./board_screen
import ./layout { Layout, Welcome }
import ./people_screen
import ./releases_screen
import ./reset_screens
import ./routes_screen
import ./sheet_screen
import ./sign_in { SignInForm }
import ./stops_screen

const config = site.Config {}

// This takes a screen's place if there's no such address, or if a query that the screen awaits is
// refused.
view ErrorPage(error: CallError) at else in Layout {
  <Welcome>
    // If a session has just ended, the layout is already offering a sign-in.
    if error.kind is :signed_out and not Server.session_ended {
      <SignInForm/>
    } else {
      <div class="card stack">
        <h1>{error.message}</h1>
        <a href="/">"Go to the board"</a>
      </div>
    }
  </Welcome>
}
