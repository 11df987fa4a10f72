// The page. Each screen is a view with an address, in one of the files that's imported here.
import calls { CallError }
import site
import ./layout { Porch, Shell }
import ./account_screen
import ./huts_screen
import ./lock_screen
import ./my_trips_screen
import ./new_trip_screen
import ./people_screen
import ./register_screen
import ./requests_screen
import ./reset_screens
import ./sign_in { SignInForm }
import ./trip_screen

const config = site.Config {}

// This takes a screen's place if there's no such address, or if a query that the screen awaits is
// refused. A visitor is refused the Shell's queries too, and so gets this without it.
view ErrorPage(error: CallError) at else in Shell {
  // If a session has just ended, the layout is already offering a sign-in.
  if error.kind is :signed_out and not Server.session_ended {
    <Porch><SignInForm/></Porch>
  } else {
    <div class="card stack">
      <h1>{error.message}</h1>
      <a href="/">"Go to your trips"</a>
    </div>
  }
}
