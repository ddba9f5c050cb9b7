// The page. Each screen is a view with an address. To add one, write it in a file of its own and
// import that file here.
import calls { CallError }
import site
import ./account_screen
import ./contests_screen
import ./demonstration_screen
import ./layout { Layout }
import ./overview_screen
import ./panel_screen
import ./people_screen
import ./queue_screen
import ./reset_screens
import ./sheet_screen
import ./sign_in { SignInForm }
import ./standings_screen
import ./stations_screen
import ./student_marks_screen
import ./students_screen

// Examiners may share a device, so a sign-out leaves no unsaved mark sheet on it.
const config = site.Config { erase_unsent_at_sign_out: true }

// This takes a screen's place if there's no such address, or if a query that the screen awaits is
// refused.
view ErrorPage(error: CallError) at else in Layout {
  // If a session has just ended, the layout is already offering a sign-in.
  if error.kind is :signed_out and not Server.session_ended {
    <SignInForm/>
  } else {
    <div class="empty refusal">
      <h2>{error.message}</h2>
      <a href="/">"Go to the contests"</a>
    </div>
  }
}
