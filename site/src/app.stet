// The page. Each screen is a view with an address, in one of the files that's imported here.
import calls { CallError }
import site
import widgets/dialog
import ../../src/toolroom
import ./layout { Layout, Masthead }
import ./account_screen
import ./cabinet_screen
import ./cutter_screen
import ./people_screen
import ./reset_screens
import ./sign_in { SignInForm }
import ./stock_screen
import ./toolroom_screen
import ./wear_screen

const config = site.Config {}

// Only a grind undoes a call-in, and a list may move under a finger. So every screen asks first.
claim before Server.toolroom.call_in(_) { dialog.confirm returned true }

// This takes a screen's place if there's no such address, or if a query that the screen awaits is
// refused.
view ErrorPage(error: CallError) at else in Layout {
  // If a session has just ended, the layout is already offering a sign-in.
  if error.kind is :signed_out and not Server.session_ended {
    <main class="flow lobby">
      <Masthead/>
      <SignInForm/>
      <p class="muted centered">"New here? Ask the toolroom to invite you."</p>
    </main>
  } else {
    <div class="stack refusal">
      <h1>{error.message}</h1>
      <a class="button" href="/">"Go to the cabinet"</a>
    </div>
  }
}
