// The page. Each screen is a view with an address, in one of the files that are imported here.
import calls { CallError }
import site
import widgets/dialog
import ./layout { Layout }
import ./account_screen
import ./book/screen
import ./home_screen
import ./loop_editor
import ./loop_screen
import ./loops_screen
import ./people_screen
import ./reset_screens
import ./welcome { Welcome }

// A tap beside a Dialog closes it, and loses what was typed in it. An AlertDialog stays open.
claim never uses dialog.Dialog

const config = site.Config {}

// This takes a screen's place if there's no such address, or if a query that the screen awaits is
// refused.
view ErrorPage(error: CallError) at else in Layout {
  // If a session has just ended, the layout is already offering a sign-in.
  if error.kind is :signed_out and not Server.session_ended {
    <Welcome/>
  } else {
    <main class="flow narrow">
      <h1>{error.message}</h1>
      <a href="/">"Go to the field books"</a>
    </main>
  }
}
