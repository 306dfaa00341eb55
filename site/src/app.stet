// The page. Each screen is a view with an address, in one of the files that's imported here.
import calls { CallError }
import site
import ./layout { Layout }
import ./account_screen
import ./board_screen
import ./book_screen
import ./job_screen
import ./people_screen
import ./posting_screens
import ./reset_screens
import ./slips_screen
import ./welcome { Welcome }

// Members may share the shop's computer, and a piece is as secret while it's being typed.
const config = site.Config { erase_unsent_at_sign_out: true }

// This takes a screen's place if there's no such address, or if a query that the screen awaits is
// refused.
view ErrorPage(error: CallError) at else in Layout {
  // If a session has just ended, the layout is already offering a sign-in.
  if error.kind is :signed_out and not Server.session_ended {
    <Welcome/>
  } else {
    <main class="flow narrow">
      <h1>{error.message}</h1>
      <a href="/">"See what's on the press"</a>
    </main>
  }
}
