// The page. Each screen is a view with an address. To add one, write it in a file of its own and
// import that file here.
import calls { CallError }
import site
import ./layout { Layout }
import ./account_screen
import ./action_screen
import ./actions_screen
import ./today_screen
import ./audit_screen
import ./checklist_screen
import ./coverage_screen
import ./log_screen
import ./people_screen
import ./question_screen
import ./ranking_screen
import ./report_screen
import ./reset_screens
import ./stations_screen
import ./welcome { Welcome }

// Tablets are shared.
const config = site.Config {
  // A team leader's draft has answers that the next auditor mustn't see.
  erase_unsent_at_sign_out: true,
  // The server can't tell who opened an address, so it would draw the screens that OwnScreen hides.
  render: :in_browser,
}

// This takes a screen's place if there's no such address, or if a query that the screen awaits is
// refused.
view ErrorPage(error: CallError) at else in Layout {
  // If a session has just ended, the layout is already offering a sign-in.
  if error.kind is :signed_out and not Server.session_ended {
    <Welcome/>
  } else {
    <main class="flow narrow">
      <h1>{error.message}</h1>
      <a href="/">"Go to today's stations"</a>
    </main>
  }
}
