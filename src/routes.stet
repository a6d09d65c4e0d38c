// The server's routes.
import server/backend
import server/http
import ./account
import ./account_mail
import ./action_lists
import ./actions
import ./audits
import ./board
import ./checklist
import ./coverage
import ./days
import ./evidence
import ./history
import ./people
import ./ranking
import ./reminders
import ./reports
import ./reset
import ./state { database }
import ./stations

// To keep one user from filling the server, add `calls_per_tenant` (`stet doc OVERLOAD`).
pub fn config() -> http.Config {
  http.Config {
    logged_params: ["id"],  // The log shows each mutation's id, so it mustn't be a secret.
  }
}

// A file's add_routes serves its queries and mutations.
pub fn add(edit router: backend.Router) {
  account.add_routes(edit router)
  action_lists.add_routes(edit router)
  actions.add_routes(edit router)
  audits.add_routes(edit router)
  board.add_routes(edit router)
  checklist.add_routes(edit router)
  coverage.add_routes(edit router)
  evidence.add_routes(edit router)
  history.add_routes(edit router)
  people.add_routes(edit router)
  ranking.add_routes(edit router)
  reminders.add_routes(edit router)
  reports.add_routes(edit router)
  reset.add_routes(edit router)
  stations.add_routes(edit router)
  backend.add_sign_out(edit router, database)
  router.background(() => account_mail.send_links(database))
  router.background(() => days.close_at_midnight())
}

// Says who sent each request.
pub fn identify(request: backend.Credentials) -> backend.Identity {
  backend.identify(request, database.members())
}
