// The server's routes.
import server/backend
import server/http
import ./account
import ./account_mail
import ./closing
import ./counts
import ./days
import ./explain
import ./gaps
import ./history
import ./inbox
import ./overview
import ./people
import ./pipeline
import ./reset
import ./review
import ./spreadsheet
import ./state { database }
import ./tolerances

pub fn config() -> http.Config {
  http.Config {
    logged_params: ["id"],  // The log shows each mutation's id, so it mustn't be a secret.
  }
}

// A file's add_routes serves its queries and mutations.
pub fn add(edit router: backend.Router) {
  account.add_routes(edit router)
  closing.add_routes(edit router)
  counts.add_routes(edit router)
  days.add_routes(edit router)
  explain.add_routes(edit router)
  gaps.add_routes(edit router)
  history.add_routes(edit router)
  inbox.add_routes(edit router)
  overview.add_routes(edit router)
  people.add_routes(edit router)
  pipeline.add_routes(edit router)
  reset.add_routes(edit router)
  review.add_routes(edit router)
  spreadsheet.add_routes(edit router)
  tolerances.add_routes(edit router)
  backend.add_sign_out(edit router, database)
  router.background(() => account_mail.send_links(database))
}

// Says who sent each request.
pub fn identify(request: backend.Credentials) -> backend.Identity {
  backend.identify(request, database.members())
}
