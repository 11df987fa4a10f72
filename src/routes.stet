// The server's routes.
import server/backend
import server/http
import ./account
import ./account_mail
import ./amendments
import ./changes
import ./codes
import ./corrections
import ./huts
import ./notices
import ./people
import ./records
import ./register
import ./requests
import ./reset
import ./state { database }
import ./trips

// To keep one user from filling the server, add `calls_per_tenant` (`stet doc OVERLOAD`).
pub fn config() -> http.Config {
  http.Config {
    logged_params: ["id"],  // The log shows each mutation's id, so it mustn't be a secret.
  }
}

// A file's add_routes serves its queries and mutations.
pub fn add(edit router: backend.Router) {
  account.add_routes(edit router)
  amendments.add_routes(edit router)
  changes.add_routes(edit router)
  codes.add_routes(edit router)
  corrections.add_routes(edit router)
  huts.add_routes(edit router)
  people.add_routes(edit router)
  records.add_routes(edit router)
  register.add_routes(edit router)
  requests.add_routes(edit router)
  reset.add_routes(edit router)
  trips.add_routes(edit router)
  backend.add_sign_out(edit router, database)
  router.background(() => account_mail.send_links(database))
  router.background(() => account_mail.retry_links())
  notices.add_jobs(edit router)
}

// Says who sent each request.
pub fn identify(request: backend.Credentials) -> backend.Identity {
  backend.identify(request, database.members())
}
