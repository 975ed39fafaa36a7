// The server's routes.
import server/backend
import server/http
import ./account
import ./account_mail
import ./answers
import ./history
import ./moves
import ./notices
import ./people
import ./quotations
import ./refusals
import ./renewal_answers
import ./renewals
import ./reset
import ./state { database }
import ./statements
import ./takedowns

// To keep one user from filling the server, add `calls_per_tenant` (`stet doc OVERLOAD`).
pub fn config() -> http.Config {
  http.Config {
    // Only accepting a renewal can reach this, with over about 1,800 approvals ticked.
    max_body: 64 << 10,
    logged_params: ["id"],  // The log shows each mutation's id, so it mustn't be a secret.
  }
}

// A file's add_routes serves its queries and mutations.
pub fn add(edit router: backend.Router) {
  account.add_routes(edit router)
  answers.add_routes(edit router)
  history.add_routes(edit router)
  moves.add_routes(edit router)
  people.add_routes(edit router)
  quotations.add_routes(edit router)
  refusals.add_routes(edit router)
  renewal_answers.add_routes(edit router)
  renewals.add_routes(edit router)
  reset.add_routes(edit router)
  statements.add_routes(edit router)
  takedowns.add_routes(edit router)
  backend.add_sign_out(edit router, database)
  notices.add_jobs(edit router)
  router.background(() => account_mail.send_links(database))
}

// Says who sent each request.
pub fn identify(request: backend.Credentials) -> backend.Identity {
  backend.identify(request, database.members())
}
