// The server's routes.
import server/backend
import server/http
import ./account
import ./account_mail
import ./approvals
import ./copies
import ./drafting
import ./history
import ./people
import ./reset
import ./state { database }
import ./tables
import ./testing

// allowance.stet limits how much one person may save, apart from approvals and withdrawals. To
// limit how many calls she may make as well, add `calls_per_tenant` (`stet doc OVERLOAD`).
pub fn config() -> http.Config {
  http.Config {
    logged_params: ["id"],  // The log shows each mutation's id, so it mustn't be a secret.
  }
}

// A file's add_routes serves its queries and mutations.
pub fn add(edit router: backend.Router) {
  account.add_routes(edit router)
  approvals.add_routes(edit router)
  copies.add_routes(edit router)
  drafting.add_routes(edit router)
  history.add_routes(edit router)
  people.add_routes(edit router)
  reset.add_routes(edit router)
  tables.add_routes(edit router)
  testing.add_routes(edit router)
  backend.add_sign_out(edit router, database)
  router.background(() => account_mail.send_links(database))
}

// Says who sent each request.
pub fn identify(request: backend.Credentials) -> backend.Identity {
  backend.identify(request, database.members())
}
