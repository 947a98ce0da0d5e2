// The server's routes.
import server/backend
import server/http
import ./account
import ./account_mail
import ./choosing
import ./classes
import ./entries
import ./entry_book
import ./people
import ./ranking
import ./replanning
import ./reset
import ./shows
import ./state { database }
import ./stems
import ./vases

// To keep one user from filling the server, add `calls_per_tenant` (`stet doc OVERLOAD`).
pub fn config() -> http.Config {
  http.Config {
    logged_params: ["id"],  // The log shows each mutation's id, so it mustn't be a secret.
  }
}

// A file's add_routes serves its queries and mutations.
pub fn add(edit router: backend.Router) {
  account.add_routes(edit router)
  choosing.add_routes(edit router)
  classes.add_routes(edit router)
  entries.add_routes(edit router)
  entry_book.add_routes(edit router)
  people.add_routes(edit router)
  ranking.add_routes(edit router)
  replanning.add_routes(edit router)
  reset.add_routes(edit router)
  shows.add_routes(edit router)
  stems.add_routes(edit router)
  vases.add_routes(edit router)
  backend.add_sign_out(edit router, database)
  router.background(() => account_mail.send_codes(database))
  router.background(() => account_mail.send_links(database))
}

// Says who sent each request.
pub fn identify(request: backend.Credentials) -> backend.Identity {
  backend.identify(request, database.members())
}
