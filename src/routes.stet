// The server's routes.
import server/backend
import server/http
import ./account
import ./account_mail
import ./cabinet
import ./corrections
import ./floor
import ./history
import ./people
import ./register
import ./reset
import ./scrapping
import ./state { database }
import ./stock
import ./toolroom
import ./wear

// There's no limit on one account's calls, since everyone is invited and can be disabled.
pub fn config() -> http.Config {
  http.Config {
    logged_params: ["id"],  // The log shows each mutation's id, so it mustn't be a secret.
  }
}

// A file's add_routes serves its queries and mutations.
pub fn add(edit router: backend.Router) {
  account.add_routes(edit router)
  cabinet.add_routes(edit router)
  corrections.add_routes(edit router)
  floor.add_routes(edit router)
  history.add_routes(edit router)
  people.add_routes(edit router)
  register.add_routes(edit router)
  reset.add_routes(edit router)
  scrapping.add_routes(edit router)
  stock.add_routes(edit router)
  toolroom.add_routes(edit router)
  wear.add_routes(edit router)
  backend.add_sign_out(edit router, database)
  router.background(() => account_mail.send_links(database))
}

// Says who sent each request.
pub fn identify(request: backend.Credentials) -> backend.Identity {
  backend.identify(request, database.members())
}
