// The server's routes.
import server/backend
import server/http
import ./account
import ./account_mail
import ./areas
import ./buses
import ./cancellations
import ./cut_offs
import ./gates
import ./holds
import ./links
import ./log
import ./opening
import ./orders
import ./people
import ./postings
import ./reset
import ./sample
import ./state { database }
import ./stays
import ./today
import ./trips

// To keep one user from filling the server, add `calls_per_tenant`, which limits how many calls an
// account may have open at once.
pub fn config() -> http.Config {
  http.Config {
    logged_params: ["id"],  // The log shows each mutation's id, so it mustn't be a secret.
  }
}

// A file's add_routes serves its queries and mutations.
pub fn add(edit router: backend.Router) {
  account.add_routes(edit router)
  areas.add_routes(edit router)
  buses.add_routes(edit router)
  cancellations.add_routes(edit router)
  cut_offs.add_routes(edit router)
  gates.add_routes(edit router)
  holds.add_routes(edit router)
  links.add_routes(edit router)
  log.add_routes(edit router)
  opening.add_routes(edit router)
  orders.add_routes(edit router)
  people.add_routes(edit router)
  postings.add_routes(edit router)
  reset.add_routes(edit router)
  sample.add_routes(edit router)
  stays.add_routes(edit router)
  today.add_routes(edit router)
  trips.add_routes(edit router)
  backend.add_sign_out(edit router, database)
  router.background(() => account_mail.send_codes(database))
  router.background(() => account_mail.send_links(database))
}

// Says who sent each request.
pub fn identify(request: backend.Credentials) -> backend.Identity {
  backend.identify(request, database.members())
}
