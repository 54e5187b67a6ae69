// The server's routes.
import server/backend
import server/http
import ./account
import ./account_mail
import ./deadlines
import ./extras
import ./handover
import ./history
import ./houses
import ./notices
import ./ordering
import ./orders
import ./people
import ./requests
import ./reset
import ./room_changes
import ./setup
import ./stages
import ./state { database }
import ./wiring

// To keep one user from filling the server, add `calls_per_tenant` (`stet doc OVERLOAD`).
pub fn config() -> http.Config {
  http.Config {
    logged_params: ["id"],  // The log shows each mutation's id, so it mustn't be a secret.
  }
}

// A file's add_routes serves its queries and mutations.
pub fn add(edit router: backend.Router) {
  account.add_routes(edit router)
  deadlines.add_routes(edit router)
  extras.add_routes(edit router)
  handover.add_routes(edit router)
  history.add_routes(edit router)
  houses.add_routes(edit router)
  ordering.add_routes(edit router)
  orders.add_routes(edit router)
  people.add_routes(edit router)
  requests.add_routes(edit router)
  reset.add_routes(edit router)
  room_changes.add_routes(edit router)
  setup.add_routes(edit router)
  stages.add_routes(edit router)
  wiring.add_routes(edit router)
  backend.add_sign_out(edit router, database)
  router.background(() => account_mail.send_links(database))
  router.background(() => notices.send_all())
}

// Says who sent each request.
pub fn identify(request: backend.Credentials) -> backend.Identity {
  backend.identify(request, database.members())
}
