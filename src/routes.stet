// The server's HTTP routes. Those that buses drive are in bus_routes.stet.
import server/backend
import server/http
import ./account
import ./account_mail
import ./board
import ./bus_routes
import ./changes
import ./date_moves
import ./history
import ./people
import ./preview
import ./release_preview
import ./releases
import ./reminders
import ./reset
import ./reviews
import ./sheets
import ./state { database }
import ./stops

// To keep one user from filling the server, add `calls_per_tenant` (`stet doc OVERLOAD`).
pub fn config() -> http.Config {
  http.Config {
    logged_params: ["id"],  // The log shows each mutation's id, so it mustn't be a secret.
  }
}

// A file's add_routes serves its queries and mutations.
pub fn add(edit router: backend.Router) {
  account.add_routes(edit router)
  board.add_routes(edit router)
  bus_routes.add_routes(edit router)
  changes.add_routes(edit router)
  date_moves.add_routes(edit router)
  history.add_routes(edit router)
  people.add_routes(edit router)
  preview.add_routes(edit router)
  release_preview.add_routes(edit router)
  releases.add_routes(edit router)
  reminders.add_routes(edit router)
  reset.add_routes(edit router)
  reviews.add_routes(edit router)
  sheets.add_routes(edit router)
  stops.add_routes(edit router)
  backend.add_sign_out(edit router, database)
  router.background(() => account_mail.send_links(database))
  router.background(() => reminders.send_queued())
}

// Says who sent each request.
pub fn identify(request: backend.Credentials) -> backend.Identity {
  backend.identify(request, database.members())
}
