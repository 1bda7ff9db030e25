// The server's routes.
import server/backend
import server/http
import ./account
import ./account_mail
import ./appointment
import ./book
import ./clients
import ./desk
import ./papers
import ./people
import ./practice
import ./reset
import ./standby
import ./state { database }
import ./times
import ./update_mail
import ./updates

// To keep one user from filling the server, add `calls_per_tenant` (`stet doc OVERLOAD`).
pub fn config() -> http.Config {
  http.Config {
    logged_params: ["id"],  // The log shows each mutation's id, so it mustn't be a secret.
  }
}

// A file's add_routes serves its queries and mutations.
pub fn add(edit router: backend.Router) {
  account.add_routes(edit router)
  appointment.add_routes(edit router)
  book.add_routes(edit router)
  clients.add_routes(edit router)
  desk.add_routes(edit router)
  papers.add_routes(edit router)
  people.add_routes(edit router)
  practice.add_routes(edit router)
  reset.add_routes(edit router)
  standby.add_routes(edit router)
  times.add_routes(edit router)
  updates.add_routes(edit router)
  backend.add_sign_out(edit router, database)
  router.background(() => state.send_reminders())
  database.background(edit router, operator => state.keep_line_moving(operator))
  router.background(() => update_mail.send_letters())
  router.background(() => account_mail.send_codes(database))
  router.background(() => account_mail.send_links(database))
}

// Says who sent each request.
pub fn identify(request: backend.Credentials) -> backend.Identity {
  backend.identify(request, database.members())
}
