// The server's routes.
import server/backend
import server/http
import ./account
import ./account_mail
import ./answers
import ./applications
import ./canal
import ./cases
import ./links
import ./outbox
import ./paper
import ./people
import ./printing
import ./register
import ./reset
import ./rulings
import ./schedule
import ./setup
import ./state { database }
import ./upgrades

// To keep one user from filling the server, add `calls_per_tenant` (`stet doc OVERLOAD`).
pub fn config() -> http.Config {
  http.Config {
    logged_params: ["id"],  // The log shows each mutation's id, so it mustn't be a secret.
  }
}

// A file's add_routes serves its queries and mutations.
pub fn add(edit router: backend.Router) {
  account.add_routes(edit router)
  answers.add_routes(edit router)
  applications.add_routes(edit router)
  canal.add_routes(edit router)
  setup.add_routes(edit router)
  register.add_routes(edit router)
  rulings.add_routes(edit router)
  schedule.add_routes(edit router)
  cases.add_routes(edit router)
  links.add_routes(edit router)
  paper.add_routes(edit router)
  people.add_routes(edit router)
  printing.add_routes(edit router)
  reset.add_routes(edit router)
  backend.add_sign_out(edit router, database)
  router.background(() => account_mail.send_codes(database))
  router.background(() => account_mail.send_links(database))
  router.background(() => outbox.send_letters())
  router.background(() => outbox.send_losses())
  router.background(() => upgrades.send_old_letters())
}

// Says who sent each request.
pub fn identify(request: backend.Credentials) -> backend.Identity {
  backend.identify(request, database.members())
}
