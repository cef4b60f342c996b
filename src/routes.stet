// The server's routes.
import server/backend
import server/http
import ./account
import ./account_mail
import ./counts
import ./deliveries
import ./expected
import ./freezer
import ./gifts
import ./ingredients
import ./kitchen
import ./meals
import ./needs
import ./people
import ./pledges
import ./reset
import ./schedule
import ./state { database }
import ./timeline

// To keep one user from filling the server, add `calls_per_tenant` (`stet doc OVERLOAD`).
pub fn config() -> http.Config {
  http.Config {
    logged_params: ["id"],  // The log shows each mutation's id, so it mustn't be a secret.
  }
}

// A file's add_routes serves its queries and mutations.
pub fn add(edit router: backend.Router) {
  account.add_routes(edit router)
  counts.add_routes(edit router)
  deliveries.add_routes(edit router)
  expected.add_routes(edit router)
  freezer.add_routes(edit router)
  gifts.add_routes(edit router)
  ingredients.add_routes(edit router)
  kitchen.add_routes(edit router)
  meals.add_routes(edit router)
  needs.add_routes(edit router)
  people.add_routes(edit router)
  pledges.add_routes(edit router)
  reset.add_routes(edit router)
  schedule.add_routes(edit router)
  timeline.add_routes(edit router)
  backend.add_sign_out(edit router, database)
  router.background(() => account_mail.send_codes(database))
  router.background(() => account_mail.send_links(database))
}

// Says who sent each request.
pub fn identify(request: backend.Credentials) -> backend.Identity {
  backend.identify(request, database.members())
}
