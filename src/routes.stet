// The server's routes.
import server/backend
import server/http
import ./account
import ./account_mail
import ./dishes
import ./group
import ./guide
import ./lunches
import ./office
import ./orders
import ./pasted_menu
import ./people
import ./picks
import ./questions
import ./ratings
import ./reset
import ./restaurants
import ./state { database }
import ./suggestions
import ./whole_menu

// To keep one user from filling the server, add `calls_per_tenant` (`stet doc OVERLOAD`).
pub fn config() -> http.Config {
  http.Config {
    logged_params: ["id"],  // The log shows each mutation's id, so it mustn't be a secret.
  }
}

// A file's add_routes serves its queries and mutations.
pub fn add(edit router: backend.Router) {
  account.add_routes(edit router)
  dishes.add_routes(edit router)
  group.add_routes(edit router)
  guide.add_routes(edit router)
  lunches.add_routes(edit router)
  office.add_routes(edit router)
  orders.add_routes(edit router)
  pasted_menu.add_routes(edit router)
  people.add_routes(edit router)
  picks.add_routes(edit router)
  questions.add_routes(edit router)
  ratings.add_routes(edit router)
  reset.add_routes(edit router)
  restaurants.add_routes(edit router)
  suggestions.add_routes(edit router)
  whole_menu.add_routes(edit router)
  backend.add_sign_out(edit router, database)
  router.background(() => account_mail.send_codes(database))
  router.background(() => account_mail.send_links(database))
}

// Says who sent each request.
pub fn identify(request: backend.Credentials) -> backend.Identity {
  backend.identify(request, database.members())
}
