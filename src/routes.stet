// The server's routes.
import server/backend
import server/http
import ./account
import ./account_mail
import ./cautions
import ./desk
import ./errands
import ./kinds
import ./orders
import ./own_copies
import ./people
import ./ready_mail
import ./reset
import ./state { database }
import ./turned_down_mail
import ./typical_list
import ./uses

// To keep one user from filling the server, add `calls_per_tenant` (`stet doc OVERLOAD`).
pub fn config() -> http.Config {
  http.Config {
    logged_params: ["id"],  // The log shows each mutation's id, so it mustn't be a secret.

    // Reading a plan takes time by the square of its errands. The largest order is under 200 KB.
    max_body: 256 << 10,
  }
}

// A file's add_routes serves its queries and mutations.
pub fn add(edit router: backend.Router) {
  account.add_routes(edit router)
  cautions.add_routes(edit router)
  desk.add_routes(edit router)
  errands.add_routes(edit router)
  kinds.add_routes(edit router)
  orders.add_routes(edit router)
  own_copies.add_routes(edit router)
  people.add_routes(edit router)
  reset.add_routes(edit router)
  typical_list.add_routes(edit router)
  uses.add_routes(edit router)
  backend.add_sign_out(edit router, database)
  router.background(() => account_mail.send_codes(database))
  router.background(() => account_mail.send_links(database))
  router.background(() => ready_mail.send_all())
  router.background(() => turned_down_mail.send_all())
}

// Says who sent each request.
pub fn identify(request: backend.Credentials) -> backend.Identity {
  backend.identify(request, database.members())
}
