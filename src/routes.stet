// The server's routes, and its work in the background.
import server/backend
import server/http
import ./account
import ./account_mail
import ./history
import ./loans
import ./materials
import ./offers
import ./people
import ./plans
import ./reset
import ./samples
import ./state { database }
import ./tubs

pub fn config() -> http.Config {
  http.Config {
    // The log shows a mutation's `id`, which is a material's or an account's.
    logged_params: ["id"],
  }
}

// A file's add_routes serves its queries and mutations.
pub fn add(edit router: backend.Router) {
  account.add_routes(edit router)
  history.add_routes(edit router)
  loans.add_routes(edit router)
  materials.add_routes(edit router)
  offers.add_routes(edit router)
  people.add_routes(edit router)
  plans.add_routes(edit router)
  reset.add_routes(edit router)
  samples.add_routes(edit router)
  tubs.add_routes(edit router)
  backend.add_sign_out(edit router, database)
  router.background(() => account_mail.send_links(database))
  router.background(() => plans.save_each_when_due())
}

// Says who sent each request.
pub fn identify(request: backend.Credentials) -> backend.Identity {
  backend.identify(request, database.members())
}
