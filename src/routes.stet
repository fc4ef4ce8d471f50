// The server's routes.
import server/backend
import server/http
import ./account
import ./account_mail
import ./bills
import ./books
import ./chairs
import ./closing
import ./diary
import ./floor
import ./lending
import ./payments
import ./people
import ./reset
import ./shop
import ./state { database }
import ./takings

pub fn config() -> http.Config {
  http.Config {
    logged_params: ["id"],  // The log shows each mutation's id, so it mustn't be a secret.
  }
}

// A file's add_routes serves its queries and mutations.
pub fn add(edit router: backend.Router) {
  account.add_routes(edit router)
  bills.add_routes(edit router)
  books.add_routes(edit router)
  chairs.add_routes(edit router)
  closing.add_routes(edit router)
  diary.add_routes(edit router)
  floor.add_routes(edit router)
  lending.add_routes(edit router)
  payments.add_routes(edit router)
  people.add_routes(edit router)
  reset.add_routes(edit router)
  shop.add_routes(edit router)
  takings.add_routes(edit router)
  backend.add_sign_out(edit router, database)
  router.background(() => account_mail.send_links(database))
}

// Says who sent each request.
pub fn identify(request: backend.Credentials) -> backend.Identity {
  backend.identify(request, database.members())
}
