// The server's routes.
import server/backend
import server/http
import ./account
import ./account_mail
import ./call_list
import ./desk
import ./history
import ./holds
import ./lending
import ./loaners
import ./news
import ./people
import ./promises
import ./repairs
import ./requests
import ./rescheduling
import ./reset
import ./stands
import ./state { database }

pub fn config() -> http.Config {
  http.Config {
    logged_params: ["id"],  // The log shows each mutation's id, so it mustn't be a secret.
  }
}

// A file's add_routes serves its queries and mutations.
pub fn add(edit router: backend.Router) {
  account.add_routes(edit router)
  call_list.add_routes(edit router)
  desk.add_routes(edit router)
  history.add_routes(edit router)
  lending.add_routes(edit router)
  loaners.add_routes(edit router)
  people.add_routes(edit router)
  promises.add_routes(edit router)
  repairs.add_routes(edit router)
  requests.add_routes(edit router)
  rescheduling.add_routes(edit router)
  reset.add_routes(edit router)
  stands.add_routes(edit router)
  backend.add_sign_out(edit router, database)
  router.background(() => account_mail.send_codes(database))
  router.background(() => account_mail.send_links(database))
  router.background(() => holds.watch_deadlines())
  router.background(() => news.send_all())
}

// Says who sent each request.
pub fn identify(request: backend.Credentials) -> backend.Identity {
  backend.identify(request, database.members())
}
