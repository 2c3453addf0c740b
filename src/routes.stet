// The server's routes.
import server/backend
import server/http
import server/jobs
import ./account
import ./account_mail
import ./history
import ./notices
import ./offers
import ./people
import ./quilts
import ./reset
import ./risks
import ./state { database }
import ./studio
import ./swaps
import ./tops
import ./warnings
import ./weeks
import ./work
import ./workroom

pub fn config() -> http.Config {
  http.Config {
    logged_params: ["id"],  // The log shows each mutation's id, so it mustn't be a secret.
  }
}

// A file's add_routes serves its queries and mutations.
pub fn add(edit router: backend.Router) {
  account.add_routes(edit router)
  history.add_routes(edit router)
  offers.add_routes(edit router)
  people.add_routes(edit router)
  quilts.add_routes(edit router)
  reset.add_routes(edit router)
  risks.add_routes(edit router)
  studio.add_routes(edit router)
  swaps.add_routes(edit router)
  tops.add_routes(edit router)
  weeks.add_routes(edit router)
  work.add_routes(edit router)
  workroom.add_routes(edit router)
  backend.add_sign_out(edit router, database)
  router.background(() => account_mail.send_codes(database))
  router.background(() => account_mail.send_links(database))
  router.background(() => notices.send_all())
  router.background(() => jobs.every(database, "warnings", 1h, warnings.hourly_check))
}

// Says who sent each request.
pub fn identify(request: backend.Credentials) -> backend.Identity {
  backend.identify(request, database.members())
}
