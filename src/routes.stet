// The server's routes.
import server/backend
import server/http
import ./account
import ./account_mail
import ./amendments
import ./announcements
import ./ballots
import ./closing
import ./club
import ./drafts
import ./people
import ./points
import ./reminders
import ./reset
import ./state { database }
import ./voting

pub fn config() -> http.Config {
  http.Config {
    logged_params: ["id"],  // The log shows each mutation's id, so it mustn't be a secret.
  }
}

// A file's add_routes serves its queries and mutations.
pub fn add(edit router: backend.Router) {
  account.add_routes(edit router)
  amendments.add_routes(edit router)
  ballots.add_routes(edit router)
  club.add_routes(edit router)
  drafts.add_routes(edit router)
  people.add_routes(edit router)
  points.add_routes(edit router)
  reset.add_routes(edit router)
  voting.add_routes(edit router)
  backend.add_sign_out(edit router, database)
  announcements.add_job(edit router)
  closing.add_job(edit router)
  reminders.add_schedule(edit router)
  reminders.add_job(edit router)
  router.background(() => account_mail.send_codes(database))
  router.background(() => account_mail.send_links(database))
}

// Says who sent each request.
pub fn identify(request: backend.Credentials) -> backend.Identity {
  backend.identify(request, database.members())
}
