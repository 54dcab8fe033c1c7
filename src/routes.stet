// The server's routes.
import server/backend
import server/http
import ../share/roster_size
import ./account
import ./account_mail
import ./check_ins
import ./counts
import ./decoys
import ./follow_up_mail
import ./job_mail
import ./people
import ./progress
import ./replies
import ./reset
import ./results
import ./rosters
import ./state { database }
import ./teams
import ./totals
import ./volunteers
import ./zones

// To keep one user from filling the server, add `calls_per_tenant` (`stet doc OVERLOAD`).
pub fn config() -> http.Config {
  http.Config {
    // The log shows each mutation's id, so it mustn't be a secret.
    logged_params: ["id", "count_id"],
  }
}

// A file's add_routes serves its queries and mutations.
pub fn add(edit router: backend.Router) {
  add_basics(edit router)
  add_rosters(edit router)
  volunteers.add_routes(edit router)
}

// A new file's routes go here, where each test of secrecy finds them (partial_server.tests).
pub fn add_basics(edit router: backend.Router) {
  account.add_routes(edit router)
  check_ins.add_routes(edit router)
  counts.add_routes(edit router)
  decoys.add_routes(edit router)
  people.add_routes(edit router)
  progress.add_routes(edit router)
  replies.add_routes(edit router)
  reset.add_routes(edit router)
  results.add_routes(edit router)
  teams.add_routes(edit router)
  totals.add_routes(edit router)
  zones.add_routes(edit router)
  backend.add_sign_out(edit router, database)
  router.background(() => account_mail.send_codes(database))
  router.background(() => account_mail.send_links(database))
  router.background(() => follow_up_mail.send_queued())
  router.background(() => job_mail.send_queued())
}

// JSON may take six bytes to send each of a roster's.
const roster_options = http.Options { max_body: 6 * roster_size.max_bytes + 1_000 }

pub fn add_rosters(edit router: backend.Router) {
  router.with(roster_options, group => rosters.add_routes(edit group))
}

// Says who sent each request.
pub fn identify(request: backend.Credentials) -> backend.Identity {
  backend.identify(request, database.members())
}
