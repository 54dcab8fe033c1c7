// The server's routes.
import server/backend
import server/http
import ../share/roster_size
import ./account
import ./account_mail
import ./check_ins
import ./counts
import ./decoys
import ./follow_up_mail
import ./job_mail
import ./people
import ./progress
import ./replies
import ./reset
import ./results
import ./rosters
import ./state { database }
import ./teams
import ./totals
import ./volunteers
import ./zones

// To keep one user from filling the server, add `calls_per_tenant` (`stet doc OVERLOAD`).
pub fn config() -> http.Config {
  http.Config {
    // The log shows each mutation's id, so it mustn't be a secret.
    logged_params: ["id", "count_id"],
  }
}

// JSON may take six bytes to send each of a roster's.
const roster_options = http.Options { max_body: 6 * roster_size.max_bytes + 1_000 }

// The files whose queries take free text. Only partial_server.tests leaves one out.
pub type TextRoutes = rosters | volunteers

// A file's add_routes serves its queries and mutations.
pub fn add(edit router: backend.Router, left_out: TextRoutes?) {
  account.add_routes(edit router)
  check_ins.add_routes(edit router)
  counts.add_routes(edit router)
  decoys.add_routes(edit router)
  people.add_routes(edit router)
  progress.add_routes(edit router)
  replies.add_routes(edit router)
  reset.add_routes(edit router)
  results.add_routes(edit router)
  if left_out != :rosters {
    router.with(roster_options, group => rosters.add_routes(edit group))
  }

  teams.add_routes(edit router)
  totals.add_routes(edit router)
  if left_out != :volunteers { volunteers.add_routes(edit router) }
  zones.add_routes(edit router)
  backend.add_sign_out(edit router, database)
  router.background(() => account_mail.send_codes(database))
  router.background(() => account_mail.send_links(database))
  router.background(() => follow_up_mail.send_queued())
  router.background(() => job_mail.send_queued())
}

// Says who sent each request.
pub fn identify(request: backend.Credentials) -> backend.Identity {
  backend.identify(request, database.members())
}
