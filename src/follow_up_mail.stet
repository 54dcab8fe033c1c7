// The email that asks each decoy to fill in the follow-up form. Anyone who sees it learns that they
// were a decoy, so it doesn't also say where.
import json { Json }
import server/backend { Tx, User }
import server/jobs
import ./count_mail
import ./state { database, State }

data Request { count_id: Text, person_id: Text }

Request is Json { is_saved = true }

data Requests {}

Requests is jobs.Queue {
  name = "follow-up requests"
  Value = Request
}

// The mail is only sent if the change that calls this is saved.
pub fn ask_decoys(db: State, edit tx: Tx, user: User, count_id: Str) {
  for decoy in db.decoys(user, count_id) {
    Requests {}.add(edit tx, count_id, Request { count_id, person_id: decoy.person_id })
  }
}

// Runs until the server stops.
pub fn send_queued() {
  Requests {}.run_calls(database, :one_peer, job => send(job.value))
}

// This passes no key, so no mailbox hides a try. At worst, a crash has a decoy asked twice.
fn send(request: Request) {
  decoy = count_mail.recipient(request.count_id, request.person_id) else return
  text = "Thank you for helping with {decoy.count.name}. Did a team count you? Tell us here:"
  decoy.send("One question about last night", text)
}
