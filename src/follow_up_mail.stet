// The email that asks each decoy to fill in the follow-up form. Anyone who sees it learns that they
// were a decoy, so it doesn't also say where.
import json { Json }
import server/backend { Tx, User }
import server/jobs
import ./count_mail
import ./state { database, State }

data Request { count_id: Text, person_id: Text }

Request is Json { is_saved = true }

data Requests {}

Requests is jobs.Queue {
  name = "follow-up requests"
  Value = Request
}

// The mail is only sent if the change that calls this is saved.
pub fn ask_decoys(db: State, edit tx: Tx, user: User, count_id: Str) {
  for decoy in db.decoys(user, count_id) {
    Requests {}.add(edit tx, count_id, Request { count_id, person_id: decoy.person_id })
  }
}

// Runs until the server stops.
pub fn send_queued() {
  Requests {}.run_calls(database, :one_peer, job => send(job.value))
}

// If this fails it's called again later, by when the count may have closed.
fn send(request: Request) {
  count = database.state().counts.get(request.count_id) else return
  member = database.members().get(request.person_id) else return
  if count.stage is :closed or member.disabled { return }

  text = "Thank you for helping with {count.name}. Did a team count you? Tell us here:"
  count_mail.send(member.name, request.count_id, "One question about last night", text)
}
