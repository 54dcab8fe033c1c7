// The email that tells someone that a roster has given them a job. It's the same for counters and
// decoys, so whoever sees it can't tell which they are.
import json { Json }
import zone
import server/backend { Tx }
import server/jobs
import ./count_mail
import ./state { database }

data Notice { count_id: Text, person_id: Text }

Notice is Json { is_saved = true }

data Notices {}

Notices is jobs.Queue {
  name = "job notices"
  Value = Notice
}

// The mail is only sent if the change that calls this is saved.
pub fn tell(edit tx: Tx, count_id: Str, person_id: Str) {
  Notices {}.add(edit tx, count_id, Notice { count_id, person_id })
}

// Runs until the server stops.
pub fn send_queued() {
  Notices {}.run_calls(database, :one_peer, job => send(job.value, job.idempotency_key))
}

// An import can queue thousands of these, so a crash may well repeat some. With `key`, a mailbox
// hides the second copy.
pub fn send(notice: Notice, key: Str) {
  person = count_mail.recipient(notice.count_id, notice.person_id) else return
  if not database.state().has_job(notice.count_id, notice.person_id) { return }

  count = person.count
  night = zone.format("%A, %B %-d, %Y", count.night.start_of_day())
  text = "You're helping with {count.name}, on the night of {night}. Sign in to see what to do:"
  person.send("You're helping with a count", text, key: key)
}
