// The email that asks each decoy to fill in the follow-up form. Anyone who sees it learns that they
// were a decoy, so it doesn't also say where.
import error
import json { Json }
import smtp
import server/backend { Tx, User }
import server/jobs
import server/mail
import ./mail_settings
import ./state { database, State }

data Request { count_id: Text, person_id: Text }

Request is Json { is_saved = true }

data Requests {}

Requests is jobs.Queue {
  name = "follow-up requests"
  Value = Request
}

// The mail is only sent if the change that calls this is saved.
pub fn ask_decoys(db: State, edit tx: Tx, user: User, count_id: Str) {
  for decoy in db.decoys(user, count_id) {
    Requests {}.add(edit tx, count_id, Request { count_id, person_id: decoy.person_id })
  }
}

// Runs until the server stops.
pub fn send_queued() {
  Requests {}.run_calls(database, :one_peer, job => send(job.value))
}

// If this fails it's called again later, by when the count may have closed.
fn send(request: Request) {
  count = database.state().counts.get(request.count_id) else return
  member = database.members().get(request.person_id) else return
  if count.stage is :closed or member.disabled { return }

  address =
    smtp.Address.parse_international(member.name) else fail jobs.give_up(error.other("bad address"))
  mailer = mail_settings.mailer()
  link: Href = "{mail_settings.site_url()}/counts/{request.count_id}"
  message = smtp.Mail {
    sender: smtp.Mailbox { name: "Night Count", address: mailer.sender },
    to: [smtp.Mailbox { name: "", address }],
    subject: "One question about last night",
    text: "Thank you for helping with {count.name}. Did a team count you? Tell us here:\n\n{link}\n",
  }

  with mail.Transport = mailer.relay { jobs.require_sent(mail.try_send("", message)) }
}
