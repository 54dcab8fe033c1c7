// What the emails about a count share. Call these from a queue's handler.
import error
import smtp
import server/jobs
import ./mail_settings
import ./rows { Count }
import ./state { database }

pub type Recipient { email: Text, count_id: Text, pub readonly count: Count }

// A mail that fails is tried again later, so this looks afresh each time. It returns none if the
// count has gone or closed by then, or the person's account has gone or been disabled.
pub fn recipient(count_id: Str, person_id: Str) -> Recipient? {
  count = try database.state().counts.get(count_id)
  member = try database.members().get(person_id)
  if count.stage is :closed or member.disabled { return none }
  Recipient { email: member.name, count_id, count }
}

// The mail ends in a link to the count. `key` is as for `Mailer.send`.
pub fn Recipient.send(self, subject: Str, text: Str, key: Str = "") {
  address =
    smtp.Address.parse_international(@email) else fail jobs.give_up(error.other("bad address"))
  mailer = mail_settings.mailer()
  link: Href = "{mail_settings.site_url()}/counts/{@count_id}"
  mailer.send(address, subject, "{text}\n\n{link}\n", sender_name: "Night Count", key: key)
}
