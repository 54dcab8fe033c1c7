// Sends one person an email that ends in a link to a count. Call this from a queue's handler.
import error
import smtp
import server/jobs
import server/mail
import ./mail_settings

// A mailbox hides a second mail that has the same `key`.
pub fn send(to: Str, count_id: Str, subject: Str, text: Str, key: Str = "") {
  address = smtp.Address.parse_international(to) else fail jobs.give_up(error.other("bad address"))
  mailer = mail_settings.mailer()
  link: Href = "{mail_settings.site_url()}/counts/{count_id}"
  message = smtp.Mail {
    sender: smtp.Mailbox { name: "Night Count", address: mailer.sender },
    to: [smtp.Mailbox { name: "", address }],
    subject,
    text: "{text}\n\n{link}\n",
  }

  with mail.Transport = mailer.relay { jobs.require_sent(mail.try_send(key, message)) }
}
