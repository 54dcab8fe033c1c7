// Setting up a count from a roster.
import server/backend { User }
import ./account_mail
import ./roster_preview { Preview, Site }
import ./state { database }

// secrecy.stet can't call a query that uses a port, so keep all the logic in roster_preview.stet.
export query preview(user: User, count_id: Text, roster: Text) -> Preview {
  accounts = database.members()
  site = Site { accounts, can_send_mail: account_mail.can_send() }
  roster_preview.of(user, database.state(), site, count_id, roster)
}
