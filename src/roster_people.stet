// The people whom a roster names, and whether each can be given their job.
import calls
import unicode
import server/account as logins
import server/backend { User }
import server/members { Member, Members }
import ./account
import ./account_mail
import ./roster_cells { as_name, as_spot, job_of }
import ./roster_rows { Row, tidy }
import ./roster_types { Invitee, NewJob }
import ./roster_zones { NamedZone }
import ./rows { Spot, zone_name_key }
import ./state { Job, State }
import ./volunteers

// What a roster is compared with, beside the count's own rows.
pub data Site { accounts: read Members, can_send_mail: Bool }

// An account has its own name and address. Anyone else has the first of each that a row gives.
pub data NamedPerson {
  key: Text,
  member: Member?,
  name: Text,
  email: Text,
  rows_agree: Bool = true,
}

// Accounts' addresses are compared whatever their case, and however an accent was typed.
pub fn address_key(email: Str) -> Text { unicode.fold_simple(unicode.nfd(email)) }

// A name is repeated for each of its person's rows. One that's cut to this is still too long.
const most_name_bytes = 500

// The map is by `address_key`.
pub fn people_in(rows: [Row], db: State, accounts: Members) -> Map<Text, NamedPerson> {
  var found = Map<Text, NamedPerson>(), first_posts = Map<Text, (Job?, Text, Text)>()
  for row in rows {
    key = address_key(row.email)
    edit person = found.get_or_insert(key, NamedPerson(key, row.email, db, accounts))
    if person.member is none and person.name.is_empty() {
      person.name = row.name.first_bytes(most_name_bytes)
    }

    post = (job_of(row), zone_name_key(row.zone), row.spot)
    if first_posts.get_or_insert(key, post) != post { person.rows_agree = false }
  }

  found
}

fn NamedPerson.new(key: Str, email: Str, db: State, accounts: Members) -> NamedPerson {
  member = accounts.by_name(email) else return NamedPerson { key, member: none, name: "", email }
  name = account.name_of(db, member.id)
  NamedPerson { key, member, name, email: member.name }
}

pub data Recruit { job: NewJob, invitation: Invitee? }

// Returns none if they're already in place.
pub fn NamedPerson.to_add(
  self,
  row: Row,
  zone: NamedZone,
  user: User,
  db: State,
  site: Site,
  count_id: Str,
) -> Recruit? {
  if not @rows_agree {
    fail calls.invalid("The rows for this address give different jobs, zones or spots.")
  }

  spot: Spot? = if row.spot.is_empty() { none } else { as_spot(row.spot) }
  if @member is some(member) and db.post_of(user, count_id, member.id) is some(post) {
    is_in_zone = zone is :saved(id, _) and id == post.zone_id
    if is_in_zone and post.spot.map(it => tidy(it)) == spot { return none }
  }

  kind = job_of(row) else panic("the row's cells have been checked")
  if kind is :decoy { _ = db.count_to_change(user, count_id, :place_decoys) }
  job = NewJob { name: @name, email: @email, zone: zone.spelling(), spot }
  member = @member else return Recruit { job, invitation: @invitation(site) }
  volunteers.check_can_be(kind, user, db, site.accounts, count_id, member.id)
  Recruit { job, invitation: none }
}

fn NamedPerson.invitation(self, site: Site) -> Invitee {
  if not logins.is_email(@email) {
    fail calls.invalid("That isn't a valid name or email address.")
  }

  if @name.is_empty() {
    fail calls.invalid("Nobody has that address yet, so it needs a name.")
  }

  if not site.can_send_mail { fail calls.forbidden(account_mail.cant_send) }
  Invitee { name: as_name(@name), email: @email }
}
