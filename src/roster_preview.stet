// Works out what a roster would add to a count, and what's wrong with it. This saves nothing.
import calls
import codec
import json { Json }
import sha256
import unicode
import server/account as logins
import server/backend { User }
import server/members { Member, Members }
import ./account
import ./account_mail
import ./roster_rows { Roster, Row, Swallowed, tidy }
import ./rows { Name, Note, Spot, zone_name_key }
import ./state { Job, State }
import ./volunteers
import ./zones { ZoneDetails }

pub data Invitee { name: Name, email: Text }

// Only a decoy has a spot.
pub data NewJob { name: Text, email: Text, zone: Text, spot: Spot? }

pub data Remark { row: Int, text: Text }

// What an import goes by. It has no ids, so it only changes if what the coordinator reads does.
pub data Lists {
  zones: List<ZoneDetails>,
  invitations: List<Invitee>,
  jobs: List<NewJob>,
  problems: List<Remark>,
}

pub Invitee is Json
pub NewJob is Json
pub Remark is Json
pub Lists is Json

// The page sends this back in place of the lists, which can be several times the roster's size.
pub fn Lists.fingerprint(self) -> Text { codec.hex(sha256.sha256(json.encode(self))) }

// `differences` are only pointed out.
pub data Preview { lists: Lists, fingerprint: Text, rows_in_place: Int, differences: List<Remark> }

// What a roster is compared with, beside the count's own rows.
pub data Site { accounts: read Members, can_send_mail: Bool }

pub fn of(user: User, db: State, site: Site, count_id: Str, roster: Str) -> Preview {
  claim if succeeds { db.may_run(user, count_id) and db.is_open(count_id) }

  _ = db.count_to_change(user, count_id, :set_up)
  Roster { rows, suspects } = roster_rows.read(roster)
  (named_zones, named_people) = (zones_in(rows, db, count_id), people_in(rows, db, site.accounts))
  var findings = Findings {
    differences: suspects.map(((row, what)) => Remark { row, text: warning(what) }),
  }

  for row in rows {
    zone = named_zones[zone_name_key(row.zone)]
    person = named_people[address_key(row.email)]
    findings.point_out_differences(row, zone, person)
    {
      check_cells(row)
      new_zone = zone.to_add(row)
      if row.is_for_person() {
        findings.add_person(person, person.to_add(row, zone, user, db, site, count_id))
      } else if new_zone is none {
        findings.zone_rows_in_place += 1
      }

      if new_zone is some(details) { findings.add_zone(details) }
    } catch refusal {
      findings.problems.push(Remark { row: row.number, text: refusal.message })
    }
  }

  findings.into_preview()
}

// ## One row by itself

// The same text could be a cell that was quoted on purpose, so these aren't problems.
table warning(what: Swallowed) -> Str {
  :later_rows  => "A cell has more than one line. Stray quotes may have swallowed the rows after this one."
  :later_cells => "A cell starts with a comma or a tab. Stray quotes may have swallowed the cells after it."
}

fn job_of(row: Row) -> Job? { Job.from_name(row.job.lower_ascii()) }

fn check_cells(row: Row) {
  // This comes first, since a stray comma puts every cell after it in the wrong column.
  if row.runs_past_header {
    fail calls.invalid("There's text past the header's last cell. Is a comma missing its quotes?")
  }

  if row.zone.is_empty() { fail calls.invalid("Every row needs a zone.") }
  if not row.is_for_person() { return }
  if row.email.is_empty() { fail calls.invalid("A person needs an email address.") }
  job = job_of(row) else fail calls.invalid("A person needs a job, which is counter or decoy.")
  if job is :decoy and row.spot.is_empty() { fail calls.invalid("A decoy needs a spot.") }
  if job is :counter and not row.spot.is_empty() {
    fail calls.invalid("A counter can't have a spot.")
  }
}

// These give the reasons that the forms do, which are in rows.stet.

fn as_name(cell: Str) -> Name {
  Name.of(cell) else fail calls.invalid("Enter a name of up to 100 characters.")
}

fn as_route(cell: Str) -> Note {
  Note.of(cell) else fail calls.invalid("Keep this to 1,000 characters.")
}

fn as_spot(cell: Str) -> Spot {
  Spot.of(cell) else fail calls.invalid("Describe the spot in up to 300 characters.")
}

// ## Zones

// A saved zone has its own name and route. A new one has the first of each that a row gives.
data NamedZone {
  saved_id: Text?,
  name: Text,
  route: Text,
  has_two_routes: Bool = false,
  is_ambiguous: Bool = false,
}

fn NamedZone.new(name: Str, db: State, count_id: Str) -> NamedZone {
  ids = db.zone_ids_named(count_id, name)
  [id] = ids else return NamedZone { saved_id: none, name, route: "", is_ambiguous: ids.size > 1 }
  saved = db.zone(count_id, id)
  NamedZone { saved_id: id, name: saved.name, route: saved.route }
}

fn zones_in(rows: [Row], db: State, count_id: Str) -> Map<Text, NamedZone> {
  var found = Map<Text, NamedZone>()
  for row in rows {
    edit zone = found.get_or_insert(zone_name_key(row.zone), NamedZone(row.zone, db, count_id))
    if zone.saved_id is not none or row.route.is_empty() { continue }
    if zone.route.is_empty() { zone.route = row.route }
    if zone.route != row.route { zone.has_two_routes = true }
  }

  found
}

// The zone as this row gives it, or none if it's saved already.
fn NamedZone.to_add(self, row: Row) -> ZoneDetails? {
  if @saved_id is not none { return none }
  if @is_ambiguous {
    fail calls.invalid("More than one saved zone has that name. Rename one under Zones first.")
  }

  if @has_two_routes and not row.route.is_empty() {
    fail calls.invalid("The rows for this zone give different routes.")
  }

  ZoneDetails { name: as_name(@name), route: as_route(row.route) }
}

// ## People

// An account has its own name and address. Anyone else has the first of each that a row gives.
data NamedPerson { key: Text, member: Member?, name: Text, email: Text, rows_agree: Bool = true }

// Accounts' addresses are compared whatever their case, and however an accent was typed.
fn address_key(email: Str) -> Text { unicode.fold_simple(unicode.nfd(email)) }

// A name is repeated for each of its person's rows. One that's cut to this is still too long.
const most_name_bytes = 500

fn people_in(rows: [Row], db: State, accounts: Members) -> Map<Text, NamedPerson> {
  var found = Map<Text, NamedPerson>(), first_posts = Map<Text, (Job?, Text, Text)>()
  for row in rows {
    key = address_key(row.email)
    edit person = found.get_or_insert(key, NamedPerson(key, row.email, db, accounts))
    if person.member is none and person.name.is_empty() {
      person.name = row.name.first_bytes(most_name_bytes)
    }

    post = (job_of(row), zone_name_key(row.zone), row.spot)
    if first_posts.get_or_insert(key, post) != post { person.rows_agree = false }
  }

  found
}

fn NamedPerson.new(key: Str, email: Str, db: State, accounts: Members) -> NamedPerson {
  member = accounts.by_name(email) else return NamedPerson { key, member: none, name: "", email }
  name = account.name_of(db, member.id)
  NamedPerson { key, member, name, email: member.name }
}

data Recruit { job: NewJob, invitation: Invitee? }

// Returns none if they're already in place.
fn NamedPerson.to_add(
  self,
  row: Row,
  zone: NamedZone,
  user: User,
  db: State,
  site: Site,
  count_id: Str,
) -> Recruit? {
  if not @rows_agree {
    fail calls.invalid("The rows for this address give different jobs, zones or spots.")
  }

  spot: Spot? = if row.spot.is_empty() { none } else { as_spot(row.spot) }
  if @member is some(member) and db.post_of(user, count_id, member.id) is some(post) {
    if zone.saved_id == post.zone_id and post.spot.map(it => tidy(it)) == spot { return none }
  }

  if spot is not none { _ = db.count_to_change(user, count_id, :place_decoys) }
  job = NewJob { name: @name, email: @email, zone: zone.name, spot }
  member = @member else return Recruit { job, invitation: @invitation(site) }
  volunteers.check_can_be(job.kind(), user, db, site.accounts, count_id, member.id)
  Recruit { job, invitation: none }
}

pub fn NewJob.kind(self) -> Job {
  if @spot is none { :counter } else { :decoy }
}

fn NamedPerson.invitation(self, site: Site) -> Invitee {
  if not logins.is_email(@email) {
    fail calls.invalid("That isn't a valid name or email address.")
  }

  if @name.is_empty() {
    fail calls.invalid("Nobody has that address yet, so it needs a name.")
  }

  if not site.can_send_mail { fail calls.forbidden(account_mail.cant_send) }
  Invitee { name: as_name(@name), email: @email }
}

// ## Adding up the rows

// The maps are by a zone's name and by address, so that each counts once.
data Findings {
  zones: Map<Text, ZoneDetails> = Map(),
  recruits: Map<Text, Recruit> = Map(),
  people_in_place: Set<Text> = Set(),
  zone_rows_in_place: Int = 0,
  problems: List<Remark> = [],
  differences: List<Remark> = [],
}

fn Findings.add_zone(edit self, details: ZoneDetails) {
  if not @zones.has(details.name) or not details.route.is_empty() { @zones[details.name] = details }
}

fn Findings.add_person(edit self, person: NamedPerson, recruit: Recruit?) {
  match recruit {
    some(new) => @recruits[person.key] = new
    none => _ = @people_in_place.add(person.key)
  }
}

fn Findings.point_out_differences(edit self, row: Row, zone: NamedZone, person: NamedPerson) {
  if zone.saved_id is not none and differs(row.route, zone.route) {
    kept = if zone.route.is_blank() { "no route" } else { "the route “{zone.route}”" }
    @point_out(row, "{zone.name} is saved with {kept}, and stays that way.")
  }

  if not row.email.is_empty() and differs(row.name, person.name) {
    verb = if person.member is none { "will be invited" } else { "is saved" }
    @point_out(row, "{row.name} {verb} as {person.name}.")
  }
}

fn differs(cell: Str, kept: Str) -> Bool { not cell.is_empty() and cell != tidy(kept) }

fn Findings.point_out(edit self, row: Row, text: Str) {
  @differences.push(Remark { row: row.number, text })
}

// A counter who is a coordinator can see the new accounts and their ids. So people go by address,
// and nothing about those follows the roster's own order, which may have the decoys together.
fn Findings.into_preview(self) -> Preview {
  recruits = @recruits.keys().sorted().map(key => copy @recruits[key])
  lists = Lists {
    zones: @zones.values(),
    invitations: recruits.filter_map(recruit => recruit.invitation),
    jobs: recruits.map(recruit => recruit.job),
    problems: @problems,
  }

  Preview {
    fingerprint: lists.fingerprint(),
    lists,
    rows_in_place: @people_in_place.size + @zone_rows_in_place,
    differences: @differences.sorted_by(remark => remark.row),
  }
}
