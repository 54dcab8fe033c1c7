// The volunteers whom a coordinator can give a job in a count, and those who can't do theirs.
import calls
import text_search
import server/backend { Now, User }
import server/members { Member, Members }
import ./account
import ./admission
import ./roles { Role }
import ./state { database, Job, State }

pub data Volunteer { key id: Text, name: Text }
pub data Candidate { id: Text, name: Text, email: Text, is_invited: Bool }

const max_candidates = 50

pub fn Volunteer.new(db: State, id: Str) -> Volunteer {
  Volunteer { id, name: account.name_of(db, id) }
}

// Those who have no job in the count yet, and whose name or address has `search` in it.
export query available(user: User, count_id: Text, search: Text) -> List<Candidate> {
  candidates(user, database.state(), database.members(), count_id, :decoy, search)
}

// The same, without those who could know where a decoy is.
export query available_for_team(user: User, count_id: Text, search: Text) -> List<Candidate> {
  candidates(user, database.state(), database.members(), count_id, :counter, search)
}

// secrecy.stet can't call a query that uses a port. It calls this, so keep all the logic here.
pub fn candidates(
  user: User,
  db: State,
  accounts: Members,
  count_id: Str,
  job: Job,
  search: Str,
) -> List<Candidate> {
  unavailable = db.unavailable_for(user, count_id, job)
  var found = List<Candidate>()
  for member in accounts.list().items {
    if unavailable.has(member.id) or unfit_reason(member) is not none { continue }
    name = account.name_of(db, member.id)
    if text_search.contains("{name} {member.name}", search) {
      found.push(Candidate { id: member.id, name, email: member.name, is_invited: member.invited })
    }
  }

  found.sort_by(candidate => text_search.fold(candidate.name))
  found.truncate(max_candidates)
  found
}

// An open count's counters and decoys who can't sign in.
export query locked_out(user: User, now: Now, count_id: Text) -> List<Volunteer> {
  find_locked_out(user, database.state(), database.members(), now, count_id)
}

// This is for secrecy.stet too.
pub fn find_locked_out(
  user: User,
  db: State,
  accounts: Members,
  now: Moment,
  count_id: Str,
) -> List<Volunteer> {
  if db.count_to_run(user, count_id).stage is :closed { return [] }

  var found = List<Volunteer>()
  for id in db.people_with_jobs(user, count_id) {
    if not admission.can_sign_in(db, accounts, id, now) { found.push(Volunteer(db, id)) }
  }

  found.sorted_by(person => text_search.fold(person.name))
}

// Whether a job is given by hand or by a roster, this says who may have it.
pub fn check_can_be(
  job: Job,
  user: User,
  db: State,
  accounts: Members,
  count_id: Str,
  person_id: Str,
) {
  member = accounts.get(person_id) else fail calls.invalid("That person has no account.")
  if job is :counter {
    db.check_knows_no_spot(user, count_id, person_id, member.role)
  }

  if unfit_reason(member) is some(reason) { fail calls.invalid(reason) }
  db.check_has_no_job(user, count_id, person_id)
}

fn unfit_reason(member: Member) -> Literal? {
  if member.disabled { return "That person's account is disabled." }
  if member.role >= Role.coordinator.rank() {
    return "A coordinator can see the decoys, so can't be a counter or a decoy."
  }

  none
}
