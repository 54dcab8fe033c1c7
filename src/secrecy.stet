// Proves what the queries keep from each person. Each proof asks the same things of two States that
// differ only in what that person mustn't learn, and compares all that they're told. Nothing calls
// this code, which is only here for `stet prove`.
part mutation_secrecy

import calls { CallError, Edit, Seen }
import error { Error }
import server/backend { Tx, User }
import server/members { Members }
import ./check_ins
import ./counts
import ./decoys
import ./progress
import ./replies
import ./results
import ./roles { Role }
import ./roster_people
import ./roster_preview
import ./roster_types
import ./rosters
import ./rows { InCount, Name }
import ./state { Job, State }
import ./teams
import ./totals
import ./volunteers
import ./zones

// A refusal could give something away too, so it's compared as a reply is.
type Outcome<T> = replied(T) | refused(CallError) | failed(Error)

fn outcome<T>(query: fn() -> T fails CallError | Error) -> Outcome<T> {
  :replied(query() catch failure {
    return match failure {
      CallError(refusal) => :refused(refusal)
      Error(cause) => :failed(cause)
    }
  })
}

// Add a case here for each new query about a count.
pub type Query =
  | summary
  | decoys
  | own_decoy
  | progress
  | results
  | own_zone
  | zones
  | volunteers(accounts: Members, job: Job, search: Text)
  | locked_out(accounts: Members, now: Moment)
  | roster(accounts: Members, can_send_mail: Bool, roster: Text)

type Told =
  | summary(Outcome<counts.Summary>)
  | decoys(Outcome<List<decoys.ListedDecoy>>)
  | own_decoy(Outcome<decoys.ListedDecoy?>)
  | progress(Outcome<progress.Progress?>)
  | results(Outcome<results.Results?>)
  | own_zone(Outcome<teams.OwnZone?>)
  | zones(Outcome<List<zones.ListedZone>>)
  | volunteers(Outcome<List<volunteers.Candidate>>)
  | locked_out(Outcome<List<volunteers.Volunteer>>)
  | roster(Outcome<roster_types.Preview>)

fn ask(db: State, user: User, count_id: Text, query: Query) -> Told {
  match query {
    :summary => :summary(outcome(() => counts.one(user, db, count_id)))
    :decoys => :decoys(outcome(() => decoys.list(user, db, count_id)))
    :own_decoy => :own_decoy(outcome(() => decoys.own(user, db, count_id)))
    :progress => :progress(outcome(() => progress.of(user, db, count_id)))
    :results => :results(outcome(() => results.of(user, db, count_id)))
    :own_zone => :own_zone(outcome(() => teams.own_zone(user, db, count_id)))
    :zones => :zones(outcome(() => zones.list(user, db, count_id)))
    :volunteers(accounts, job, search) =>
      :volunteers(outcome(() => volunteers.candidates(user, db, accounts, count_id, job, search)))
    :locked_out(accounts, now) =>
      :locked_out(outcome(() => volunteers.find_locked_out(user, db, accounts, now, count_id)))
    :roster(accounts, can_send_mail, roster) => {
      site = roster_people.Site { accounts, can_send_mail }
      :roster(outcome(() => roster_preview.of(user, db, site, count_id, roster)))
    }
  }
}

// Until the close, a counter of any rank is told the same whatever is in the secret tables.
pub fn counters_learn_nothing(
  db: State,
  other: State,
  user: User,
  count_id: Text,
  query: Query,
) -> ProofOnly<Bool> fails nothing {
  proved require is_counter(db, user, count_id) and not is_closed(db, count_id)
  proved require share_public_tables(db, other)
  claim result

  (here, there) = (ask(db, user, count_id, query), ask(other, user, count_id, query))
  prove identical(here, there) by { cases query }
  proof_only(identical(here, there))
}

// Until the close, all that a decoy of any rank is told comes from the count's own row, their own
// rows and their zone's name. The other decoys, the teams and the totals can be anything. That
// also covers a coordinator who has left a team, and so has no rows as a decoy.
pub fn decoys_learn_only_their_own_part(
  db: State,
  other: State,
  user: User,
  count_id: Text,
  query: Query,
) -> ProofOnly<Bool> fails nothing {
  proved require not is_closed(db, count_id)
  proved require not db.may_run(user, count_id) and not other.may_run(user, count_id)
  proved require not is_counter(db, user, count_id) and not is_counter(other, user, count_id)
  proved require identical(db.counts.row(count_id), other.counts.row(count_id))
  proved require identical(db.names.row(user.id), other.names.row(user.id))
  proved require share_own_rows(db, other, user, count_id)
  proved require if db.saved_decoy(count_id, user.id).placement is some(own) {
    db.zones.row((count_id, own.zone_id))?.name == other.zones.row((count_id, own.zone_id))?.name
  }

  claim result

  (here, there) = (ask(db, user, count_id, query), ask(other, user, count_id, query))
  prove identical(here, there) by { cases query }
  proof_only(identical(here, there))
}

// A stranger is told the same whatever is in any table, so can't even tell that the count exists.
pub fn strangers_learn_nothing(
  db: State,
  other: State,
  user: User,
  count_id: Text,
  query: Query,
) -> ProofOnly<Bool> fails nothing {
  proved require not db.has_part_in(user, count_id) and not other.has_part_in(user, count_id)
  claim result

  (here, there) = (ask(db, user, count_id, query), ask(other, user, count_id, query))
  proof_only(identical(here, there))
}

// Even after the close, only those who run a count learn of someone else's check-in. That takes
// three proofs, since one for all the queries is too slow.
pub fn the_decoys_show_no_check_ins(
  db: State,
  other: State,
  user: User,
  count_id: Text,
) -> ProofOnly<Bool> fails nothing {
  proved require differ_in_hidden_check_ins(db, other, user, count_id)
  claim result

  read_here = outcome(() => db.decoys(user, count_id))
  read_there = outcome(() => other.decoys(user, count_id))
  prove identical(read_here, read_there)

  here = outcome(() => decoys.list(user, db, count_id))
  there = outcome(() => decoys.list(user, other, count_id))
  proof_only(identical(here, there))
}

pub fn the_results_show_no_check_ins(
  db: State,
  other: State,
  user: User,
  count_id: Text,
) -> ProofOnly<Bool> fails nothing {
  proved require differ_in_hidden_check_ins(db, other, user, count_id)
  claim result

  here = outcome(() => results.of(user, db, count_id))
  there = outcome(() => results.of(user, other, count_id))
  proof_only(identical(here, there))
}

pub fn nothing_else_shows_check_ins(
  db: State,
  other: State,
  user: User,
  count_id: Text,
  query: Query,
) -> ProofOnly<Bool> fails nothing {
  proved require differ_in_hidden_check_ins(db, other, user, count_id)
  proved require query is not :decoys | :results
  claim result

  (here, there) = (ask(db, user, count_id, query), ask(other, user, count_id, query))
  proof_only(identical(here, there))
}

// Of all the secrets, someone's list of counts depends only on their own part as a decoy.
pub fn the_list_of_counts_keeps_secrets(db: State, other: State, user: User) -> ProofOnly<Bool>
    fails nothing {
  proved require share_public_tables(db, other)
  proved require every id: Text {
    is_counter(db, user, id) or share_own_rows(db, other, user, id)
  }

  claim result

  (here, there) = (outcome(() => counts.list(user, db)), outcome(() => counts.list(user, other)))
  proof_only(identical(here, there))
}

// These don't call access.stet, or a slip there would change the proofs along with the code.

spec fn is_volunteer(user: User) -> Bool { user.role < Role.coordinator.rank() }

spec fn is_counter(db: State, user: User, count_id: Text) -> Bool {
  db.counters.row((count_id, user.id)) is not none
}

spec fn is_closed(db: State, count_id: Text) -> Bool { db.counts.row(count_id)?.stage == :closed }

spec fn share_public_tables(db: State, other: State) -> Bool {
  identical(db.names, other.names)
    and identical(db.counts, other.counts)
    and identical(db.zones, other.zones)
    and identical(db.counters, other.counters)
    and identical(db.totals, other.totals)
    and identical(db.former_counters, other.former_counters)
}

spec fn share_own_rows(db: State, other: State, user: User, count_id: Text) -> Bool {
  identical(db.saved_decoy(count_id, user.id), other.saved_decoy(count_id, user.id))
}

spec fn differ_in_hidden_check_ins(db: State, other: State, user: User, count_id: Text) -> Bool {
  not db.may_run(user, count_id)
    and share_public_tables(db, other)
    and share_own_rows(db, other, user, count_id)
    and db.has_decoys_and_answers_of(other)
}
