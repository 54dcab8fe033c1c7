// Proves that no query about a count tells one of its counters anything about the decoys before it
// closes. Nothing calls this code, which is only here for `stet prove`.
import calls { CallError }
import error { Error }
import server/backend { User }
import ./counts
import ./decoys
import ./progress
import ./results
import ./state { State }
import ./teams
import ./zones

// A refusal could give something away too, so it's compared as a reply is.
type Outcome<T> = replied(T) | refused(CallError) | failed(Error)

fn outcome<T>(query: fn() -> T fails CallError | Error) -> Outcome<T> {
  :replied(query() catch failure {
    return match failure {
      CallError(refusal) => :refused(refusal)
      Error(cause) => :failed(cause)
    }
  })
}

// Add a field here for each new query about a count.
data Told {
  summary: Outcome<counts.Summary>,
  decoys: Outcome<List<decoys.ListedDecoy>>,
  own_decoy: Outcome<decoys.ListedDecoy?>,
  progress: Outcome<progress.Progress?>,
  results: Outcome<results.Results?>,
  own_zone: Outcome<teams.OwnZone?>,
  zones: Outcome<List<zones.ListedZone>>,
}

fn Told.new(db: State, user: User, count_id: Text) -> Told {
  Told {
    summary: outcome(() => counts.one(user, db, count_id)),
    decoys: outcome(() => decoys.list(user, db, count_id)),
    own_decoy: outcome(() => decoys.own(user, db, count_id)),
    progress: outcome(() => progress.of(user, db, count_id)),
    results: outcome(() => results.of(user, db, count_id)),
    own_zone: outcome(() => teams.own_zone(user, db, count_id)),
    zones: outcome(() => zones.list(user, db, count_id)),
  }
}

// A counter of any rank is told just the same by two States that share their public tables,
// whatever is in their secret ones.
pub fn counters_learn_nothing(
  db: State,
  edit other: State,
  user: User,
  count_id: Text,
) -> ProofOnly<Bool> fails nothing {
  claim result

  is_counter = db.counters.has((count_id, user.id))
  if not is_counter or db.counts.get(count_id)?.stage == :closed { return proof_only(true) }

  other.names = copy db.names
  other.counts = copy db.counts
  other.zones = copy db.zones
  other.counters = copy db.counters
  other.totals = copy db.totals
  (here, there) = (Told(db, user, count_id), Told(other, user, count_id))
  proof_only(identical(here, there))
}
