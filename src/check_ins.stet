// Decoys spend the night alone outdoors, so they say when they reach their spot and when they're
// home. This is only for their safety, and plays no part in the estimates.
import calls { Seen }
import server/backend { Tx, User }
import ./account
import ./decoys { Position }
import ./rows { CheckIn, Placement, Spot, Whereabouts }
import ./state { Decoy, State }

// `earlier_spot` is where they checked in, if they've been moved since.
pub data LastHeard { whereabouts: Whereabouts, at: Moment, earlier_spot: Spot? }

pub fn LastHeard.new(check_in: CheckIn, placement: Placement) -> LastHeard {
  place = check_in.last_place(placement)
  earlier_spot: Spot? = if place == placement { none } else { place?.spot }
  LastHeard { whereabouts: check_in.whereabouts, at: check_in.sent_at, earlier_spot }
}

// A decoy who has checked in, and hasn't said that they're home. `spot` is the one that they
// reached.
pub data StillOut { name: Text, spot: Spot, since: Moment }

pub fn still_out(db: State, decoy: Decoy) -> StillOut? {
  check_in = try decoy.check_in
  place = try check_in.last_place(decoy.placement)
  StillOut { name: account.name_of(db, decoy.person_id), spot: place.spot, since: check_in.sent_at }
}

// With `seen`, a decoy whose phone hasn't heard of a move isn't taken to be at the new spot.
export mutation arrive(
  user: User,
  edit db: State,
  edit tx: Tx,
  count_id: Text,
  seen: Seen<Position>,
) {
  reached = copy db.own_decoy_to_change(user, count_id, :arrive).placement
  seen.check_unchanged(Position(reached))
  db.put_check_in(count_id, user.id, CheckIn { whereabouts: :at_spot, sent_at: tx.now, reached })
}

export mutation go_home(user: User, edit db: State, edit tx: Tx, count_id: Text) {
  _ = db.own_decoy_to_change(user, count_id, :go_home)
  db.put_check_in(count_id, user.id, CheckIn { whereabouts: :home, sent_at: tx.now })
}
