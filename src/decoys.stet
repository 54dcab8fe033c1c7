// Placing decoys along the teams' routes.
import calls { Edit, Seen }
import server/backend { Tx, User }
import ./account
import ./check_ins { LastHeard, StillOut }
import ./replies { Response }
import ./rows { Placement, Spot }
import ./state { Decoy, State }
import ./volunteers

pub data Position { zone_id: Text, spot: Spot }

pub data ListedDecoy {
  key person_id: Text,
  name: Text,
  zone_name: Text,
  position: Position,
  last_heard: LastHeard?,
  still_out: StillOut?,
  response: Response,
}

pub fn Position.new(placement: Placement) -> Position {
  Position { zone_id: placement.zone_id, spot: placement.spot }
}

fn ListedDecoy.new(db: State, count_id: Str, decoy: Decoy) -> ListedDecoy {
  zone = db.zones.get((count_id, decoy.placement.zone_id)) else panic("a decoy's zone exists")
  ListedDecoy {
    person_id: decoy.person_id,
    name: account.name_of(db, decoy.person_id),
    zone_name: zone.name,
    position: Position(decoy.placement),
    last_heard: decoy.check_in.map(check_in => LastHeard(check_in, decoy.placement)),
    still_out: check_ins.still_out(db, decoy),
    response: Response(decoy.reply),
  }
}

export query list(user: User, db: State, count_id: Text) -> List<ListedDecoy> {
  claim succeeds == db.may_see_results(user, count_id)

  db.decoys(user, count_id)
    .map(decoy => ListedDecoy(db, count_id, decoy))
    .sorted_by(decoy => decoy.name)
}

// This is none if the user has some other part in the count.
export query own(user: User, db: State, count_id: Text) -> ListedDecoy? {
  ListedDecoy(db, count_id, try db.own_decoy(user, count_id))
}

export mutation place(
  user: User,
  edit db: State,
  edit tx: Tx,
  count_id: Text,
  person_id: Text,
  position: Position,
) {
  _ = db.count_to_change(user, count_id, :place_decoys)
  volunteers.check_can_be(:decoy, user, db, tx.members, count_id, person_id)
  db.place_decoy(count_id, person_id, position.zone_id, position.spot)
}

export mutation move(
  user: User,
  edit db: State,
  count_id: Text,
  person_id: Text,
  change: Edit<Position>,
) -> Position {
  position = change.over(Position(db.decoy_to_change(user, count_id, person_id).placement))
  db.move_decoy(count_id, person_id, position.zone_id, position.spot)
  position
}

// `warned_of` is what the confirmation said of a decoy who was out. It isn't part of `seen`, since
// a check-in from before the confirmation opened, or getting home, is no reason to stop.
export mutation remove(
  user: User,
  edit db: State,
  count_id: Text,
  person_id: Text,
  seen: Seen<Position>,
  warned_of: StillOut? = none,
) {
  claim if succeeds and (old db).saved_decoy(count_id, person_id).check_in is some(last) {
    last.whereabouts is :home or warned_of?.since == last.sent_at
  }

  decoy = db.decoy_to_change(user, count_id, person_id)
  if check_ins.still_out(db, decoy) is some(out) and out != warned_of {
    fail calls.invalid(
      "{out.name} has just checked in, so wasn't removed. Try again to see where they are."
    )
  }

  seen.check_unchanged(Position(decoy.placement))
  db.remove_decoy(count_id, person_id)
}
