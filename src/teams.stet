// The team of counters who walk each zone.
import calls
import server/backend { Tx, User }
import ./rows { Counter }
import ./state { State }
import ./totals { SentTotal }
import ./volunteers { Volunteer }
import ./zones { ZoneDetails }

// All that a counter is told about a count until it closes.
pub data OwnZone { id: Text, details: ZoneDetails, team: List<Volunteer>, total: SentTotal? }

pub fn team_of(db: State, count_id: Str, zone_id: Str) -> List<Volunteer> {
  db.team_ids(count_id, zone_id).map(id => Volunteer(db, id)).sorted_by(person => person.name)
}

// This is none if the user has some other part in the count.
export query own_zone(user: User, db: State, count_id: Text) -> OwnZone? {
  id = try db.own_zone_id(user, count_id)
  OwnZone {
    id,
    details: ZoneDetails(db.zone(count_id, id)),
    team: team_of(db, count_id, id),
    total: totals.sent_for(db, count_id, id),
  }
}

export mutation add(
  user: User,
  edit db: State,
  edit tx: Tx,
  count_id: Text,
  zone_id: Text,
  person_id: Text,
) {
  _ = db.count_to_change(user, count_id, :set_up)
  _ = db.zone(count_id, zone_id)
  volunteers.check_can_be(:counter, user, db, tx.members, count_id, person_id)
  db.counters.insert((count_id, person_id), Counter { zone_id })
}

export mutation remove(user: User, edit db: State, count_id: Text, zone_id: Text, person_id: Text) {
  _ = db.count_to_change(user, count_id, :set_up)
  if db.counters.get((count_id, person_id))?.zone_id != zone_id {
    fail calls.invalid("That person has already left this team.")
  }

  db.remove_counter(count_id, person_id)
}
