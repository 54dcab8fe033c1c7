// The zones that a coordinator splits a count into.
import calls { Edit, Seen }
import json { Json }
import server/backend { Tx, User }
import ./rows { Name, Note, Zone }
import ./state { State }
import ./teams
import ./totals { SentTotal }
import ./volunteers { Volunteer }

pub data ZoneDetails { name: Name, route: Note = "" }

pub ZoneDetails is Json

pub data ListedZone {
  key id: Text,
  details: ZoneDetails,
  team: List<Volunteer>,
  decoys: Int,
  total: SentTotal?,
}

pub fn ZoneDetails.new(zone: Zone) -> ZoneDetails {
  ZoneDetails { name: zone.name, route: zone.route }
}

export query list(user: User, db: State, count_id: Text) -> List<ListedZone> {
  _ = db.count_to_run(user, count_id)
  db.zone_ids(count_id).map(id => ListedZone {
    id,
    details: ZoneDetails(db.zone(count_id, id)),
    team: teams.team_of(db, count_id, id),
    decoys: db.decoys_in_zone(user, count_id, id),
    total: totals.sent_for(db, count_id, id),
  })
}

export mutation add(
  user: User,
  edit db: State,
  edit tx: Tx,
  count_id: Text,
  details: ZoneDetails,
) -> Text {
  _ = db.count_to_change(user, count_id, :set_up)
  zone_id = tx.new_id()
  save(edit db, count_id, zone_id, details)
  zone_id
}

export mutation update(
  user: User,
  edit db: State,
  count_id: Text,
  zone_id: Text,
  change: Edit<ZoneDetails>,
) -> ZoneDetails {
  _ = db.count_to_change(user, count_id, :set_up)
  details = change.over(ZoneDetails(db.zone(count_id, zone_id)))
  save(edit db, count_id, zone_id, details)
  details
}

export mutation remove(
  user: User,
  edit db: State,
  count_id: Text,
  zone_id: Text,
  seen: Seen<ZoneDetails>,
) {
  _ = db.count_to_change(user, count_id, :set_up)
  seen.check_unchanged(ZoneDetails(db.zone(count_id, zone_id)))
  if db.decoys_in_zone(user, count_id, zone_id) > 0 or db.totals.has((count_id, zone_id)) {
    fail calls.invalid("A zone can't be removed while it has decoys or a total.")
  }

  for person_id in db.team_ids(count_id, zone_id) { db.remove_counter(count_id, person_id) }
  db.zones.remove((count_id, zone_id))
}

// A city walks much the same routes each year. This returns how many zones were new to the count.
export mutation copy_from(
  user: User,
  edit db: State,
  edit tx: Tx,
  count_id: Text,
  source_id: Text,
) -> Int {
  _ = db.count_to_change(user, count_id, :set_up)
  _ = db.count_to_run(user, source_id)
  var added = 0
  for zone in db.zones.all().under(source_id).values() {
    if db.zone_ids_named(count_id, zone.name).is_empty() {
      db.zones.insert((count_id, tx.new_id()), zone)
      added += 1
    }
  }

  added
}

// A zone that keeps its name can be edited, even if an earlier release gave it a twin.
fn save(edit db: State, count_id: Str, zone_id: Str, details: ZoneDetails) {
  is_new_name = db.zones.get((count_id, zone_id))?.name != details.name
  if is_new_name and db.zone_ids_named(count_id, details.name).any(id => id != zone_id) {
    fail calls.invalid("Another zone has that name.", field: "name")
  }

  db.zones.put((count_id, zone_id), Zone { name: details.name, route: details.route })
}
