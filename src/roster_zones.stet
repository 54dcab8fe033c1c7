// The zones that a roster names.
import calls
import ./roster_cells { as_name, as_route }
import ./roster_rows { Row }
import ./rows { zone_name_key }
import ./state { State }
import ./zones { ZoneDetails }

// A saved zone has its own name and route. A new one has the first of each that a row gives.
pub data NamedZone {
  saved_id: Text?,
  name: Text,
  route: Text,
  has_two_routes: Bool = false,
  is_ambiguous: Bool = false,
}

fn NamedZone.new(name: Str, db: State, count_id: Str) -> NamedZone {
  ids = db.zone_ids_named(count_id, name)
  [id] = ids else return NamedZone { saved_id: none, name, route: "", is_ambiguous: ids.size > 1 }
  saved = db.zone(count_id, id)
  NamedZone { saved_id: id, name: saved.name, route: saved.route }
}

pub fn zones_in(rows: [Row], db: State, count_id: Str) -> Map<Text, NamedZone> {
  var found = Map<Text, NamedZone>()
  for row in rows {
    edit zone = found.get_or_insert(zone_name_key(row.zone), NamedZone(row.zone, db, count_id))
    if zone.saved_id is not none or row.route.is_empty() { continue }
    if zone.route.is_empty() { zone.route = row.route }
    if zone.route != row.route { zone.has_two_routes = true }
  }

  found
}

// The zone as this row gives it, or none if it's saved already.
pub fn NamedZone.to_add(self, row: Row) -> ZoneDetails? {
  if @saved_id is not none { return none }
  if @is_ambiguous {
    fail calls.invalid("More than one saved zone has that name. Rename one under Zones first.")
  }

  if @has_two_routes and not row.route.is_empty() {
    fail calls.invalid("The rows for this zone give different routes.")
  }

  ZoneDetails { name: as_name(@name), route: as_route(row.route) }
}
