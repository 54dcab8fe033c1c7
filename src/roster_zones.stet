// The zones that a roster names.
import calls
import ./roster_cells { as_name, as_route }
import ./roster_rows { Row }
import ./rows { Zone, zone_name_key }
import ./state { State }
import ./zones { ZoneDetails }

// A name is ambiguous if an earlier release saved several zones that have it.
pub type NamedZone = saved(id: Text, zone: Zone) | new(NewZone) | ambiguous

// This has the first name and the first route that a row gives.
pub data NewZone { name: Text, route: Text = "", has_two_routes: Bool = false }

fn look_up(name: Str, db: State, count_id: Str) -> NamedZone {
  match db.zone_ids_named(count_id, name) {
    [] => :new(NewZone { name })
    [id] => :saved(id, db.zone(count_id, id))
    else => :ambiguous
  }
}

// The map is by `zone_name_key`.
pub fn zones_in(rows: [Row], db: State, count_id: Str) -> Map<Text, NamedZone> {
  var found = Map<Text, NamedZone>()
  for row in rows {
    edit named = found.get_or_insert(zone_name_key(row.zone), look_up(row.zone, db, count_id))
    if row.route.is_empty() { continue }
    if edit named is :new(zone) {
      if zone.route.is_empty() { zone.route = row.route }
      if zone.route != row.route { zone.has_two_routes = true }
    }
  }

  found
}

// The zone as this row gives it, or none if it's saved already.
pub fn NamedZone.to_add(self, row: Row) -> ZoneDetails? {
  match self {
    :saved(_, _) => none
    :new(zone) if zone.has_two_routes and not row.route.is_empty() =>
      fail calls.invalid("The rows for this zone give different routes.")
    :new(zone) => ZoneDetails { name: as_name(zone.name), route: as_route(row.route) }
    :ambiguous => fail ambiguity()
  }
}

// Its name as it's saved, or as it will be.
pub fn NamedZone.spelling(self) -> Text {
  match self {
    :saved(_, zone) => zone.name
    :new(zone) => zone.name
    :ambiguous => fail ambiguity()
  }
}

fn ambiguity() -> calls.CallError {
  calls.invalid("More than one saved zone has that name. Rename one under Zones first.")
}
