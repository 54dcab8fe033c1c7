// Helpers that set the scene for the other tests.
import calls { Seen }
import time
import server/scenarios { TestClient }
import ./counts { Details }
import ./progress { Standing }
import ./zones { ZoneDetails }

pub fn details(name: Str, night: Str = "2027-03-01") -> Details {
  Details { name, night: time.Date.parse(night) else panic("that isn't a date") }
}

pub fn new_count(coordinator: TestClient, name: Str = "Winter count") -> Text {
  coordinator.send(Server.counts.add(details(name)))
}

pub fn standing(coordinator: TestClient, count_id: Str) -> Standing {
  coordinator.send(Server.progress.of(count_id))?.standing else panic("they don't run it")
}

pub fn advance(coordinator: TestClient, count_id: Str) {
  coordinator.send(Server.progress.advance(count_id, Seen.of(standing(coordinator, count_id))))
}

pub fn new_zone(coordinator: TestClient, count_id: Str, name: Str) -> Text {
  coordinator.send(Server.zones.add(count_id, ZoneDetails { name }))
}
