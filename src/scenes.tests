// Helpers that set the scene for the other tests.
import time
import server/scenarios { TestClient }
import ./counts { Details }

pub fn details(name: Str, night: Str = "2027-03-01") -> Details {
  Details { name, night: time.Date.parse(night) else panic("that isn't a date") }
}

pub fn new_count(coordinator: TestClient, name: Str = "Winter count") -> Text {
  coordinator.send(Server.counts.add(details(name)))
}
