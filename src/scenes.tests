// Helpers that set the scene for the other tests.
import calls { Edit, ExportCall, Seen }
import time
import server/scenarios { TestClient }
import ./account { signed_in }
import ./check_ins
import ./counts { Details }
import ./people { invited }
import ./progress { Standing }
import ./replies { Response }
import ./rows { Answer }
import ./teams
import ./totals { Tally }
import ./zones { ZoneDetails }
import ./decoys { Position }

pub fn details(name: Str, night: Str = "2027-03-01") -> Details {
  Details { name, night: time.Date.parse(night) else panic("that isn't a date") }
}

pub fn new_count(coordinator: TestClient, name: Str = "Winter count") -> Text {
  coordinator.send(Server.counts.add(details(name)))
}

pub fn standing(coordinator: TestClient, count_id: Str) -> Standing {
  coordinator.send(Server.progress.of(count_id))?.standing else panic("they don't run it")
}

pub fn advance(coordinator: TestClient, count_id: Str) {
  coordinator.send(Server.progress.advance(count_id, Seen.of(standing(coordinator, count_id))))
}

pub fn new_zone(coordinator: TestClient, count_id: Str, name: Str) -> Text {
  coordinator.send(Server.zones.add(count_id, ZoneDetails { name }))
}

// Cora runs this count. Ann counts the harbor, and Bo the station. Cy is a decoy at the harbor, and
// Di at the station.
pub data Scene {
  id: Text,
  harbor: Text,
  station: Text,
  cora: TestClient,
  ann: TestClient,
  ann_id: Text,
  bo: TestClient,
  cy: TestClient,
  cy_id: Text,
  di: TestClient,
}

pub fn planned() -> Scene {
  cora = signed_in("admin")
  id = new_count(cora)
  (harbor, station) = (new_zone(cora, id, "Harbor"), new_zone(cora, id, "Station"))
  ((ann, ann_id), (bo, bo_id)) = (invited("ann"), invited("bo"))
  cora.send(Server.teams.add(id, harbor, ann_id))
  cora.send(Server.teams.add(id, station, bo_id))
  ((cy, cy_id), (di, di_id)) = (invited("cy"), invited("di"))
  cora.send(Server.decoys.place(id, cy_id, Position { zone_id: harbor, spot: "Pier bench" }))
  cora.send(Server.decoys.place(id, di_id, Position { zone_id: station, spot: "Ticket hall" }))
  Scene { id, harbor, station, cora, ann, ann_id, bo, cy, cy_id, di }
}

pub fn under_way() -> Scene {
  count = planned()
  advance(count.cora, count.id)
  count
}

pub fn next_morning() -> Scene {
  count = under_way()
  advance(count.cora, count.id)
  count
}

// Where Cy was first placed.
pub fn on_pier(count: Scene) -> Position { Position { zone_id: count.harbor, spot: "Pier bench" } }

pub fn arrival(count_id: Str, position: Position) -> ExportCall<()> {
  Server.check_ins.arrive(count_id, Seen.of(position))
}

pub fn first_total(count_id: Str, zone_id: Str, people: Int) -> ExportCall<Tally> {
  Server.totals.send(count_id, zone_id, Edit.of(Tally { people: none }, Tally { people }))
}

pub fn first_answer(count_id: Str, answer: Answer, note: Str = "") -> ExportCall<Response> {
  Server.replies.send(count_id, Edit.of(Response { answer: none }, Response { answer, note }))
}

pub fn send_totals(count: Scene, harbor: Int, station: Int) {
  _ = count.ann.send(first_total(count.id, count.harbor, harbor))
  _ = count.bo.send(first_total(count.id, count.station, station))
}
