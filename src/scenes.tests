// The one cast that the tests play with, and the helpers that set their scene. Start from
// `planned`, `under_way` or `next_morning`, and bring in anyone else with `invited`, from
// people.tests.
import calls { Edit, ExportCall, Seen }
import time
import server/scenarios { Checkpoint, TestClient, checkpoint, wait }
import ./account { signed_in }
import ./check_ins
import ./counts { Details }
import ./decoys { Position }
import ./people { invited }
import ./progress { Standing }
import ./replies { Response }
import ./roles { Role }
import ./roster_types { Preview }
import ./rosters
import ./rows { Answer }
import ./teams
import ./totals { Tally }
import ./zones { ZoneDetails }

// Cora is an admin, and runs the count. The rest are volunteers who have accepted.
pub data Scene {
  id: Text,
  harbor: Text,
  station_id: Text?,
  cora: TestClient,
  ann: TestClient,
  ann_id: Text,
  bo: TestClient,
  bo_id: Text,
  cy: TestClient,
  cy_id: Text,
  di: TestClient,
  di_id: Text,
}

// Wherever they're decoys, Cy is at "Pier bench" and Di at "Ticket hall".
pub type Layout =
  | two_zones  // Ann counts Harbor, where Cy is a decoy, and Bo counts Station, where Di is.
  | one_zone   // Ann counts Harbor, where both are decoys. Bo has no job.
  | no_jobs    // Harbor is the one zone, and nobody has a job.

pub fn planned(layout: Layout = :two_zones) -> Scene {
  cora = signed_in("admin")
  id = new_count(cora)
  harbor = new_zone(cora, id, "Harbor")
  station_id: Text? = if layout is :two_zones { new_zone(cora, id, "Station") } else { none }
  ((ann, ann_id), (bo, bo_id)) = (invited("ann"), invited("bo"))
  if layout is not :no_jobs { cora.send(Server.teams.add(id, harbor, ann_id)) }
  if station_id is some(station) { cora.send(Server.teams.add(id, station, bo_id)) }

  ((cy, cy_id), (di, di_id)) = (invited("cy"), invited("di"))
  count = Scene { id, harbor, station_id, cora, ann, ann_id, bo, bo_id, cy, cy_id, di, di_id }
  if layout is :no_jobs { return count }

  count.place(count.cy_id, "Pier bench")
  count.place(count.di_id, "Ticket hall", zone_id: count.station_id)
  count
}

pub fn under_way(layout: Layout = :two_zones) -> Scene {
  count = planned(layout)
  advance(count.cora, count.id)
  count
}

pub fn next_morning(layout: Layout = :two_zones) -> Scene {
  count = under_way(layout)
  advance(count.cora, count.id)
  count
}

// ## In the scene's own count. These are about Harbor, unless they're given another zone.

pub fn Scene.station(self) -> Text { @station_id else panic("this layout has no Station") }

pub fn Scene.at(self, spot: Str, zone_id: Text? = none) -> Position {
  Position { zone_id: zone_id else @harbor, spot }
}

pub fn Scene.give_role(self, person_id: Str, role: Role) {
  @cora.send(Server.people.set_role(person_id, role))
}

pub fn Scene.put_on_team(self, person_id: Str, zone_id: Text? = none) {
  @cora.send(Server.teams.add(@id, zone_id else @harbor, person_id))
}

pub fn Scene.take_off_team(self, person_id: Str) {
  @cora.send(Server.teams.remove(@id, @harbor, person_id))
}

pub fn Scene.place(self, person_id: Str, spot: Str, zone_id: Text? = none) {
  @cora.send(Server.decoys.place(@id, person_id, @at(spot, zone_id)))
}

pub fn Scene.remove_decoy(self, person_id: Str, spot: Str) {
  @cora.send(Server.decoys.remove(@id, person_id, Seen.of(@at(spot))))
}

// Each zone's counter sends its total.
pub fn Scene.send_totals(self, harbor: Int, station: Int? = none) {
  _ = @ann.send(first_total(@id, @harbor, harbor))
  if station is some(people) { _ = @bo.send(first_total(@id, @station(), people)) }
}

pub fn Scene.preview(self, roster: Str) -> Preview {
  @cora.send(Server.rosters.preview(@id, roster))
}

pub fn Scene.import_now(self, roster: Str) { @cora.send(importing(@cora, @id, roster)) }

pub fn Scene.problems(self, roster: Str) -> List<Text> {
  @preview(roster).lists.problems.map(problem => "{problem.row}: {problem.text}")
}

// A line for each zone and each job.
pub fn Scene.contents(self) -> List<Text> {
  var lines = List<Text>()
  for zone in @cora.send(Server.zones.list(@id)) {
    lines.push("{zone.details.name} ({zone.details.route})")
    for person in zone.team { lines.push("{zone.details.name}: {person.name}") }
  }

  for decoy in @cora.send(Server.decoys.list(@id)) {
    lines.push("{decoy.zone_name}: {decoy.name} at {decoy.position.spot}")
  }

  lines.sorted()
}

// A line for each account that hasn't accepted its invitation.
pub fn Scene.invitees(self) -> List<Text> {
  @cora.send(Server.people.list())
    .filter(person => person.is_invited)
    .map(person => "{person.name} {person.email} {person.role.name}")
    .sorted()
}

// ## In any count

pub fn details(name: Str, night: Str = "2027-03-01") -> Details {
  Details { name, night: time.Date.parse(night) else panic("that isn't a date") }
}

pub fn new_count(coordinator: TestClient, name: Str = "Winter count") -> Text {
  coordinator.send(Server.counts.add(details(name)))
}

pub fn new_zone(coordinator: TestClient, count_id: Str, name: Str) -> Text {
  coordinator.send(Server.zones.add(count_id, ZoneDetails { name }))
}

pub fn standing(coordinator: TestClient, count_id: Str) -> Standing {
  coordinator.send(Server.progress.of(count_id))?.standing else panic("they don't run it")
}

pub fn advance(coordinator: TestClient, count_id: Str) {
  coordinator.send(Server.progress.advance(count_id, Seen.of(standing(coordinator, count_id))))
}

// The call that imports a roster as the coordinator's preview shows it now.
pub fn importing(coordinator: TestClient, count_id: Str, roster: Str) -> ExportCall<()> {
  preview = coordinator.send(Server.rosters.preview(count_id, roster))
  Server.rosters.add(count_id, roster, Seen.of(preview.fingerprint))
}

pub fn arrival(count_id: Str, position: Position) -> ExportCall<()> {
  Server.check_ins.arrive(count_id, Seen.of(position))
}

pub fn first_total(count_id: Str, zone_id: Str, people: Int) -> ExportCall<Tally> {
  Server.totals.send(count_id, zone_id, Edit.of(Tally { people: none }, Tally { people }))
}

pub fn first_answer(count_id: Str, answer: Answer, note: Str = "") -> ExportCall<Response> {
  Server.replies.send(count_id, Edit.of(Response { answer: none }, Response { answer, note }))
}

pub const could_know =
  "That person could know where a decoy is, so can't be on a team in this count."

// ## Mail

// Waits for the queues to empty, and returns the part before the @ for each mail.
pub fn mailed(since: Checkpoint) -> List<Text> {
  wait(5s)
  since.outgoing_calls("MAIL ").map(mail => Text(mail.text["MAIL ".size..].cut('@').0)).sorted()
}

pub fn once_mail_is_sent() -> Checkpoint {
  wait(5s)
  checkpoint()
}
