// The scene for the tests of rosters.
import calls { ExportCall, Seen }
import server/scenarios { Checkpoint, TestClient, checkpoint, wait }
import ./account { signed_in }
import ./decoys
import ./people { invited }
import ./roles { Role }
import ./roster_preview { Preview }
import ./rosters
import ./scenes { new_count, new_zone }
import ./zones

pub data Actor { id: Text, client: TestClient }

fn actor(name: Str, role: Role = :volunteer) -> Actor {
  (client, id) = invited(name, role)
  Actor { id, client }
}

// Cora is an admin, Kim a coordinator, and the rest are volunteers. The count is being planned. Its
// one zone is Harbor, and nobody has a job.
pub data Fresh {
  id: Text,
  harbor: Text,
  cora: TestClient,
  kim: Actor,
  ann: Actor,
  bo: Actor,
  cy: Actor,
  di: Actor,
}

pub fn fresh() -> Fresh {
  cora = signed_in("admin")
  id = new_count(cora)
  Fresh {
    id,
    harbor: new_zone(cora, id, "Harbor"),
    cora,
    kim: actor("kim", :coordinator),
    ann: actor("ann"),
    bo: actor("bo"),
    cy: actor("cy"),
    di: actor("di"),
  }
}

pub fn Fresh.preview(self, roster: Str) -> Preview {
  @cora.send(Server.rosters.preview(@id, roster))
}

// The call that imports a roster as Cora's preview shows it now.
pub fn Fresh.importing(self, roster: Str) -> ExportCall<()> {
  Server.rosters.add(@id, roster, Seen.of(@preview(roster).fingerprint))
}

pub fn Fresh.import_now(self, roster: Str) { @cora.send(@importing(roster)) }

pub fn Fresh.problems(self, roster: Str) -> List<Text> {
  @preview(roster).lists.problems.map(problem => "{problem.row}: {problem.text}")
}

// A line for each zone and each job.
pub fn Fresh.contents(self) -> List<Text> {
  var lines = List<Text>()
  for zone in @cora.send(Server.zones.list(@id)) {
    lines.push("{zone.details.name} ({zone.details.route})")
    for person in zone.team { lines.push("{zone.details.name}: {person.name}") }
  }

  for decoy in @cora.send(Server.decoys.list(@id)) {
    lines.push("{decoy.zone_name}: {decoy.name} at {decoy.position.spot}")
  }

  lines.sorted()
}

// A line for each account that hasn't accepted its invitation.
pub fn Fresh.invitees(self) -> List<Text> {
  @cora.send(Server.people.list())
    .filter(person => person.is_invited)
    .map(person => "{person.name} {person.email} {person.role.name}")
    .sorted()
}

// Waits for the queues to empty, and returns the part before the @ for each mail.
pub fn mailed(since: Checkpoint) -> List<Text> {
  wait(5s)
  since.outgoing_calls("MAIL ").map(mail => Text(mail.text["MAIL ".size..].cut('@').0)).sorted()
}

pub fn once_mail_is_sent() -> Checkpoint {
  wait(5s)
  checkpoint()
}
