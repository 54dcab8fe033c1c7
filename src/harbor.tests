// A small scene, for tests in which people change their jobs and roles.
import calls { Seen }
import server/scenarios { TestClient }
import ./account { signed_in }
import ./decoys { Position }
import ./people { invited }
import ./roles { Role }
import ./scenes { advance, first_total, new_count, new_zone }
import ./teams

pub data Actor { id: Text, client: TestClient }

pub fn actor(name: Str, role: Role = :volunteer) -> Actor {
  (client, id) = invited(name, role)
  Actor { id, client }
}

// Cora is an admin, and Kim a coordinator. The count's one zone is Harbor, with Ann on its team.
// Cy is a decoy at "Steps", and Di at "Pier".
pub data Harbor {
  id: Text,
  zone_id: Text,
  cora: TestClient,
  kim: Actor,
  ann: Actor,
  cy: Actor,
  di: Actor,
}

pub fn in_planning() -> Harbor {
  cora = signed_in("admin")
  id = new_count(cora)
  count = Harbor {
    id,
    zone_id: new_zone(cora, id, "Harbor"),
    cora,
    kim: actor("kim", :coordinator),
    ann: actor("ann"),
    cy: actor("cy"),
    di: actor("di"),
  }

  count.put_on_team(count.ann)
  count.place(count.cy, "Steps")
  count.place(count.di, "Pier")
  count
}

pub fn at_night() -> Harbor {
  count = in_planning()
  count.move_on()
  count
}

pub fn Harbor.at(self, spot: Str) -> Position { Position { zone_id: @zone_id, spot } }

pub fn Harbor.send_total(self, people: Int) {
  _ = @ann.client.send(first_total(@id, @zone_id, people))
}

// ## What Cora does

pub fn Harbor.move_on(self) { advance(@cora, @id) }

pub fn Harbor.give_role(self, person: Actor, role: Role) {
  @cora.send(Server.people.set_role(person.id, role))
}

pub fn Harbor.put_on_team(self, person: Actor) {
  @cora.send(Server.teams.add(@id, @zone_id, person.id))
}

pub fn Harbor.take_off_team(self, person: Actor) {
  @cora.send(Server.teams.remove(@id, @zone_id, person.id))
}

pub fn Harbor.place(self, person: Actor, spot: Str) {
  @cora.send(Server.decoys.place(@id, person.id, @at(spot)))
}

pub fn Harbor.remove_decoy(self, person: Actor, spot: Str) {
  @cora.send(Server.decoys.remove(@id, person.id, Seen.of(@at(spot))))
}
