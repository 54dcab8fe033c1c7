// People change their jobs and roles in two counts, on generated steps. After each, what they can
// do is compared with a plain model, which keeps all that they've ever been in each count.
import calls { Seen }
import server/scenarios { TestClient, kill, start }
import ../share/stages { Stage }
import ./account { signed_in }
import ./decoys { Position }
import ./main { play }
import ./people { invited }
import ./roles { Role }
import ./scenes { advance, first_total, new_count, new_zone }
import ./zones { ZoneDetails }
import ./teams
import ./counts
import ./volunteers

type Season = winter | spring
type Who = ann | bo

// `role`, `team` and `decoy` each give the person that role or job, or take it away.
type Change = role | team | decoy | remove_zone | move_on
data Step { season: Season, who: Who, change: Change }

data Actor { id: Text, client: TestClient }

fn Actor.new(who: Who) -> Actor {
  (client, id) = invited(who.name)
  Actor { id, client }
}

// What one person is in one count, at one moment.
data Part { stage: Stage, role: Role, is_counter: Bool = false, is_decoy: Bool = false }

// Their parts after each step so far, of which the last is the present one.
data Story { parts: List<Part> }

fn Story.now(self) -> Part { @parts[@parts.size - 1] }

fn ran_at_end_of(parts: [Part]) -> Bool {
  last = parts[parts.size - 1]
  last.role != :volunteer
    and not last.is_counter
    and not last.is_decoy
    and not parts.any(part => part.is_counter and part.stage != :planning)
}

fn Story.could_know_a_spot(self) -> Bool {
  for i, part in @parts {
    if part.is_decoy or ran_at_end_of(@parts[..i + 1]) { return true }
  }

  false
}

// The team has a zone to itself, so that nothing keeps it from being removed.
data ModelCount { id: Text, team_zone_id: Text, position: Position, stories: List<Story> }

// A count is planned by the first step that names it.
data Model {
  cora: TestClient,
  people: List<Actor>,
  roles: List<Role>,
  counts: Map<Season, ModelCount>,
}

fn ModelCount.new(cora: TestClient, roles: [Role]) -> ModelCount {
  id = new_count(cora)
  ModelCount {
    id,
    team_zone_id: new_zone(cora, id, "Park"),
    position: Position { zone_id: new_zone(cora, id, "Harbor"), spot: "Steps" },
    stories: roles.map(role => Story { parts: [Part { stage: :planning, role }] }),
  }
}

fn Model.change_role(edit self, who: Who) {
  higher: Role = if who is :ann { :coordinator } else { :admin }
  role: Role = if @roles[Int(who)] is :volunteer { higher } else { :volunteer }
  @cora.send(Server.people.set_role(@people[Int(who)].id, role))
  @roles[Int(who)] = role
  for _, edit count in @counts {
    edit story = count.stories[Int(who)]
    story.parts.push(Part { ..story.now(), role })
  }
}

fn ModelCount.change_team(edit self, cora: TestClient, who: Who, person_id: Str) {
  now = @stories[Int(who)].now()
  joining = Server.teams.add(@id, @team_zone_id, person_id)
  if now.is_counter {
    cora.send(Server.teams.remove(@id, @team_zone_id, person_id))
  } else if @stories[Int(who)].could_know_a_spot() {
    expect cora.send(joining) fails e and e.message.contains("could know where a decoy is")
    return
  } else if now.role is not :volunteer {
    expect cora.send(joining) fails e and e.message.starts_with("A coordinator")
    return
  } else {
    cora.send(joining)
  }

  @stories[Int(who)].parts.push(Part { ..now, is_counter: not now.is_counter })
}

fn ModelCount.change_decoy(edit self, cora: TestClient, who: Who, person_id: Str) {
  now = @stories[Int(who)].now()
  if now.stage is :follow_up { return }
  if now.is_decoy {
    cora.send(Server.decoys.remove(@id, person_id, Seen.of(@position)))
  } else if now.role is :volunteer and not now.is_counter {
    cora.send(Server.decoys.place(@id, person_id, @position))
  } else {
    return
  }

  @stories[Int(who)].parts.push(Part { ..now, is_decoy: not now.is_decoy })
}

fn ModelCount.replace_team_zone(edit self, cora: TestClient) {
  cora.send(Server.zones.remove(@id, @team_zone_id, Seen.of(ZoneDetails { name: "Park" })))
  @team_zone_id = new_zone(cora, @id, "Park")
  for edit story in @stories { story.parts.push(Part { ..story.now(), is_counter: false }) }
}

fn ModelCount.stage(self) -> Stage { @stories[0].now().stage }

fn ModelCount.move_on(edit self, cora: TestClient) {
  stage = Stage.all[Int(@stage()) + 1]
  if stage is :closed {
    for zone_id in [@team_zone_id, @position.zone_id] {
      _ = cora.send(first_total(@id, zone_id, 9))
    }
  }

  advance(cora, @id)
  for edit story in @stories { story.parts.push(Part { ..story.now(), stage }) }
}

fn Model.take_step(edit self, step: Step) {
  if step.change is :role { return @change_role(step.who) }
  if not @counts.has(step.season) { @counts[step.season] = ModelCount(@cora, @roles) }
  edit count = @counts[step.season]
  if count.stage() is :closed { return }
  person_id = @people[Int(step.who)].id
  match step.change {
    :team => count.change_team(@cora, step.who, person_id)
    :decoy => count.change_decoy(@cora, step.who, person_id)
    :remove_zone => count.replace_team_zone(@cora)
    else => count.move_on(@cora)
  }
}

fn ModelCount.check_access(self, person: Actor, story: Story) {
  (now, runs) = (story.now(), ran_at_end_of(story.parts))
  has_part = now.role != :volunteer or now.is_counter or now.is_decoy
  listed = person.client.send(Server.counts.list()).filter(count => count.id == @id)
  expect listed.first()?.is_run_by_me == if has_part { some(runs) } else { none }
  expect (person.client.post_call(Server.zones.list(@id)).status() == 200) == runs
  expect (person.client.post_call(Server.decoys.list(@id)).status() == 200)
    == (runs or (has_part and now.stage is :closed))
}

fn ModelCount.check_offers(self, cora: TestClient, person: Actor, story: Story) {
  now = story.now()
  if now.stage is :closed { return }
  is_free = now.role is :volunteer and not now.is_counter and not now.is_decoy
  as_decoy = cora.send(Server.volunteers.available(@id, ""))
  for_team = cora.send(Server.volunteers.available_for_team(@id, ""))
  expect as_decoy.any(it => it.id == person.id) == is_free
  expect for_team.any(it => it.id == person.id) == (is_free and not story.could_know_a_spot())
}

fn Model.check(self) {
  for _, count in @counts {
    for i, person in @people {
      count.check_access(person, count.stories[i])
      count.check_offers(@cora, person, count.stories[i])
    }
  }
}

test "everyone stays on their own side of each count" (steps: [Step; 30]) with scenarios {
  set_time_limit(5m)
  play(() => {
    var model = Model {
      cora: signed_in("admin"),
      people: Who.all.map(who => Actor(who)),
      roles: Who.all.map(_ => Role.volunteer),
      counts: Map(),
    }

    for step in steps {
      model.take_step(step)
      model.check()
    }

    kill()
    start([])
    model.check()
  })
}
