// The proofs start from saved rows. This starts from what people send, and compares the results
// with a plain model of the brief. Two counts run side by side, with the same volunteers.
import calls { Edit, Seen }
import server/scenarios { TestClient, kill, start }
import ./account { signed_in }
import ./decoys { Position }
import ./main { play }
import ./people { invited }
import ./replies { Response }
import ./results { Results }
import ./rows { Answer }
import ./scenes { advance, first_total, new_count, new_zone }

type Season = winter | spring
type Area = harbor | station
type Who = cy | di | ed | flo

// Puts someone in a zone or moves them to it. With no zone, it removes them.
data Placing { season: Season, who: Who, area: Area? }
data Saying { season: Season, who: Who, answer: Answer }

type Placings = List<Placing> where it.size <= 12
type Sayings = List<Saying> where it.size <= 16
type SmallTotal = Int where 0 <= it <= 20

data Part { area: Area? = none, answer: Answer? = none }
data ModelCount { id: Text, zone_ids: List<Text>, totals: List<SmallTotal>, parts: List<Part> }

fn ModelCount.new(cora: TestClient, name: Str, totals: [SmallTotal]) -> ModelCount {
  id = new_count(cora, name)
  zone_ids = Area.all.map(area => new_zone(cora, id, area.name))
  ModelCount { id, zone_ids, totals, parts: List.filled(Who.all.size, Part {}) }
}

fn ModelCount.position(self, area: Area) -> Position {
  Position { zone_id: @zone_ids[Int(area)], spot: "Steps" }
}

fn ModelCount.place(edit self, cora: TestClient, who: Who, person_id: Str, area: Area?) {
  match (@parts[Int(who)].area.map(it => @position(it)), area.map(it => @position(it))) {
    (none, some(to)) => cora.send(Server.decoys.place(@id, person_id, to))
    (some(was), some(to)) => _ = cora.send(Server.decoys.move(@id, person_id, Edit.of(was, to)))
    (some(was), none) => cora.send(Server.decoys.remove(@id, person_id, Seen.of(was)))
    (none, none) => {}
  }

  @parts[Int(who)].area = area
}

fn ModelCount.say(edit self, who: Who, person: TestClient, answer: Answer) {
  edit part = @parts[Int(who)]
  sending = Server.replies.send(@id, Edit.of(Response { answer: part.answer }, Response { answer }))
  if part.area is none {
    expect person.send(sending) fails e and e.kind is :not_found
  } else {
    _ = person.send(sending)
    part.answer = answer
  }
}

fn ModelCount.how_many(self, area: Area, answers: [Answer?]) -> Int {
  @parts.count(part => part.area == area and answers.has(part.answer))
}

fn ModelCount.present(self) -> Int {
  @parts.count(part => part.area is not none and part.answer != :absent)
}

fn ModelCount.allowance(self) -> Int {
  var root = 0
  while root * root < @present() { root += 1 }
  root
}

// The figure as if `luck` more decoys had been found.
fn ModelCount.figure(self, taken_as_found: [Answer?], luck: Int = 0) -> Int? {
  found = Area.all.sum(area => @how_many(area, taken_as_found))
  seen = Area.all.sum(area => max(0, @totals[Int(area)] - @how_many(area, taken_as_found)))
  if found == 0 or found + luck <= 0 { return none }
  if found + luck > @present() { return seen }
  (F64(seen * @present()) / F64(found + luck) + 0.5).floor().to_int()
}

fn ModelCount.check(self, cora: TestClient) {
  shown: Results = cora.send(Server.results.of(@id)) else panic("every zone has a total")
  expect shown.zones.map(zone => zone.name) == ["harbor", "station"]
  for area in Area.all {
    tally = shown.zones[Int(area)].tally
    expect tally.total == @totals[Int(area)]
    expect tally.counted == @how_many(area, [:counted])
    expect tally.missed == @how_many(area, [:missed])
    expect tally.uncertain == @how_many(area, [:unsure, none])
  }

  expect shown.answers.silent == Area.all.sum(area => @how_many(area, [none]))
  expect shown.answers.absent == Area.all.sum(area => @how_many(area, [:absent]))
  expect shown.estimate.low.reported == @totals.sum()
  expect shown.estimate.low.people == @figure([:counted, :unsure, none])
  expect shown.estimate.high.people == @figure([:counted])

  (lowest, highest) = (shown.estimate.low.likely, shown.estimate.high.likely)
  expect lowest.allowance == @allowance() and highest.allowance == @allowance()
  expect lowest.people == @figure([:counted, :unsure, none], luck: @allowance())
  expect highest.people == @figure([:counted], luck: -@allowance())
}

test "the results of two counts agree with a plain model" (
  placings: Placings,
  sayings: Sayings,
  totals: [SmallTotal; 4],
) with scenarios {
  set_time_limit(5m)
  play(() => {
    (cora, people) = (signed_in("admin"), Who.all.map(who => invited(who.name)))
    var models = [ModelCount(cora, "Winter", totals[..2]), ModelCount(cora, "Spring", totals[2..])]

    // Everyone starts as a decoy in both counts, so that even a short list of steps has some.
    for i, edit model in models {
      for who in Who.all {
        model.place(cora, who, people[Int(who)].1, Area.all[(i + Int(who)) % 2])
      }

      advance(cora, model.id)
    }

    for step in placings {
      models[Int(step.season)].place(cora, step.who, people[Int(step.who)].1, step.area)
    }

    for model in models {
      advance(cora, model.id)
      for i, zone_id in model.zone_ids {
        _ = cora.send(first_total(model.id, zone_id, model.totals[i]))
      }
    }

    for step in sayings {
      models[Int(step.season)].say(step.who, people[Int(step.who)].0, step.answer)
      for model in models { model.check(cora) }
    }

    for model in models { advance(cora, model.id) }
    kill()
    start([])
    for model in models { model.check(cora) }
  })
}
