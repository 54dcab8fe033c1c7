// These tests break each rule on purpose. The mutations never do, so nothing else would notice if
// one were weakened.
import time

const some_zone = Zone { name: "A zone", route: "" }
const new_zone = Zone { name: "Park", route: "" }
const some_total = Total { people: 7, sender_id: "ann", sent_at: Moment.epoch() }
const at_harbor = Counter { zone_id: "harbor" }
const on_bench = Placement { zone_id: "harbor", spot: "A bench" }

fn count_at(stage: Stage) -> Count {
  Count { name: "Winter", night: time.date(Moment.epoch()), briefing: "", stage }
}

// Ann counts the harbor. So does Promoted, who has since been made a coordinator. Cy is a decoy.
// Cora entered the totals, Gus has left a team, Hal was once a decoy, and Mal has no part in the
// count.
fn sample_at(stage: Stage) -> State {
  var sample = State {}
  for id in ["ann", "promoted", "cy", "cora", "mal"] { sample.names.insert(id, "A name") }
  sample.invited_at.insert("mal", Moment.epoch())
  sample.counts.insert("winter", count_at(stage))
  for id in ["harbor", "station"] {
    sample.zones.insert(("winter", id), some_zone)
    sample.totals.insert(("winter", id), Total { ..some_total, people: 3, sender_id: "cora" })
  }

  for id in ["ann", "promoted"] { sample.counters.insert(("winter", id), at_harbor) }
  sample.former_counters.insert(("winter", "gus"), ())
  sample.former_insiders.insert(("winter", "hal"), ())
  sample.placements.insert(("winter", "cy"), on_bench)
  sample.put_check_in("winter", "cy", CheckIn { whereabouts: :at_spot, sent_at: Moment.epoch() })
  sample
}

// Returns whether the rules let someone make this edit to the sample. Cora is a coordinator.
fn is_allowed(person_id: Str, stage: Stage, make_edit: fn(edit State)) -> Bool {
  role: Role = if person_id is "cora" | "promoted" { :coordinator } else { :volunteer }
  is_allowed_as(role, person_id, stage, make_edit)
}

fn is_allowed_as(role: Role, person_id: Str, stage: Stage, make_edit: fn(edit State)) -> Bool {
  before = sample_at(stage)
  var after = copy before, tx = saved_state.fake_tx(person_id, Moment.epoch(), role.rank())
  make_edit(edit after)
  saved_state.run_rules(before, after, edit tx)
  tx.broken_rule is none
}

test "only a coordinator can set someone else's name" {
  expect is_allowed(each("ann", "cora"), :planning, db => db.names.put("ann", "Ann"))
  expect not is_allowed("bo", :planning, db => db.names.put("ann", "Ann"))
  expect is_allowed(each("ed", "cora"), :planning, db => db.names.insert("ed", "Ed"))
  expect not is_allowed("bo", :planning, db => db.names.insert("ed", "Ed"))
}

test "a name is never removed, and doesn't change once a closed count shows it" {
  (whose, stage) = (each("ann", "cy", "cora", "mal"), each(Stage.all))
  expect is_allowed("cora", stage, db => db.names.put(whose, "Another"))
    == (whose == "mal" or stage != :closed)
  expect not is_allowed("cora", stage, db => db.names.remove(whose))
}

test "only a coordinator ends an invitation, or records one as it's sent" {
  (person, now) = (each("cora", "ann"), Moment.epoch())
  expect is_allowed(person, :night, db => db.invited_at.put("ed", now)) == (person == "cora")
  expect is_allowed(person, :night, db => db.invited_at.remove("mal")) == (person == "cora")
  expect not is_allowed(person, :night, db => db.invited_at.put("ed", now + 1h))
}

test "only a coordinator changes a count" {
  expect is_allowed("cora", :planning, db => db.counts.put("spring", count_at(:planning)))
  expect not is_allowed("promoted", :planning, db => db.counts.put("winter", count_at(:night)))
  expect not is_allowed("ann", :planning, db => db.counts.put("spring", count_at(:planning)))
}

test "a count goes through its stages in order" {
  (from, to) = (each(Stage.all), each(Stage.all))
  is_in_order = from != :closed and Int(to) - Int(from) is 0 | 1
  expect is_allowed("cora", from, db => db.counts.put("winter", Count {
    ..count_at(to),
    name: "New",
  })) == is_in_order

  expect is_allowed("cora", from, db => db.counts.put("spring", count_at(to))) == (to is :planning)
}

test "only a coordinator changes zones or teams, until the close" {
  (person, stage) = (each("cora", "ann", "promoted"), each(Stage.all))
  expected = person == "cora" and stage != :closed
  expect is_allowed(person, stage, db => db.zones.put(("winter", "park"), new_zone)) == expected
  expect is_allowed(person, stage, db => db.remove_counter("winter", "promoted")) == expected
  expect not is_allowed(person, stage, db => db.zones.put(("no count", "park"), new_zone))
}

test "a zone that's added or renamed has no other's name, though saved twins can be edited" {
  (id, name) = (each("station", "park"), each("A zone", "a  zone", "A\u{a0}zone", "Azone"))
  is_free = name == "Azone" or (id == "station" and name == "A zone")
  expect is_allowed("cora", :night, db => db.zones.put(("winter", id), Zone { name, route: "New" }))
    == is_free
}

test "no row is left in a zone that doesn't exist" {
  on_moon = Placement { ..on_bench, zone_id: "moon" }
  expect not is_allowed("cora", :night, db => db.placements.put(("winter", "ed"), on_moon))
  expect not is_allowed("cora", :night, db => db.totals.put(("winter", "moon"), some_total))
  expect not is_allowed("cora", :night, db => db.zones.remove(("winter", "harbor")))
  expect not is_allowed("cora", :night, db => db.counters.put(("winter", "ed"), Counter {
    zone_id: "moon",
  }))
}

test "a total, a counter or a decoy is each enough to keep a zone" {
  left_behind = each("nothing", "total", "counter", "decoy")
  expect is_allowed("cora", :night, db => {
    db.zones.remove(("winter", "harbor"))
    db.remove_counter("winter", "promoted")
    if left_behind != "total" { db.totals.remove(("winter", "harbor")) }
    if left_behind != "counter" { db.remove_counter("winter", "ann") }
    if left_behind != "decoy" { db.remove_decoy("winter", "cy") }
  }) == (left_behind == "nothing")
}

test "only a coordinator places decoys, until the follow-up" {
  (person, stage) = (each("cora", "cy", "promoted"), each(Stage.all))
  expected = person == "cora" and stage is :planning | :night
  expect is_allowed(person, stage, db => db.placements.put(("winter", "ed"), on_bench)) == expected
  expect is_allowed(person, stage, db => db.remove_decoy("winter", "cy")) == expected
}

test "no role lets someone run a count in which they have a job, or have counted" {
  (role, person) = (each(Role.coordinator, Role.admin), each("ann", "cy", "gus", "mal"))
  allowed = [
    is_allowed_as(role, person, :night, db => db.counts.put("winter", count_at(:follow_up))),
    is_allowed_as(role, person, :night, db => db.zones.put(("winter", "park"), new_zone)),
    is_allowed_as(role, person, :night, db => db.counters.put(("winter", "ed"), at_harbor)),
    is_allowed_as(role, person, :night, db => db.totals.put(("winter", "station"), some_total)),
    is_allowed_as(role, person, :night, db => db.remove_decoy("winter", "cy")),
  ]
  expect allowed == [person == "mal"; 5]
}

test "just those who leave a team after planning are remembered, and for good" {
  stage = each(Stage.all)
  ann: InCount = ("winter", "ann")
  expect is_allowed("cora", stage, db => db.counters.remove(ann)) == (stage is :planning)
  expect is_allowed("cora", stage, db => db.former_counters.put(ann, ()))
    == (stage is :night | :follow_up)
  expect not is_allowed("cora", stage, db => db.former_counters.put(("winter", "mal"), ()))
  expect not is_allowed("cora", stage, db => db.former_counters.remove(("winter", "gus")))
}

test "someone who could know a spot is remembered, and can't join a team" {
  stage = each(Stage.all)
  expect not is_allowed("cora", stage, db => db.counters.put(("winter", "hal"), at_harbor))
  expect not is_allowed("cora", stage, db => db.former_insiders.remove(("winter", "hal")))
  expect not is_allowed("cora", stage, db => db.placements.remove(("winter", "cy")))
  expect not is_allowed("cora", stage, db => {
    db.remove_decoy("winter", "cy")
    db.counters.put(("winter", "cy"), at_harbor)
  })

  person = each("cora", "ann")
  expect is_allowed(person, stage, db => db.former_insiders.put(("winter", "mal"), ()))
    == (person == "cora" and stage != :closed)
}

test "nobody is both a counter and a decoy" {
  expect not is_allowed("cora", :night, db => db.placements.put(("winter", "ann"), on_bench))
  expect not is_allowed("cora", :night, db => db.counters.put(("winter", "cy"), at_harbor))
}

test "only its team or a coordinator sends a zone's total, from the night until the close" {
  (person, stage, zone) =
    (each("cora", "ann", "promoted", "cy"), each(Stage.all), each("harbor", "station"))
  is_theirs = person == "cora" or (person != "cy" and zone == "harbor")
  expect is_allowed(person, stage, db => db.totals.put(("winter", zone), some_total))
    == (is_theirs and stage is :night | :follow_up)
}

test "only a decoy gives their answer, during the follow-up" {
  (person, whose, stage) = (each("cy", "cora", "ann"), each("cy", "ann"), each(Stage.all))
  reply = Reply { answer: :counted, note: "", sent_at: Moment.epoch() }
  expect is_allowed(person, stage, db => db.put_reply("winter", whose, reply))
    == (person == "cy" and whose == "cy" and stage is :follow_up)
}

test "a count closes only when every zone has a total" {
  expect not is_allowed("cora", :follow_up, db => {
    db.totals.remove(("winter", "station"))
    db.counts.put("winter", count_at(:closed))
  })
}

test "only a decoy says where they are, from the night until the close" {
  (person, stage) = (each("cy", "cora"), each(Stage.all))
  home = CheckIn { whereabouts: :home, sent_at: Moment.epoch() }
  expect is_allowed(person, stage, db => db.put_check_in("winter", "cy", home))
    == (person == "cy" and stage is :night | :follow_up)
  expect not is_allowed(person, stage, db => db.check_ins.remove(("winter", "cy")))
}

test "a move can't take an arrival that names no spot along with it" {
  at_gate = Placement { ..on_bench, spot: "Gate" }
  expect not is_allowed("cora", :night, db => db.placements.put(("winter", "cy"), at_gate))
  expect is_allowed("cora", :night, db => db.move_decoy("winter", "cy", "harbor", "Gate"))
}

test "a coordinator can spell out the spot that an arrival was for, and change nothing else in it" {
  (person, stage) = (each("cora", "promoted"), each(Stage.night, Stage.follow_up, Stage.closed))
  spelled_out = CheckIn { whereabouts: :at_spot, sent_at: Moment.epoch(), reached: on_bench }
  check_in = each(
    copy spelled_out,
    CheckIn { ..spelled_out, reached: Placement { ..on_bench, spot: "Gate" } },
    CheckIn { ..spelled_out, whereabouts: :home },
    CheckIn { ..spelled_out, sent_at: Moment.epoch() + 1h },
  )
  expect is_allowed(person, stage, db => db.put_check_in("winter", "cy", check_in))
    == (person == "cora" and stage is :night and check_in == spelled_out)
}

test "a count that's deleted takes its rows along, and no other count's" {
  var db = State {}
  for id in ["winter", "winter 2"] {
    db.counts.insert(id, count_at(:planning))
    db.zones.insert((id, "harbor"), some_zone)
    db.counters.insert((id, "ann"), at_harbor)
    db.placements.insert((id, "cy"), on_bench)
    db.former_insiders.insert((id, "hal"), ())
  }

  db.delete_count("winter")
  expect [db.counts.size(), db.zones.size(), db.counters.size(), db.placements.size()] == [1; 4]
  expect db.placements.has(("winter 2", "cy"))
  expect db.former_insiders.all().keys() == [("winter 2", "hal")]
}
