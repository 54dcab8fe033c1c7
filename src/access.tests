import calls { Edit, Seen }
import server/access_test { Customer }
import server/request_search
import server/scenarios { anonymous }
import server/two_worlds
import ./account { joined, signed_in }
import ./decoys { Position }
import ./main { play }
import ./people { id_of, invited, invitee }
import ./scenes {
  advance, arrival, details, first_answer, first_total, importing, new_count, new_zone,
}
import ./teams
import ./zones { ZoneDetails }
import ./counts
import ./check_ins

// This fails if a user can see or change what's another's, or use what's only for staff. It finds
// each export by itself, including any that's added later.
test "each route keeps users apart" with scenarios {
  set_time_limit(5m)
  access_test.run(play, set_up_users, [
    :shared("/_calls/account/join"),
    :shared("/_calls/reset/*"),
  ])
}

// The test above lets a `:shared` route send anything. This one plays a scene twice, changing only
// a secret, and fails if any route then sends an outsider something different.
test "only a coordinator can tell what someone's email address is" with scenarios {
  set_time_limit(5m)
  two_worlds.run(play, worlds => {
    (admin, (bo, _)) = (signed_in("admin"), invited("bo"))
    _ = worlds.secretly_either(
      owner: admin,
      outsiders: [bo, anonymous()],
      () => admin.post_call(Server.people.invite("Ann", "ann@example.com", :volunteer)),
      () => admin.post_call(Server.people.invite("Ann", "amy@example.com", :volunteer)),
    )
  })
}

// A request that breaks one of State's rules, or panics, means that an export lacks a refusal.
test "no request breaks a rule" (seed: request_search.Seed) with scenarios {
  set_time_limit(20m)
  request_search.run(play, seed, set_up_search)
}

const only_for_coordinators: List<Text> = [
  "/_calls/people/*",
  "/_calls/counts/* except /_calls/counts/list /_calls/counts/one",
  "/_calls/progress/advance",
  "/_calls/rosters/*",
  "/_calls/zones/*",
  "/_calls/decoys/* except /_calls/decoys/list /_calls/decoys/own",
  "/_calls/teams/* except /_calls/teams/own_zone",
  "/_calls/volunteers/*",
]

// List what a lower role may use after `except`, so that a route that's added later is refused too.
const only_for_admins = """
  /_calls/people/* except /_calls/people/list /_calls/people/invite /_calls/people/withdraw
  /_calls/people/set_disabled
  """

// This is called for each of two users, on one server. If the test can't make an export work, it
// prints a line to add here, and a release waits for that.
fn set_up_users(name: Str) -> Customer {
  (user, signed_out, admin) = (joined(name), joined("old-{name}"), signed_in("admin"))
  expect signed_out.post("/_calls/sign_out", "").status() == 204
  ((clerk, _), (leaver, leaver_id)) =
    (invited("clerk-{name}", :coordinator), invited("left-{name}", :coordinator))

  friend = joined("friend-{name}")

  // The two users take part in a count that closes, and swap jobs for one that doesn't.
  closing = run_until_follow_up(name, name, "friend-{name}")
  _ = run_until_follow_up(name, "friend-{name}", name)

  // A decoy can only arrive during the night, so a third count stays there.
  (tonight, position) = run_until_night(name, "friend-{name}", name)
  user.send(arrival(tonight, position))

  // These only work once, so they come last.
  (spare, renamed) =
    (ZoneDetails { name: "Spare of {name}" }, ZoneDetails { name: "Park of {name}" })
  spare_id = new_zone(admin, tonight, spare.name)
  _ = admin.send(Server.zones.update(tonight, spare_id, Edit.of(spare, renamed)))
  admin.send(Server.zones.remove(tonight, spare_id, Seen.of(renamed)))
  roster = "zone,name,email,job\nYard of {name},New {name},new-{name}@example.com,counter"
  admin.send(importing(admin, tonight, roster))
  advance(admin, closing)

  Customer {
    people: [user, friend],
    staff: [copy admin, copy clerk],  // They may see every user's data.
    staff_only: only_for_coordinators,
    refused: [(signed_out, "/_calls/account/my_name"), (clerk, only_for_admins)],
    leavers: [(leaver, admin.new_call(Server.people.set_disabled(leaver_id, true)))],
  }
}

fn run_until_night(name: Str, counter: Str, decoy: Str) -> (Text, Position) {
  admin = signed_in("admin")
  id = new_count(admin, "Count of {name}")
  zone_id = new_zone(admin, id, "Zone of {name}")
  admin.send(Server.teams.add(id, zone_id, id_of(admin, counter)))
  position = Position { zone_id, spot: "Spot of {name}" }
  admin.send(Server.decoys.place(id, id_of(admin, decoy), position))
  advance(admin, id)
  (id, position)
}

fn run_until_follow_up(name: Str, counter: Str, decoy: Str) -> Text {
  (id, position) = run_until_night(name, counter, decoy)
  advance(signed_in("admin"), id)
  _ = signed_in(counter).send(first_total(id, position.zone_id, 7))
  _ = signed_in(decoy).send(first_answer(id, :counted, "Note of {name}"))
  id
}

// The search replays these requests, which it would seldom get right by chance. They're kept out of
// the access test, which can't try a request again once it has been used up.
fn set_up_search(name: Str) -> Customer {
  (customer, admin) = (set_up_users(name), signed_in("admin"))
  source_id = copy signed_in(name).send(Server.counts.list())[0].id
  signed_in(name).send(Server.check_ins.go_home(source_id))
  (id, person_id) = (new_count(admin, "Draft of {name}"), id_of(admin, "friend-{name}"))
  _ = admin.send(Server.zones.copy_from(id, source_id))
  zone = copy admin.send(Server.zones.list(id))[0]
  (at_gate, at_pond) =
    (Position { zone_id: zone.id, spot: "Gate" }, Position { zone_id: zone.id, spot: "Pond" })
  admin.send(Server.decoys.place(id, person_id, at_gate))
  _ = admin.send(Server.decoys.move(id, person_id, Edit.of(at_gate, at_pond)))
  admin.send(Server.decoys.remove(id, person_id, Seen.of(at_pond)))
  counter_id = id_of(admin, name)
  admin.send(Server.teams.add(id, zone.id, counter_id))
  admin.send(Server.teams.remove(id, zone.id, counter_id))
  admin.send(Server.teams.add(id, zone.id, counter_id))
  admin.send(Server.zones.remove(id, zone.id, Seen.of(zone.details)))
  renamed = details("Trial of {name}")
  _ = admin.send(Server.counts.update(id, Edit.of(details("Draft of {name}"), renamed)))
  admin.send(Server.counts.delete(id, Seen.of(renamed)))
  guest_id = invitee(admin, "guest-{name}")
  admin.send(Server.people.set_role(guest_id, :coordinator))
  admin.send(Server.people.set_role(guest_id, :volunteer))
  customer
}
