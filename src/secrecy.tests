// Each test plays a scene twice, changing only a secret, and fails if any query or mutation then
// sends an outsider something different. If Stet says that a scene has too many combinations to try
// them all, play it with `run_in_parts`.
import server/scenarios
import server/two_worlds
import ./account { joined }
import ./decoys { Position }
import ./main { play }
import ./partial_server { run_in_parts }
import ./people { invited, invitee }
import ./rosters
import ./scenes {
  Scene, advance, arrival, first_answer, importing, new_count, new_zone, next_morning, planned,
  under_way,
}
import ./teams

test "counters and other decoys can't tell that a decoy is in place" with scenarios {
  set_time_limit(10m)
  two_worlds.run(play, worlds => {
    (count, (ed, ed_id)) = (under_way(), invited("ed"))
    placing = Server.decoys.place(count.id, ed_id, count.at("Steps"))
    _ = worlds.secretly(owner: count.cora, outsiders: [count.ann, count.cy], () => {
      count.cora.send(placing)
      ed.post_call(arrival(count.id, count.at("Steps")))
    })
  })
}

test "nobody else can tell what a decoy answered, even a counter who has been promoted"
    with scenarios {
  set_time_limit(10m)
  run_in_parts(worlds => {
    count = next_morning()
    count.send_totals(6, 4)
    count.give_role(count.ann_id, :coordinator)
    _ = worlds.secretly(
      owner: count.cora,
      outsiders: [count.ann, count.bo, count.di, joined("mal")],
      () => count.cy.post_call(first_answer(count.id, :missed, "They walked past.")),
    )
  })
}

test "a closed count shows nothing of what its decoys do in an open one" with scenarios {
  set_time_limit(10m)
  run_in_parts(worlds => {
    count = next_morning()
    count.send_totals(6, 4)
    _ = count.cy.send(first_answer(count.id, :counted))
    advance(count.cora, count.id)

    spring = new_count(count.cora, "Spring count")
    park = new_zone(count.cora, spring, "Park")
    count.cora.send(Server.teams.add(spring, park, count.ann_id))
    in_park = Position { zone_id: park, spot: "Steps" }
    _ = worlds.secretly(
      owner: count.cora,
      outsiders: [count.ann, count.di],
      () => count.cora.post_call(Server.decoys.place(spring, count.cy_id, in_park)),
    )

    for _ in 0..2 { advance(count.cora, spring) }
    _ = count.cy.post_call(first_answer(spring, :missed, "They walked past."))
  })
}

// Ann is made a coordinator, and tries to place someone who may be a decoy in her own count.
fn pry_from_another_count(count: Scene, person_id: Str) {
  count.give_role(count.ann_id, :coordinator)
  spring = new_count(count.ann, "Spring count")
  in_park = Position { zone_id: new_zone(count.ann, spring, "Park"), spot: "Gate" }
  for id in [copy count.id, spring] {
    _ = count.ann.post_call(Server.volunteers.available(id, ""))
    _ = count.ann.post_call(Server.volunteers.available_for_team(id, ""))
    _ = count.ann.post_call(Server.decoys.place(id, person_id, in_park))
  }
}

test "nobody can tell who is a decoy during planning, even from another count" with scenarios {
  set_time_limit(10m)
  run_in_parts(worlds => {
    count = planned()
    (ed_id, flo_id) = (invitee(count.cora, "ed"), invitee(count.cora, "flo"))
    _ = worlds.secretly_either(
      owner: count.cora,
      outsiders: [count.ann, count.cy],
      () => count.cora.post_call(Server.decoys.place(count.id, ed_id, count.at("Steps"))),
      () => count.cora.post_call(
        Server.decoys.place(count.id, flo_id, count.at("Steps", zone_id: count.station()))
      ),
    )

    pry_from_another_count(count, ed_id)
    _ = count.ann.post_call(Server.people.invite("flora", "flo@example.com", :volunteer))
    _ = count.ann.post_call(Server.people.set_disabled(ed_id, true))
    _ = count.ann.post_call(Server.people.withdraw(flo_id))
  })
}

test "neither zone's team, nor another decoy, can tell that a decoy was moved" with scenarios {
  set_time_limit(10m)
  is_night = each(false, true)
  two_worlds.run(play, worlds => {
    count = if is_night { under_way() } else { planned() }
    change = Edit.of(count.at("Pier bench"), count.at("Steps", zone_id: count.station()))
    _ = worlds.secretly(
      owner: count.cora,
      outsiders: [count.ann, count.bo, count.di],
      () => count.cora.post_call(Server.decoys.move(count.id, count.cy_id, change)),
    )
  })
}

test "nobody else can tell that a zone's only decoy was removed" with scenarios {
  set_time_limit(10m)
  run_in_parts(worlds => {
    count = under_way()
    count.cy.send(arrival(count.id, count.at("Pier bench")))
    still_out = count.cora.send(Server.decoys.list(count.id))[0].still_out
    removing =
      Server.decoys.remove(count.id, count.cy_id, Seen.of(count.at("Pier bench")), still_out)
    _ = worlds.secretly(
      owner: count.cora,
      outsiders: [count.ann, count.di, joined("mal")],
      () => count.cora.post_call(removing),
    )

    pry_from_another_count(count, count.cy_id)
    count.ann.send(Server.people.withdraw(invitee(count.ann, "ed")))
  })
}

test "a counter who is an admin can't tell who was once a decoy" with scenarios {
  set_time_limit(10m)
  run_in_parts(worlds => {
    count = under_way()
    (ed_id, steps) = (invitee(count.cora, "ed"), count.at("Steps"))
    count.give_role(count.ann_id, :admin)
    _ = worlds.secretly(owner: count.cora, outsiders: [count.ann, count.bo], () => {
      count.cora.send(Server.decoys.place(count.id, ed_id, steps))
      count.cora.post_call(Server.decoys.remove(count.id, ed_id, Seen.of(steps)))
    })

    count.take_off_team(count.ann_id)
    _ = count.ann.post_call(Server.teams.add(count.id, count.harbor, ed_id))

    // Either of these tells Cora that Ed was a decoy.
    _ = count.cora.post_call(Server.volunteers.available_for_team(count.id, ""))
    _ = count.cora.post_call(
      Server.rosters.preview(count.id, "zone,email,job\nHarbor,ed@example.com,counter")
    )

    for role in Role.all.reversed() { _ = count.ann.post_call(Server.people.set_role(ed_id, role)) }
    pry_from_another_count(count, ed_id)
  })
}

test "nobody else can tell that someone who can't sign in is a decoy" with scenarios {
  set_time_limit(10m)
  two_worlds.run(play, worlds => {
    count = under_way()
    ed_id = invitee(count.cora, "ed")
    count.give_role(count.ann_id, :coordinator)
    count.give_role(count.cy_id, :admin)
    _ = worlds.secretly(
      owner: count.cora,
      outsiders: [count.ann, count.cy],
      () => count.cora.post_call(Server.decoys.place(count.id, ed_id, count.at("Steps"))),
    )

    _ = count.ann.post_call(Server.people.set_disabled(ed_id, true))
  })
}

test "after the close, nobody else can tell that a decoy checked in" with scenarios {
  set_time_limit(10m)
  two_worlds.run(play, worlds => {
    count = under_way()
    _ = worlds.secretly(
      owner: count.cora,
      outsiders: [count.ann, count.di],
      () => count.cy.post_call(arrival(count.id, count.at("Pier bench"))),
    )

    count.send_totals(6, 4)
    for _ in 0..2 { advance(count.cora, count.id) }
    count.give_role(count.ann_id, :coordinator)
  })
}

const flo_is_decoy = """
  zone,name,email,job,spot
  Park,Ed,ed@example.com,counter
  Harbor,Flo,flo@example.com,decoy,Steps
  """

const ed_is_decoy = """
  zone,name,email,job,spot
  Park,Flo,flo@example.com,counter
  Station,Ed,ed@example.com,decoy,Gate
  """

test "nobody else can tell who a roster made a decoy, or where, even by a roster of their own"
    with scenarios {
  set_time_limit(10m)
  two_worlds.run(play, worlds => {
    count = under_way()
    count.give_role(count.ann_id, :coordinator)
    count.give_role(count.cy_id, :admin)
    _ = worlds.secretly_either(
      owner: count.cora,
      outsiders: [count.ann, count.bo, count.cy],
      () => count.cora.post_call(importing(count.cora, count.id, flo_is_decoy)),
      () => count.cora.post_call(importing(count.cora, count.id, ed_is_decoy)),
    )

    roster = "zone,email,job,spot\nHarbor,flo@example.com,decoy,Steps\nPark,ed@example.com,counter"
    for id in [copy count.id, new_count(count.ann, "Spring count")] {
      for outsider in [count.ann, count.cy] {
        _ = outsider.post_call(Server.rosters.preview(id, roster))
        _ = outsider.post_call(Server.rosters.add(id, roster, Seen.of(Text(""))))
      }
    }

    flo_id = people.id_of(count.ann, "flo")
    pry_from_another_count(count, flo_id)
    _ = count.ann.post_call(Server.people.withdraw(flo_id))
  })
}
