import calls { Edit }
import tasks
import server/scenarios { checkpoint, count_files_containing, wait }
import ./main { play }
import ./people { invited }
import ./roster_types { Lists }
import ./sample_rosters { faulty, usual, usual_contents, usual_mail, usual_with_tabs }
import ./scenes {
  Scene, advance, could_know, first_total, importing, mailed, new_zone, once_mail_is_sent, planned,
}
import ./zones { ZoneDetails }

fn zone_id(count: Scene, name: Str) -> Text {
  listed = count.cora.send(Server.zones.list(count.id))
  listed.first_where(zone => zone.details.name == name)?.id else panic("there's no such zone")
}

test "an import adds what its preview listed, and a second one adds nothing" with scenarios {
  roster = each(Text(usual), usual_with_tabs())
  play(() => {
    (count, since) = (planned(:no_jobs), checkpoint())
    count.import_now(roster)
    expect count.contents() == usual_contents
    expect count.invitees() == ["Ed ed@example.com volunteer", "Flo flo@example.com volunteer"]
    expect mailed(since) == usual_mail
    expect count_files_containing("555-0101") == 0 and since.places_reached("555-0101").is_empty()

    (again, later) = (count.preview(roster), checkpoint())
    expect again.rows_in_place == 5
    expect again.lists == Lists { zones: [], invitations: [], jobs: [], problems: [] }
    count.import_now(roster)
    expect count.contents() == usual_contents and mailed(later).is_empty()
  })
}

test "a roster that has a problem isn't imported" with scenarios {
  play(() => {
    (count, _, since) = (planned(:no_jobs), invited("kim", :coordinator), checkpoint())
    expect count.import_now(faulty) fails e
      and e.message == "A roster that has a problem can't be imported."
    expect count.contents() == ["Harbor ()"] and count.invitees().is_empty()
    expect mailed(since).is_empty()
  })
}

test "a spot that an unquoted comma would cut short isn't imported" with scenarios {
  blank_cells = each("", ",,")
  play(() => {
    (count, since) = (planned(:no_jobs), checkpoint())
    start = "zone,email,job,spot\nHarbor,di@example.com,decoy"
    unquoted = "{start},Bench, north side{blank_cells}"
    expect count.preview(unquoted).lists.problems.map(problem => problem.row) == [2]
    expect count.import_now(unquoted) fails e
      and e.message == "A roster that has a problem can't be imported."
    expect count.contents() == ["Harbor ()"] and mailed(since).is_empty()

    count.import_now("{start},\"Bench, north side\"{blank_cells}")
    expect count.contents() == ["Harbor ()", "Harbor: di at Bench, north side"]
  })
}

test "someone whose invitation was withdrawn is invited again" with scenarios {
  play(() => {
    count = planned(:no_jobs)
    count.cora.send(Server.people.withdraw(people.invitee(count.cora, "ed")))
    since = once_mail_is_sent()
    count.import_now("zone,name,email,job\nHarbor,Ed,ed@example.com,counter")
    expect count.invitees() == ["Ed ed@example.com volunteer"] and mailed(since) == ["ed", "ed"]
  })
}

test "a roster can't move anyone, or give a job that would be refused by hand" with scenarios {
  play(() => {
    count = planned(:no_jobs)
    count.import_now(usual)
    in_hall = Position { zone_id: zone_id(count, "Station"), spot: "Ticket hall" }
    count.cora.send(Server.decoys.remove(count.id, count.cy_id, Seen.of(in_hall)))
    count.cora.send(Server.people.set_disabled(count.bo_id, true))
    refused = """
      zone,email,job,spot
      Harbor,cy@example.com,counter
      Park,bo@example.com,counter
      Station,ann@example.com,counter
      Harbor,flo@example.com,decoy,Steps
      """
    expect count.problems(refused) == [
      "2: {could_know}",
      "3: That person's account is disabled.",
      "4: That person is already on a team in this count.",
      "5: That person is already a decoy in this count.",
    ]

    expect count.problems(
      "zone,email,job,spot\nHarbor,ann@example.com,decoy,Steps\nHarbor,flo@example.com,counter"
    ) == ["2: That person is already on a team in this count.", "3: {could_know}"]

    since = once_mail_is_sent()
    count.import_now("zone,email,job,spot\n" + "Park,cy@example.com,decoy,Gate\n".repeat(2))
    expect count.contents().filter(line => line.contains("cy")) == ["Park: cy at Gate"]
    expect mailed(since) == ["cy"]
  })
}

test "a roster adds counters in the follow-up but no decoys, and nothing after the close"
    with scenarios {
  play(() => {
    count = planned(:no_jobs)
    count.import_now(usual)
    for _ in 0..2 { advance(count.cora, count.id) }
    expect count.problems("{usual}\nPark,,,di@example.com,decoy,Gate")
      == ["7: Decoys can't be added, moved or removed once the follow-up is open."]
    since = once_mail_is_sent()
    count.import_now("{usual}\nPark,,,bo@example.com,counter")
    expect count.contents() == (usual_contents + ["Park: bo"]).sorted() and mailed(since) == ["bo"]

    adding = importing(count.cora, count.id, usual)
    for zone in count.cora.send(Server.zones.list(count.id)) {
      _ = count.cora.send(first_total(count.id, zone.id, 0))
    }

    advance(count.cora, count.id)
    closed = "This count has closed, so it can't be changed."
    expect count.preview(usual) fails e and e.message == closed
    expect count.cora.send(adding) fails e and e.message == closed
  })
}

type Meanwhile = place_ann | seat_ann | add_park | rename_harbor | invite_ed | disable_cy

test "a change that alters the preview's lists stops the import" with scenarios {
  change = each(Meanwhile.all)
  play(() => {
    (count, (kim, _)) = (planned(:no_jobs), invited("kim", :coordinator))
    (adding, id) = (importing(count.cora, count.id, usual), count.id)
    match change {
      :place_ann => kim.send(Server.decoys.place(id, count.ann_id, count.at("Steps")))
      :seat_ann => kim.send(Server.teams.add(id, count.harbor, count.ann_id))
      :add_park => _ = new_zone(kim, id, "Park")
      :rename_harbor => _ = kim.send(
        Server.zones.update(
          id,
          count.harbor,
          Edit.of(ZoneDetails { name: "Harbor" }, ZoneDetails { name: "Wharf" }),
        )
      )
      :invite_ed => _ = invited("ed")
      :disable_cy => kim.send(Server.people.set_disabled(count.cy_id, true))
    }

    (before, since) = (count.contents(), checkpoint())
    expect count.cora.send(adding) fails e and e.message == has_changed
    expect count.contents() == before and count.invitees().is_empty() and mailed(since).is_empty()
  })
}

test "other changes don't stop an import" with scenarios {
  play(() => {
    (count, (kim, _)) = (planned(:no_jobs), invited("kim", :coordinator))
    (adding, id) = (importing(count.cora, count.id, "{usual}\nHarbor,The quay"), count.id)
    mall = new_zone(kim, id, "Mall")
    kim.send(Server.decoys.place(id, count.di_id, Position { zone_id: mall, spot: "Steps" }))
    routed = ZoneDetails { name: "Harbor", route: "The quay" }
    _ = kim.send(
      Server.zones.update(id, count.harbor, Edit.of(ZoneDetails { name: "Harbor" }, routed))
    )
    advance(kim, id)
    count.cora.send(adding)
    expect count.contents()
      == (usual_contents[1..] + ["Harbor (The quay)", "Mall ()", "Mall: di at Steps"]).sorted()
  })
}

test "a preview of one roster doesn't let another be imported" with scenarios {
  play(() => {
    count = planned(:no_jobs)
    seen = Seen.of(count.preview(usual).fingerprint)
    adding = Server.rosters.add(count.id, usual.replace("Ticket hall", "Platform"), seen)
    expect count.cora.send(adding) fails e and e.message == has_changed
  })
}

test "of two coordinators who import at once, one succeeds" with scenarios {
  play(() => {
    (count, (kim, _), since) = (planned(:no_jobs), invited("kim", :coordinator), checkpoint())
    adding = importing(count.cora, count.id, usual)
    statuses = simulate(only: [], () => {
      tasks.map([count.cora, kim], client => client.post_call(adding).status())
    })

    expect statuses.count(status => status == 200) == 1
    expect count.contents() == usual_contents and mailed(since) == usual_mail
  })
}

test "through crashes and faults, a count has all of a roster or none, and mail follows that"
    with scenarios {
  set_time_limit(5m)
  play(() => {
    // Kim has no part, but the simulation tries a few more of its faults with her there.
    (count, _, since) = (planned(:no_jobs), invited("kim", :coordinator), checkpoint())
    adding = importing(count.cora, count.id, usual)
    was_confirmed = simulate(() => {
      count.cora.send(adding) catch _ { return false }
      true
    })

    wait(15m)
    if count.contents() == usual_contents {
      // A crash between sending a mail and recording that sends it again.
      expect count.invitees().size == 2
      expect Set.of(mailed(since)) == Set.of(usual_mail)
    } else {
      expect not was_confirmed and count.contents() == ["Harbor ()"]
      expect count.invitees().is_empty() and mailed(since).is_empty()
    }
  })
}

test "those who don't run the count are refused in the same words, whoever their roster names"
    with scenarios {
  play(() => {
    count = planned(:no_jobs)
    count.import_now(usual)
    advance(count.cora, count.id)
    count.give_role(count.ann_id, :coordinator)
    count.give_role(count.cy_id, :admin)
    for outsider in [count.ann, count.cy, count.bo] {
      told = ["flo", "di"].map(name => {
        roster = "zone,email,job\nPark,{name}@example.com,counter"
        previewed = outsider.post_call(Server.rosters.preview(count.id, roster))
        imported = outsider.post_call(importing(count.cora, count.id, roster))
        (previewed.status(), imported.status(), previewed.body, imported.body)
      })

      expect told[0] == told[1] and told[0].0 == 403 and told[0].1 == 403
    }

    preview = count.preview(usual)
    expect preview.rows_in_place == 5 and preview.lists.problems.is_empty()
  })
}
