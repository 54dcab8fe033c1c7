import tasks
import test_tabs { css }
import server/scenarios
import ./account { signed_in }
import ./main { play }
import ./people { invited, invitee }
import ./scenes { new_count, new_zone, planned }

test "a coordinator picks a team, whose counters then see their zone" with scenarios, test_tabs {
  play(() => {
    (cora, (ann, _), _) = (signed_in("admin"), invited("ann"), invited("bo"))
    id = new_count(cora)
    _ = new_zone(cora, id, "Harbor")
    office = cora.open_tab("/counts/{id}/zones")
    office.click("Choose the team for Harbor")
    for name in ["bo", "ann"] {
      office.type("Counters", name)
      office.click("{name} ({name}@example.com)")
    }

    phone = ann.open_tab("/")
    expect phone.is_visible("You're a counter")
    phone.click("Winter count")
    expect phone.texts(css(".job h2, .job dd")) == ["Harbor", "ann and bo"]
    expect not phone.is_visible("Zones") and not phone.is_visible("Start the night")

    office.click(css(".chip:first-child .chip-remove"))
    office.click("Done")
    expect office.texts(css("td.team")) == ["bo"]
    expect ann.send(Server.teams.own_zone(id)) fails e and e.kind is :not_found
  })
}

test "a volunteer who is put on two teams at once ends up on one" with scenarios {
  play(() => {
    (count, (_, ed)) = (planned(), invited("ed"))
    zone_ids = [count.harbor, count.station()]
    replies =
      tasks.map_index(2, i => count.cora.post_call(Server.teams.add(count.id, zone_ids[i], ed)))
    expect replies.count(reply => reply.status() == 200) == 1
    expect replies.any(reply => reply.contains("already on a team"))
  })
}

test "a coordinator, a disabled account or a made-up one can't be put on a team" with scenarios {
  play(() => {
    (count, (_, boss), (_, leaver)) = (planned(), invited("boss", :coordinator), invited("ed"))
    count.cora.send(Server.people.set_disabled(leaver, true))
    expect count.cora.send(Server.volunteers.available(count.id, "")).is_empty()
    expect count.cora.send(Server.volunteers.available_for_team(count.id, "")).is_empty()
    for person_id in [boss, leaver, "nobody"] {
      expect count.put_on_team(person_id) fails e and e.kind is :invalid
    }
  })
}

test "a counter who is made a coordinator can't run that count, or leave its team" with scenarios {
  play(() => {
    count = planned()
    count.give_role(count.ann_id, :coordinator)
    expect count.ann.send(Server.zones.list(count.id)) fails e and e.kind is :forbidden
    expect count.ann.send(Server.teams.remove(count.id, count.harbor, count.ann_id)) fails e
      and e.message == "You're a counter in this count, so another coordinator has to run it."
    _ = new_count(count.ann, "Spring count")
  })
}

test "a stale screen can't take a counter off a team that they've moved to" with scenarios {
  play(() => {
    count = planned()
    expect count.cora.send(Server.teams.remove(count.id, count.station(), count.ann_id)) fails e
      and e.message == "That person has already left this team."
  })
}

test "at most 50 volunteers are offered, and a search finds the rest" with scenarios, test_tabs {
  set_time_limit(2m)
  play(() => {
    cora = signed_in("admin")
    id = new_count(cora)
    _ = new_zone(cora, id, "Harbor")
    for n in reverse 10..=60 { _ = invitee(cora, "v{n}") }
    office = cora.open_tab("/counts/{id}/zones")
    office.click("Choose the team for Harbor")
    office.type("Counters", "example")
    expect office.texts(css("[role=option]"))
      == List.filled_by(50, i => "v{10 + i} (v{10 + i}@example.com, invited)")
    office.type("Counters", "v60")
    expect office.texts(css("[role=option]")) == ["v60 (v60@example.com, invited)"]
  })
}
