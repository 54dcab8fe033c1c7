import tasks
import test_tabs { css }
import server/scenarios { becomes_true }
import ./main { play }
import ./people { invited }
import ./scenes { advance, planned }
import ./teams
import ./zones { ZoneDetails }

test "a coordinator places, moves and removes a decoy, who sees each change"
    with scenarios, test_tabs {
  play(() => {
    (count, (ed, _)) = (planned(), invited("ed"))
    office = count.cora.open_tab("/counts/{count.id}/decoys")
    office.click("Place a decoy")
    office.type("Volunteer", "example")
    expect office.texts(css("[role=option]")) == ["ed (ed@example.com)"]
    office.click("ed (ed@example.com)")
    office.type("In zone", "Station")
    office.type("Where to wait", "Taxi rank")
    office.click("Place decoy")
    expect office.texts(css("tbody tr"))
      == ["cy Harbor Pier bench", "di Station Ticket hall", "ed Station Taxi rank"]

    phone = ed.open_tab("/counts/{count.id}")
    office.click("More for ed")
    office.click("Move to another spot")
    office.type("In zone", "Harbor")
    office.type("Where to wait", "Ferry steps")
    office.click("Save")
    expect becomes_true(1s, () => phone.is_visible("Ferry steps"))
    expect phone.texts(css(".job hgroup > *")) == ["Your spot as a decoy, in Harbor", "Ferry steps"]

    office.click("More for ed")
    office.click("Remove decoy")
    office.click("Remove")
    expect office.count(css("tbody tr")) == 2
    expect ed.send(Server.decoys.own(count.id)) fails e and e.kind is :not_found
  })
}

test "someone who is made a counter and a decoy at once gets one job" with scenarios {
  play(() => {
    (count, (_, ed)) = (planned(), invited("ed"))
    both = [
      Server.teams.add(count.id, count.harbor, ed),
      Server.decoys.place(count.id, ed, count.at("Steps", zone_id: count.station())),
    ]
    first = each(0, 1)
    replies = tasks.map_index(2, i => count.cora.post_call(both[(first + i) % 2]))
    expect replies.count(reply => reply.status() == 200) == 1
    is_counter = replies[first].status() == 200
    reason = if is_counter { "is already on a team" } else { "could know where a decoy is" }
    expect replies.any(reply => reply.contains("That person {reason}"))
  })
}

test "the decoys are fixed once the follow-up opens" with scenarios {
  play(() => {
    (count, (_, ed)) = (planned(), invited("ed"))
    for _ in 0..2 { advance(count.cora, count.id) }
    bench = count.at("Pier bench")
    moved = Edit.of(bench, Position { ..bench, spot: "Steps" })
    reason = "Decoys can't be added, moved or removed once the follow-up is open."
    expect count.cora.send(Server.decoys.place(count.id, ed, bench)) fails e and e.message == reason
    expect count.cora.send(Server.decoys.move(count.id, count.cy_id, moved)) fails e
      and e.message == reason
    expect count.cora.send(Server.decoys.remove(count.id, count.cy_id, Seen.of(bench))) fails e
      and e.message == reason
  })
}

test "a decoy needs a zone, which then can't be removed" with scenarios {
  play(() => {
    (count, (_, ed)) = (planned(), invited("ed"))
    nowhere = Position { zone_id: "gone", spot: "Steps" }
    expect count.cora.send(Server.decoys.place(count.id, ed, nowhere)) fails e
      and e.message == "That zone has been removed."
    harbor = Seen.of(ZoneDetails { name: "Harbor" })
    expect count.cora.send(Server.zones.remove(count.id, count.harbor, harbor)) fails e
      and e.message == "A zone can't be removed while it has decoys or a total."
  })
}
