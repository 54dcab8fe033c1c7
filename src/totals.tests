import tasks
import test_tabs { css }
import server/scenarios { kill, start, wait }
import ./account { joined }
import ./main { play }
import ./scenes { Scene, first_total, planned, under_way }
import ./zones

fn saved_totals(count: Scene) -> List<Int?> {
  count.cora.send(Server.zones.list(count.id)).map(zone => zone.total.map(it => Int(it.people)))
}

test "a counter keeps a tally, sends it and corrects it" with scenarios, test_tabs {
  play(() => {
    count = under_way()
    phone = count.ann.open_tab("/counts/{count.id}")
    phone.click("Send total")
    expect phone.is_visible("Enter a total, or 0 if you saw nobody.")
    for button in ["One fewer", "One more", "One more", "One more", "One fewer"] {
      phone.click(button)
    }

    expect phone.value("People counted") == "2" and phone.is_visible("Not sent yet")
    phone.reload()
    phone.click("Send total")
    expect phone.has_text(css(".tally-status"), "ann sent 2,")
      and not phone.is_visible("Not sent yet")

    phone.type("People counted", "-3")
    phone.click("Correct total")
    expect phone.is_visible("Enter a whole number from 0 to 99,999.")
    phone.type("People counted", "14")
    phone.click("Correct total")
    expect saved_totals(count) == [14, none]
  })
}

test "a tally goes on from a number that a phone's keyboard put a space after"
    with scenarios, test_tabs {
  play(() => {
    count = under_way()
    phone = count.ann.open_tab("/counts/{count.id}")
    phone.type("People counted", "41 ")
    phone.click("One more")
    expect phone.value("People counted") == "42"
  })
}

test "a tally goes on while a total is waiting for a signal" with scenarios, test_tabs {
  play(() => {
    count = under_way()
    phone = count.ann.open_tab("/counts/{count.id}")
    phone.type("People counted", "10")
    phone.set_network(:offline)
    phone.click("Send total")
    wait(5s)
    phone.click("One more")
    phone.set_network(:ok)
    wait(30s)
    expect saved_totals(count) == [10, none]
    expect phone.value("People counted") == "11" and phone.is_visible("Not sent yet")
  })
}

test "a coordinator enters a team's total, and clears it" with scenarios, test_tabs {
  play(() => {
    count = under_way()
    office = count.cora.open_tab("/counts/{count.id}/zones")
    for (typed, shown) in [("0", "0"), ("", "Waiting")] {
      office.click("More for Station")
      office.click("Enter the total")
      office.type("People counted", typed)
      office.click("Save")
      expect office.texts(css("tbody tr")) == ["Harbor ann 1 Waiting", "Station bo 1 {shown}"]
    }
  })
}

test "a total that crosses someone else's is only saved once its sender has seen theirs"
    with scenarios, test_tabs {
  play(() => {
    count = under_way()
    phone = count.ann.open_tab("/counts/{count.id}")
    phone.type("People counted", "12")
    _ = count.cora.send(first_total(count.id, count.harbor, 9))
    phone.press_in("People counted", "enter")
    expect saved_totals(count) == [9, none]
    phone.click("Keep mine")
    phone.click("Correct total")
    expect saved_totals(count) == [12, none]
  })
}

test "of two totals that are sent at once, just one is saved" with scenarios {
  play(() => {
    count = under_way()
    senders = [copy count.ann, copy count.cora]
    replies =
      tasks.map_index(2, i => senders[i].post_call(first_total(count.id, count.harbor, 10 + i)))
    expect replies.count(reply => reply.status() == 200) == 1
    expect saved_totals(count)[0] == if replies[0].status() == 200 { 10 } else { 11 }
  })
}

test "a total survives a lost reply and a restart" with scenarios, test_tabs {
  play(() => {
    count = under_way()
    phone = count.ann.open_tab("/counts/{count.id}")
    phone.type("People counted", "12")
    phone.set_network(:lost_reply(1))
    phone.click("Send total")
    kill()
    start([])
    wait(45s)
    expect saved_totals(count) == [12, none]
      and phone.has_text(css(".tally-status"), "ann sent 12,")
  })
}

test "only a zone's team or a coordinator sends its total, and not before the night"
    with scenarios {
  play(() => {
    count = planned()
    sending = first_total(count.id, count.harbor, 5)
    expect count.ann.send(sending) fails e
      and e.message == "Totals can be sent once the night has started."
    scenes.advance(count.cora, count.id)
    for outsider in [copy count.bo, copy count.cy] {
      expect outsider.send(sending) fails e
        and e.message == "You can only send the total for your own zone."
    }

    expect joined("mal").send(sending) fails e and e.kind is :not_found
    _ = count.ann.send(sending)
  })
}

test "a zone that has a total can't be removed" with scenarios {
  play(() => {
    count = under_way()
    park = scenes.new_zone(count.cora, count.id, "Park")
    _ = count.cora.send(first_total(count.id, park, 5))
    removing =
      Server.zones.remove(count.id, park, calls.Seen.of(zones.ZoneDetails { name: "Park" }))
    expect count.cora.send(removing) fails e
      and e.message == "A zone can't be removed while it has decoys or a total."
  })
}
