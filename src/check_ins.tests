import calls { Edit }
import test_tabs { css }
import server/scenarios { wait }
import ./main { play }
import ./scenes { Scene, advance, arrival, next_morning, planned, under_way }
import ./decoys

test "a coordinator is warned in the morning of a decoy who isn't home" with scenarios, test_tabs {
  play(() => {
    count = under_way()
    phone = count.cy.open_tab("/counts/{count.id}")
    phone.click("I'm at my spot")
    wait(330s)
    office = count.cora.open_tab("/counts/{count.id}/decoys")
    expect office.texts(css("tbody tr"))
      == ["cy Harbor Pier bench At the spot 5 minutes ago", "di Station Ticket hall Not checked in"]
    office.click("Overview")
    expect office.texts(css(".meter")).has("Decoys checked in 1 of 2")

    advance(count.cora, count.id)
    wait(5s)
    expect office.texts(css(".alert.warning")) == ["Not yet home safe: cy."]
    phone.click("I'm home safe")
    wait(5s)
    expect office.count(css(".alert.warning")) == 0
  })
}

fn move_to_steps(count: Scene) {
  change = Edit.of(count.at("Pier bench"), count.at("Steps"))
  _ = count.cora.send(Server.decoys.move(count.id, count.cy_id, change))
}

test "a decoy who is moved isn't said to be at the new spot" with scenarios, test_tabs {
  play(() => {
    count = under_way()
    phone = count.cy.open_tab("/counts/{count.id}")
    phone.click("I'm at my spot")
    move_to_steps(count)
    wait(330s)

    office = count.cora.open_tab("/counts/{count.id}/decoys")
    expect office.texts(css("tbody tr"))[0]
      == "cy Harbor Steps At an earlier spot Pier bench, 5 minutes ago"
    expect phone.is_enabled("I'm at my spot")
  })
}

test "a decoy who may not have noticed a move is asked to look before they check in"
    with scenarios, test_tabs {
  play(() => {
    count = under_way()
    phone = count.cy.open_tab("/counts/{count.id}")
    move_to_steps(count)
    wait(20m)
    phone.click("I'm at my spot")
    expect phone.is_visible("Not checked in") and phone.has_text(css("body"), "changed")
    wait(5s)
    phone.click("I'm at my spot")
    expect phone.is_visible("At the spot")
  })
}

test "only a decoy checks in, and only during the night" with scenarios {
  play(() => {
    count = planned()
    arriving = arrival(count.id, count.at("Pier bench"))
    expect count.cy.send(arriving) fails e
      and e.message == "You can only check in at your spot during the night."
    advance(count.cora, count.id)
    expect count.ann.send(arriving) fails e and e.message == "You aren't a decoy in this count."
    advance(count.cora, count.id)
    expect count.cy.send(arriving) fails e and e.kind is :forbidden
  })
}

test "when a decoy got home stays hidden from counters after the close" with scenarios {
  play(() => {
    count = next_morning()
    count.cy.send(Server.check_ins.go_home(count.id))
    count.send_totals(6, 4)
    advance(count.cora, count.id)
    expect count.cora.send(Server.decoys.list(count.id))[0].last_heard?.whereabouts == :home
    expect count.ann.send(Server.decoys.list(count.id))[0].last_heard is none
  })
}

test "during planning a decoy sees their spot, and can't say where they are"
    with scenarios, test_tabs {
  play(() => {
    count = planned(:no_jobs)
    count.place(count.cy_id, "Steps")
    phone = count.cy.open_tab("/counts/{count.id}")
    expect phone.is_visible("Steps")
    expect not phone.is_visible("I'm at my spot") and not phone.is_visible("I'm home safe")
    expect count.cy.send(Server.check_ins.go_home(count.id)) fails e
      and e.message == "The night hasn't started yet."
  })
}
