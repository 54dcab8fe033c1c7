import test_tabs { css }
import server/scenarios { wait }
import ./main { play }
import ./scenes { advance, planned, under_way }

test "a coordinator is warned in the morning of a decoy who isn't home" with scenarios, test_tabs {
  play(() => {
    count = under_way()
    phone = count.cy.open_tab("/counts/{count.id}")
    phone.click("I'm at my spot")
    wait(330s)
    office = count.cora.open_tab("/counts/{count.id}/decoys")
    expect office.texts(css("tbody tr"))
      == ["cy Harbor Pier bench At the spot 5 minutes ago", "di Station Ticket hall Not checked in"]
    office.click("Overview")
    expect office.texts(css(".meter")).has("Decoys checked in 1 of 2")

    advance(count.cora, count.id)
    wait(5s)
    expect office.texts(css(".alert.warning")) == ["Not yet home safe: cy."]
    phone.click("I'm home safe")
    wait(5s)
    expect office.count(css(".alert.warning")) == 0
  })
}

test "only a decoy checks in, and not before the night" with scenarios {
  play(() => {
    count = planned()
    arriving = Server.check_ins.send(count.id, :at_spot)
    expect count.cy.send(arriving) fails e
      and e.message == "You can check in once the night has started."
    advance(count.cora, count.id)
    expect count.ann.send(arriving) fails e and e.message == "You aren't a decoy in this count."
  })
}
