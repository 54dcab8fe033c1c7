// A coordinator is warned before a decoy who is still out drops out of sight.
import calls { Edit }
import test_tabs { BrowserTab, css }
import server/scenarios { wait }
import ./check_ins
import ./decoys
import ./harbor { at_night }
import ./main { play }
import ./scenes { arrival, standing }

const on_closing = "Nothing can change afterward. Counters and decoys will see the results."
const contact_them = "The app will stop showing them as out, so someone should contact them."

fn out_at(name: Str, spot: Str, time: Str) -> Text {
  "{name} reached \"{spot}\" on Mar 1, 2027, {time}, and hasn't said that they're home."
}

fn detail(tab: BrowserTab) -> Text { tab.texts(css("dialog p")).join(" ") }

test "the confirmation for closing names each decoy who is out, and the spot that they reached"
    with scenarios, test_tabs {
  is_di_home = each(true, false)
  play(() => {
    count = at_night()
    count.cy.client.send(arrival(count.id, count.at("Steps")))
    wait(20m)
    to_bridge = Edit.of(count.at("Steps"), count.at("Bridge"))
    _ = count.cora.send(Server.decoys.move(count.id, count.cy.id, to_bridge))
    count.di.client.send(arrival(count.id, count.at("Pier")))
    if is_di_home { count.di.client.send(Server.check_ins.go_home(count.id)) }
    count.send_total(41)
    wait(20m)

    office = count.cora.open_tab("/counts/{count.id}")
    office.click("Open the follow-up")
    expect not detail(office).contains(contact_them)
    office.click("Yes, go ahead")
    office.click("Close the count")
    di = if is_di_home { "" } else { " {out_at("di", "Pier", "9:20 AM")}" }
    expect detail(office) == "{on_closing} {out_at("cy", "Steps", "9:00 AM")}{di} {contact_them}"
    office.click("Yes, go ahead")
    expect standing(count.cora, count.id).stage is :closed
  })
}

test "the confirmation for closing has no warning if nobody is out" with scenarios, test_tabs {
  play(() => {
    count = at_night()
    count.move_on()
    office = count.cora.open_tab("/counts/{count.id}")
    office.click("Close the count")
    expect detail(office) == on_closing
  })
}
