// A coordinator is warned before a decoy who is still out drops out of sight.
import calls { Edit, Seen }
import tasks
import test_tabs { BrowserTab, css }
import server/scenarios { becomes_true, wait }
import ./account { signed_in }
import ./check_ins
import ./decoys { Position }
import ./first_release { play_upgraded, winter }
import ./main { play }
import ./scenes { advance, arrival, standing, under_way }

const on_closing = "Nothing can change afterward. Counters and decoys will see the results."
const contact_them = "The app will stop showing them as out, so someone should contact them."

fn out_at(name: Str, spot: Str, time: Str) -> Text {
  "{name} reached \"{spot}\" on Mar 1, 2027, {time}, and hasn't said that they're home."
}

fn detail(tab: BrowserTab) -> Text { tab.texts(css("dialog p")).join(" ") }

test "the confirmation for closing names each decoy who is out, and the spot that they reached"
    with scenarios, test_tabs {
  is_di_home = each(true, false)
  play(() => {
    count = under_way(:one_zone)
    count.cy.send(arrival(count.id, count.at("Pier bench")))
    wait(20m)
    to_bridge = Edit.of(count.at("Pier bench"), count.at("Bridge"))
    _ = count.cora.send(Server.decoys.move(count.id, count.cy_id, to_bridge))
    count.di.send(arrival(count.id, count.at("Ticket hall")))
    if is_di_home { count.di.send(Server.check_ins.go_home(count.id)) }
    count.send_totals(41)
    wait(20m)

    office = count.cora.open_tab("/counts/{count.id}")
    office.click("Open the follow-up")
    expect not detail(office).contains(contact_them)
    office.click("Yes, go ahead")
    office.click("Close the count")
    di = if is_di_home { "" } else { " {out_at("di", "Ticket hall", "9:20 AM")}" }
    expect detail(office)
      == "{on_closing} {out_at("cy", "Pier bench", "9:00 AM")}{di} {contact_them}"
    office.click("Yes, go ahead")
    expect standing(count.cora, count.id).stage is :closed
  })
}

test "the confirmation for closing has no warning if nobody is out" with scenarios, test_tabs {
  play(() => {
    count = under_way(:one_zone)
    advance(count.cora, count.id)
    office = count.cora.open_tab("/counts/{count.id}")
    office.click("Close the count")
    expect detail(office) == on_closing
  })
}

fn ask_to_remove_di(office: BrowserTab) {
  office.click("More for di")
  office.click("Remove decoy")
}

test "a decoy who arrives while their removal is being confirmed isn't removed"
    with scenarios, test_tabs {
  has_page_heard = each(true, false)
  play(() => {
    count = under_way(:one_zone)
    office = count.cora.open_tab("/counts/{count.id}/decoys")
    ask_to_remove_di(office)
    expect detail(office) == ""
    if not has_page_heard { office.set_network(:offline) }
    count.di.send(arrival(count.id, count.at("Ticket hall")))
    wait(5s)
    office.click("Remove")
    office.set_network(:ok)
    expect becomes_true(20s, () => office.has_text(css("body"), "di has just checked in"))
    expect count.cora.send(Server.decoys.list(count.id)).size == 2

    ask_to_remove_di(office)
    expect detail(office) == "{out_at("di", "Ticket hall", "9:00 AM")} {contact_them}"
    office.click("Remove")
    expect office.texts(css("tbody tr > :first-child")) == ["cy"]
  })
}

fn warning_for_cy(office: BrowserTab) -> Text {
  office.click("More for cy")
  office.click("Remove decoy")
  shown = detail(office)
  office.click("Cancel")
  shown
}

test "a check-in from the first release stays at the spot that the decoy had then"
    with scenarios, test_tabs {
  play_upgraded(:night, cora => {
    office = cora.open_tab("/counts/{winter}/decoys")
    expect office.texts(css("tbody .status")).sorted() == ["At the spot", "Home safe"]
    for spot in ["Bridge", "Gate"] {
      for decoy in cora.send(Server.decoys.list(winter)) {
        change = Edit.of(decoy.position, Position { zone_id: "park", spot })
        _ = cora.send(Server.decoys.move(winter, decoy.person_id, change))
      }
    }

    wait(5s)
    expect office.texts(css("tbody tr")) == [
      "cy North Park Gate At an earlier spot Steps, 1 hour ago",
      "di North Park Gate Home safe now",
    ]
    expect warning_for_cy(office) == "{out_at("cy", "Steps", "8:00 AM")} {contact_them}"

    signed_in("cy").open_tab("/counts/{winter}").click("I'm at my spot")
    wait(5s)
    expect warning_for_cy(office) == "{out_at("cy", "Gate", "9:00 AM")} {contact_them}"
  })
}

type Meanwhile = nothing | goes_home | comes_back

test "a coordinator who has been warned can remove a decoy, unless they've arrived again"
    with scenarios, test_tabs {
  meanwhile = each(Meanwhile.all)
  play(() => {
    count = under_way(:one_zone)
    (di, office) = (count.di, count.cora.open_tab("/counts/{count.id}/decoys"))
    di.send(arrival(count.id, count.at("Ticket hall")))
    wait(5s)
    ask_to_remove_di(office)
    expect detail(office) == "{out_at("di", "Ticket hall", "9:00 AM")} {contact_them}"
    if meanwhile is not :nothing { di.send(Server.check_ins.go_home(count.id)) }
    if meanwhile is :comes_back { di.send(arrival(count.id, count.at("Ticket hall"))) }
    wait(5s)
    office.click("Remove")
    expect office.is_visible("di") == (meanwhile is :comes_back)
  })
}

test "of a check-in and a removal that are sent at once, just one is saved" with scenarios {
  first = each(0, 1)
  play(() => {
    count = under_way(:one_zone)
    both = [
      (count.di, arrival(count.id, count.at("Ticket hall"))),
      (count.cora, Server.decoys.remove(count.id, count.di_id, Seen.of(count.at("Ticket hall")))),
    ]
    replies = tasks.map_index(2, i => {
      (sender, call) = both[(first + i) % 2]
      sender.post_call(call)
    })

    expect replies.count(reply => reply.status() == 200) == 1
  })
}
