import tasks
import test_tabs { BrowserTab, css }
import server/scenarios { kill, start, wait }
import ./account { joined, signed_in }
import ./main { play }
import ./people { invited }
import ./scenes {
  advance, details, first_answer, first_total, new_count, new_zone, next_morning, planned, standing,
}
import ./counts
import ./teams

fn confirm(tab: BrowserTab, button: Str) {
  tab.click(button)
  tab.click("Yes, go ahead")
}

fn overview(tab: BrowserTab) -> List<Text> { tab.texts(css("[aria-current=step], .meter, .alert")) }

test "a coordinator takes a count through its stages" with scenarios, test_tabs {
  play(() => {
    count = planned()
    park = new_zone(count.cora, count.id, "Park")
    tab = count.cora.open_tab("/counts/{count.id}")
    tab.click("Start the night")
    tab.click("Cancel")
    expect overview(tab)
      == ["Planning", "Zones with a team 2 of 3", "Decoys placed 2", "No team yet for Park."]

    confirm(tab, "Start the night")
    _ = count.ann.send(first_total(count.id, count.harbor, 6))
    wait(5s)
    expect overview(tab) == [
      "Count night",
      "Zones with a team 2 of 3",
      "Totals in 1 of 3",
      "Decoys checked in 0 of 2",
      "No team yet for Park.",
      "No total yet for Park and Station.",
    ]

    confirm(tab, "Open the follow-up")
    confirm(tab, "Close the count")
    expect tab.has_text(css("body"), "Every zone needs a total first.")
    expect overview(tab) == [
      "Follow-up",
      "Totals in 1 of 3",
      "Answers in 0 of 2",
      "No total yet for Park and Station.",
    ]

    for zone_id in [count.station(), park] {
      _ = count.cora.send(first_total(count.id, zone_id, 3))
    }

    _ = count.cy.send(first_answer(count.id, :counted))
    tab.reload()
    confirm(tab, "Close the count")
    expect overview(tab) == ["Closed"] and tab.texts(css(".figure strong")) == ["10", "22"]
  })
}

test "a coordinator is told if a count has no zones, or its date has passed"
    with scenarios, test_tabs {
  play(() => {
    cora = signed_in("admin")

    // A night runs past midnight, so yesterday's date hasn't passed yet.
    (night, has_passed) = each(("2027-02-27", true), ("2027-02-28", false))
    tab = cora.open_tab("/counts/{cora.send(Server.counts.add(details("Late", night)))}")
    expect tab.is_visible("This count's date has passed. Check it before you start.") == has_passed
    confirm(tab, "Start the night")
    expect tab.has_text(css("body"), "Add at least one zone first.")
  })
}

test "two coordinators who press at once move a count on by one stage" with scenarios {
  play(() => {
    coordinators = [signed_in("admin"), invited("cora", :coordinator).0]
    id = new_count(coordinators[0])
    _ = new_zone(coordinators[0], id, "Harbor")
    starting = Server.progress.advance(id, Seen.of(standing(coordinators[0], id)))
    replies = tasks.map_index(2, i => coordinators[i].post_call(starting))
    expect replies.count(reply => reply.status() == 200) == 1
    expect standing(coordinators[0], id).stage is :night
    expect joined("mal").send(starting) fails e and e.kind is :forbidden
  })
}

test "agreeing to start a night that someone else has just started doesn't end it"
    with scenarios, test_tabs {
  play(() => {
    count = planned()
    tab = count.cora.open_tab("/counts/{count.id}")
    tab.click("Start the night")
    advance(count.cora, count.id)
    wait(each(0s, 5s, 20m))
    tab.click("Yes, go ahead")
    expect standing(count.cora, count.id).stage is :night
    expect tab.has_text(css("body"), "changed")
  })
}

test "a count isn't closed on an estimate that a late answer has changed" with scenarios {
  play(() => {
    count = next_morning()
    count.send_totals(6, 4)
    closing = Server.progress.advance(count.id, Seen.of(standing(count.cora, count.id)))
    _ = count.cy.send(first_answer(count.id, :counted))
    expect count.cora.send(closing) fails e and e.code == "changed_elsewhere"
  })
}

test "nothing changes a closed count, even after a restart" with scenarios {
  play(() => {
    count = next_morning()
    count.send_totals(6, 4)
    advance(count.cora, count.id)
    final = standing(count.cora, count.id)
    kill()
    start([])

    reason = "This count has closed, so it can't be changed."
    expect count.cy.send(first_answer(count.id, :counted)) fails e and e.message == reason
    expect count.ann.send(first_total(count.id, count.harbor, 9)) fails e and e.message == reason
    expect new_zone(count.cora, count.id, "Park") fails e and e.message == reason
    expect advance(count.cora, count.id) fails e and e.message == reason
    expect standing(count.cora, count.id) == final
  })
}

test "the overview names up to eight zones that have no team" with scenarios, test_tabs {
  play(() => {
    count = planned(:no_jobs)
    id = new_count(count.cora, "Spring count")
    zone_ids = "A B C D E F G H I".words().list().map(name => new_zone(count.cora, id, name))
    tab = count.cora.open_tab("/counts/{id}")
    expect tab.is_visible("No team yet for 9 zones.")
    count.cora.send(Server.teams.add(id, zone_ids[0], count.ann_id))
    wait(5s)
    expect tab.is_visible("No team yet for B, C, D, E, F, G, H, and I.")
  })
}
