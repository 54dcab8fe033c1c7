import test_tabs { css, open_tab }
import server/scenarios { anonymous }
import ./account { join_by_form, joined, signed_in }
import ./main { play }
import ./scenes { advance, details, new_count, new_zone, under_way }

test "a coordinator plans counts, and sees the latest night first" with scenarios, test_tabs {
  play(() => {
    tab = signed_in("admin").open_tab("/")
    expect tab.is_visible("No counts yet")
    for (name, night) in [
      ("Spring", "2027-04-20"), ("Autumn", "2027-10-05"), ("Summer", "2027-07-13"),
    ] {
      tab.click("Plan a count")
      tab.type("Name", name)
      tab.type("Night of", night)
      tab.click("Create count")
      tab.visit("/")
    }

    expect tab.texts(css(".count-card h2")) == ["Autumn", "Summer", "Spring"]
  })
}

test "a count that's under way is listed above a later one" with scenarios {
  play(() => {
    count = under_way()
    later = count.cora.send(Server.counts.add(details("Summer", "2027-07-13")))
    expect count.cora.send(Server.counts.list()).map(it => it.id) == [count.id, later]
    expect count.ann.send(Server.counts.list()).map(it => it.id) == [count.id]
  })
}

test "a stranger sees no counts, and can't plan one" with scenarios {
  play(() => {
    _ = new_count(signed_in("admin"))
    stranger = joined("mal")
    expect stranger.send(Server.counts.list()).is_empty()
    expect new_count(stranger) fails e and e.message == "Only a coordinator can do that."
    expect anonymous().send(Server.counts.list()) fails e and e.kind is :signed_out
  })
}

test "a new volunteer is told to wait, and a sign-out clears every tab" with scenarios, test_tabs {
  play(() => {
    tab = open_tab("/")
    join_by_form(tab, "ann")
    expect tab.is_visible("Thank you for volunteering") and not tab.is_visible("Plan a count")
    other = open_tab("/")
    other.click("Account menu")
    other.click("Sign out")
    expect tab.is_visible("Sign in") and not tab.is_visible("Thank you for volunteering")
  })
}

test "a coordinator edits a count, and then deletes it" with scenarios, test_tabs {
  play(() => {
    cora = signed_in("admin")
    tab = cora.open_tab("/counts/{new_count(cora)}")
    tab.click("Edit details")
    tab.type("Night of", "2027-03-04")
    tab.type("Briefing", "Midnight to four.")
    tab.click("Save")
    expect tab.is_visible("Night of Thursday, March 4, 2027")
      and tab.is_visible("Midnight to four.")
    tab.click("Delete count")
    tab.click("Delete")
    expect tab.is_visible("No counts yet")
  })
}

test "a count isn't edited from a stale screen, or deleted once it has started" with scenarios {
  play(() => {
    cora = signed_in("admin")
    id = new_count(cora, "First")
    _ = cora.send(Server.counts.update(id, Edit.of(details("First"), details("Second"))))
    expect cora.send(Server.counts.update(id, Edit.of(details("First"), details("Third")))) fails e
      and e.code == "changed_elsewhere"

    _ = new_zone(cora, id, "Harbor")
    advance(cora, id)
    expect cora.send(Server.counts.delete(id, Seen.of(details("Second")))) fails e
      and e.message == "A count can't be deleted once its night has started."
  })
}
