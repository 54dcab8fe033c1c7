import test_tabs { css, open_tab }
import server/scenarios { anonymous }
import ./account { join_by_form, joined, signed_in }
import ./main { play }
import ./scenes { new_count }

test "a coordinator plans counts, and sees the latest night first" with scenarios, test_tabs {
  play(() => {
    tab = signed_in("admin").open_tab("/")
    expect tab.is_visible("No counts yet")
    for (name, night) in [
      ("Spring", "2027-04-20"), ("Autumn", "2027-10-05"), ("Summer", "2027-07-13"),
    ] {
      tab.click("Plan a count")
      tab.type("Name", name)
      tab.type("Night of", night)
      tab.click("Create count")
      tab.visit("/")
    }

    expect tab.texts(css(".count-card h2")) == ["Autumn", "Summer", "Spring"]
  })
}

test "a stranger sees no counts, and can't plan one" with scenarios {
  play(() => {
    _ = new_count(signed_in("admin"))
    stranger = joined("mal")
    expect stranger.send(Server.counts.list()).is_empty()
    expect new_count(stranger) fails e and e.message == "Only a coordinator can do that."
    expect anonymous().send(Server.counts.list()) fails e and e.kind is :signed_out
  })
}

test "a new volunteer is told to wait, and a sign-out clears every tab" with scenarios, test_tabs {
  play(() => {
    tab = open_tab("/")
    join_by_form(tab, "ann")
    expect tab.is_visible("Thank you for volunteering") and not tab.is_visible("Plan a count")
    other = open_tab("/")
    other.click("Account menu")
    other.click("Sign out")
    expect tab.is_visible("Sign in") and not tab.is_visible("Thank you for volunteering")
  })
}
