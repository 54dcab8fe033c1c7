import test_tabs { css }
import server/scenarios { wait }
import ./account { signed_in }
import ./main { play }
import ./scenes { new_count, new_zone, planned }

test "a coordinator adds, renames and removes zones" with scenarios, test_tabs {
  play(() => {
    cora = signed_in("admin")
    tab = cora.open_tab("/counts/{new_count(cora)}")
    tab.click("Zones")
    for name in ["Station", "Harbor"] {
      tab.click("Add a zone")
      tab.type("Name", name)
      tab.click("Add zone")
    }

    expect tab.texts(css("td strong")) == ["Harbor", "Station"]
    tab.click("More for Harbor")
    tab.click("Edit name and route")
    tab.type("Name", " station")
    tab.click("Save")
    expect tab.is_visible("Another zone has that name.")
    tab.type("Name", "Wharf")
    tab.click("Save")

    tab.click("More for Station")
    tab.click("Remove zone")
    tab.click("Remove")
    expect tab.texts(css("td strong")) == ["Wharf"]
  })
}

test "a zone is added once, whatever the network does" with scenarios, test_tabs {
  play(() => {
    cora = signed_in("admin")
    tab = cora.open_tab("/counts/{new_count(cora)}/zones")
    tab.click("Add a zone")
    tab.type("Name", "Harbor")
    tab.set_network(each(:lost_request(1), :lost_reply(1), :repeat(5s)))
    tab.click("Add zone")
    wait(45s)
    expect tab.texts(css("td strong")) == ["Harbor"] and not tab.is_visible("New zone")
  })
}

test "each count has its own zones" with scenarios {
  play(() => {
    cora = signed_in("admin")
    (winter, spring) = (new_count(cora), new_count(cora, "Spring count"))
    (harbor, _) = (new_zone(cora, winter, "Harbor"), new_zone(cora, spring, "Harbor"))
    removing = Server.zones.remove(spring, harbor, Seen.of(ZoneDetails { name: "Harbor" }))
    expect cora.send(removing) fails e and e.message == "That zone has been removed."
    expect cora.send(Server.zones.list(winter)).map(zone => zone.id) == [harbor]
  })
}

test "copying zones skips those that are there, and brings no teams or decoys"
    with scenarios, test_tabs {
  play(() => {
    cora = planned().cora
    spring = new_count(cora, "Spring count")
    _ = new_zone(cora, spring, "HARBOR")
    tab = cora.open_tab("/counts/{spring}/zones")
    tab.click("Copy from another count")
    tab.click("Copy")
    expect tab.is_visible("Added 1 zone.")
    expect tab.texts(css("tbody tr"))
      == ["HARBOR Choose the team 0 –", "Station Choose the team 0 –"]
  })
}

test "removing a zone frees its team" with scenarios {
  play(() => {
    count = planned()
    count.remove_decoy(count.cy_id, "Pier bench")
    count.cora.send(Server.zones.remove(count.id, count.harbor, Seen.of(ZoneDetails {
      name: "Harbor",
    })))

    expect count.cora.send(Server.volunteers.available(count.id, "")).map(it => it.name)
      == ["ann", "cy"]
    expect count.cora.send(Server.volunteers.available_for_team(count.id, "")).map(it => it.name)
      == ["ann"]
  })
}
