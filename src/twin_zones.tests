// Two names that differ only in their white space are the same name.
import calls { Edit }
import test_tabs { css }
import server/scenarios { TestClient }
import ./decoys
import ./first_release { play_upgraded, winter }
import ./main { play }
import ./rosters
import ./scenes { advance, first_answer, first_total, importing, new_count, new_zone, planned }
import ./zones { ZoneDetails }

with scenarios, test_tabs

const is_taken = "Another zone has that name."

fn names(cora: TestClient, count_id: Str) -> List<Text> {
  cora.send(Server.zones.list(count_id)).map(zone => Text(zone.details.name))
}

fn rename(cora: TestClient, count_id: Str, zone_id: Str, from: Str, to: Str) {
  change = Edit.of(ZoneDetails { name: from }, ZoneDetails { name: to })
  _ = cora.send(Server.zones.update(count_id, zone_id, change))
}

test "a zone can't be added or renamed to another's name with other spacing" {
  twin = each("north  park", "north\tpark", "north\u{a0}park")
  play(() => {
    count = planned(:no_jobs)
    (cora, id) = (count.cora, count.id)
    park = new_zone(cora, id, "North Park")
    expect new_zone(cora, id, twin) fails e and e.message == is_taken
    expect rename(cora, id, count.harbor, "Harbor", twin) fails e and e.message == is_taken
    _ = new_zone(cora, id, "NorthPark")
    rename(cora, id, park, "North Park", twin)
    expect names(cora, id) == ["Harbor", twin, "NorthPark"]
  })
}

test "a roster's decoy goes in the saved zone, and is taken out of its total" {
  play(() => {
    count = planned(:no_jobs)
    (cora, id) = (count.cora, count.id)
    rename(cora, id, count.harbor, "Harbor", "North Park")
    roster = "zone,email,job,spot\nNorth  Park,di@example.com,decoy,Gate"
    expect count.preview(roster).lists.zones.is_empty()
    count.import_now(roster)
    expect count.contents() == ["North Park ()", "North Park: di at Gate"]

    for _ in 0..2 { advance(cora, id) }
    _ = cora.send(first_total(id, count.harbor, 3))
    _ = count.di.send(first_answer(id, :counted))
    expect cora.open_tab("/counts/{id}/results").texts(css(".figure strong")) == ["2", "2"]
  })
}

test "a roster's rows that differ only in a zone's spacing agree, and add one zone" {
  play(() => {
    count = planned(:no_jobs)
    count.import_now(
      "zone,email,job\nNorth Park,bo@example.com,counter\nNorth\u{a0}Park,bo@example.com,counter"
    )
    expect count.contents() == ["Harbor ()", "North Park ()", "North Park: bo"]
  })
}

test "twins that were saved stay, and can be edited, but not given a name that's taken" {
  play_upgraded(:planning, cora => {
    office = cora.open_tab("/counts/{winter}/zones")
    for row in 1..=2 {
      office.click(css("tbody tr:nth-child({row}) [aria-haspopup=menu]"))
      office.click("Edit name and route")
      office.type("Route", "Route {row}")
      office.click("Save")
    }

    listed = cora.send(Server.zones.list(winter))
    expect listed.map(zone => Text(zone.details.route)).sorted() == ["Route 1", "Route 2"]
    expect listed.map(zone => (Text(zone.details.name), zone.team.size, zone.decoys))
      == [("North Park", 2, 1), ("North  Park", 1, 1)]
    change = Edit.of(listed[1].details, ZoneDetails { name: "North Park" })
    expect cora.send(Server.zones.update(winter, "twin", change)) fails e and e.message == is_taken
    expect new_zone(cora, winter, "North  Park") fails e and e.message == is_taken
  })
}

test "copying takes just one of two twins" {
  play_upgraded(:planning, cora => {
    spring = new_count(cora, "Spring count")
    expect cora.send(Server.zones.copy_from(spring, winter)) == 1
    expect cora.send(Server.zones.copy_from(spring, winter)) == 0
    expect names(cora, spring) == ["North Park"]
  })
}

test "a roster's row that fits both twins is a problem, until one is renamed" {
  play_upgraded(:planning, cora => {
    roster = """
      zone,name,email,job,spot,route
      North Park,Gus,gus@example.com,decoy,Pond
      North  Park,,,,,By the lake
      North Park,,ann@example.com,counter
      Mall
      """
    preview = cora.send(Server.rosters.preview(winter, roster))
    reason = "More than one saved zone has that name. Rename one under Zones first."
    expect preview.lists.problems.map(it => "{it.row}: {it.text}")
      == [2, 3, 4].map(row => "{row}: {reason}")
    expect preview.differences.is_empty() and preview.lists.zones.size == 1

    rename(cora, winter, "twin", "North  Park", "North Park East")
    cora.send(importing(cora, winter, roster))
    expect cora.send(Server.decoys.list(winter)).map(it => "{it.name} {it.zone_name}")
      == ["Gus North Park", "cy North Park", "di North Park East"]
  })
}
