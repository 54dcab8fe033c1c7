// The roster's screen, as a coordinator uses it.
import test_tabs { BrowserTab, css }
import server/scenarios { anonymous, checkpoint, wait }
import ./account { signed_in }
import ./decoys
import ./main { play }
import ./people { invited }
import ./reset
import ./sample_rosters { faulty, usual, usual_contents, usual_mail, usual_with_tabs }
import ./scenes { Scene, advance, first_answer, first_total, mailed, new_zone, planned }
import ./teams
import ./zones

with scenarios, test_tabs

const usual_heading = "Preview: 2 new zones, 2 invitations, and 4 jobs"

const out_of_date =
  "Something has changed since the preview, so nothing was imported. This is a fresh preview."

fn open_roster(count: Scene) -> BrowserTab {
  tab = count.cora.open_tab("/counts/{count.id}")
  tab.click("Roster")
  tab
}

fn preview(tab: BrowserTab, roster: Str) {
  tab.type("Paste a roster", roster)
  tab.click("Preview")
}

fn choose(tab: BrowserTab, bytes: [u8]) {
  tab.add_file("roster.txt", "text/plain", bytes)
  tab.type(css("input[type=file]"), "roster.txt")
}

fn listed(tab: BrowserTab, title: Str) -> List<Text> {
  tab.texts(css("[data-list='{title}'] tbody tr"))
}

fn as_utf16(text: Str, is_big_endian: Bool) -> List<u8> {
  var units = List<u16>(), bytes = List<u8>()
  units.extend_utf16(text)
  for unit in units {
    if is_big_endian { bytes.put_be16(unit) } else { bytes.put_le16(unit) }
  }

  bytes
}

type Way = pasted | utf8 | utf16_little | utf16_big

test "a coordinator previews a roster and imports it, pasted or from a file" {
  way = each(Way.all)
  play(() => {
    (count, since) = (planned(:no_jobs), checkpoint())
    tab = open_roster(count)
    match way {
      :pasted => preview(tab, usual)
      :utf8 => choose(tab, usual_with_tabs())
      else => choose(tab, as_utf16(usual_with_tabs(), way is :utf16_big))
    }

    expect tab.is_visible(usual_heading) and listed(tab, "Problems").is_empty()
    expect listed(tab, "Worth a look") == ["2 Annie is saved as ann."]
    expect listed(tab, "New zones") == ["Station Main St, then the yard", "Park"]
    expect listed(tab, "Invitations") == ["Ed ed@example.com", "Flo flo@example.com"]
    expect listed(tab, "Jobs") == [
      "ann ann@example.com Counter Harbor",
      "cy cy@example.com Decoy Station Ticket hall",
      "Ed ed@example.com Counter Station",
      `Flo flo@example.com Decoy Harbor The "blue" bench`,
    ]
    expect mailed(since).is_empty() and count.contents() == ["Harbor ()"]

    tab.click("Import")
    expect tab.is_visible("Imported 2 new zones, 2 invitations, and 4 jobs.")
    expect tab.texts(css("td strong")) == ["Harbor", "Park", "Station"]
    expect mailed(since) == usual_mail and count.contents() == usual_contents
  })
}

test "a roster is imported once whatever the network does, and its count runs as any other" {
  set_time_limit(2m)
  play(() => {
    (count, since) = (planned(:no_jobs), checkpoint())
    (tab, id) = (open_roster(count), count.id)
    preview(tab, usual)
    tab.set_network(each(:lost_request(1), :lost_reply(1), :repeat(5s)))
    tab.click("Import")
    expect mailed(since) == usual_mail and count.contents() == usual_contents
    expect tab.address() == "/counts/{id}/zones"
    tab.click("Roster")
    preview(tab, usual)
    expect tab.is_visible("Preview: nothing to add") and not tab.is_visible("Import")
    expect tab.is_visible("5 rows are already in place.")

    for mail in since.outgoing_calls("MAIL ") {
      code = mail.body.lines()[0].cut('#').1 else continue
      anonymous().send(Server.reset.set_password(code, "a-password"))
    }

    advance(count.cora, id)
    for (counter, people) in [(count.ann, 41), (signed_in("ed"), 10)] {
      zone = counter.send(Server.teams.own_zone(id)) else panic("they're on a team")
      _ = counter.send(first_total(id, zone.id, people))
    }

    park = count.cora.send(Server.zones.list(id)).filter(zone => zone.team.is_empty())
    _ = count.cora.send(first_total(id, park[0].id, 0))
    advance(count.cora, id)
    _ = count.cy.send(first_answer(id, :counted))
    _ = signed_in("flo").send(first_answer(id, :missed))
    tab.visit("/counts/{id}/results")
    expect tab.texts(css(".figure strong")) == ["100", "100"]
  })
}

test "problems are listed by row, and only what was last previewed can be imported" {
  play(() => {
    (count, _) = (planned(:no_jobs), invited("kim", :coordinator))
    tab = open_roster(count)
    preview(tab, faulty)
    expect tab.is_visible("8 rows have a problem, so this roster can't be imported.")
    expect listed(tab, "Problems").map(line => Text(line.cut(' ').0)).join(" ")
      == "4 5 6 7 8 9 10 11"
    expect listed(tab, "Problems")[3] == "7 A decoy needs a spot." and not tab.is_visible("Import")

    example = """
      zone,route,name,email,job,spot
      Harbor,Along the quay,Ann,ann@example.com,counter
      Harbor,,Flo,flo@example.com,decoy,The blue bench
      Station,"Main St, then the yard"
      """
    expect tab.texts(css("aside pre")) == [example.replace("\n", " ")]
    preview(tab, example)
    expect tab.is_visible("Preview: 1 new zone, 1 invitation, and 2 jobs")
      and tab.is_visible("Import")
    tab.type("Paste a roster", usual)
    expect not tab.is_visible("Import")
  })
}

test "a roster that can't be read, or is too large, is refused with the reason" {
  play(() => {
    tab = open_roster(planned(:no_jobs))
    preview(tab, "name,email")
    expect tab.is_visible("The roster's header has no zone column.")
    choose(tab, concat(["zone\nCaf", [u8(0xe9)]]))
    expect tab.is_visible("That file can't be read as text. Save it as CSV UTF-8.")
    choose(tab, "zone\n" + " ".repeat(999_996))
    expect tab.is_visible("A roster can have up to 1,000,000 bytes.")
  })
}

test "an import that's out of date saves nothing, and shows a fresh preview" {
  is_ann_placed = each(true, false)
  play(() => {
    (count, (kim, _), since) = (planned(:no_jobs), invited("kim", :coordinator), checkpoint())
    tab = open_roster(count)
    preview(tab, usual)
    if is_ann_placed {
      kim.send(Server.decoys.place(count.id, count.ann_id, count.at("Steps")))
    } else {
      _ = new_zone(kim, count.id, "Park")
    }

    before = count.contents()
    wait(5s)
    tab.click("Import")
    expect tab.is_visible(out_of_date) and mailed(since).is_empty() and count.contents() == before
    if is_ann_placed {
      expect listed(tab, "Problems").map(line => Text(line.cut(' ').0)) == ["2"]
      expect not tab.is_visible("Import")
    } else {
      expect listed(tab, "New zones") == ["Station Main St, then the yard"]
      tab.click("Import")
      expect mailed(since) == usual_mail and count.contents() == usual_contents
    }
  })
}

test "a roster is only offered to those who run an open count" {
  play(() => {
    count = planned(:no_jobs)
    count.import_now(usual)
    advance(count.cora, count.id)
    count.give_role(count.ann_id, :coordinator)
    count.give_role(count.cy_id, :admin)
    for outsider in [count.ann, count.cy, count.bo] {
      tab = outsider.open_tab("/counts/{count.id}")
      expect not tab.is_visible("Roster")
      tab.visit("/counts/{count.id}/roster")
      expect tab.count(css("textarea")) == 0
    }

    tab = open_roster(count)
    for zone in count.cora.send(Server.zones.list(count.id)) {
      _ = count.cora.send(first_total(count.id, zone.id, 0))
    }

    for _ in 0..2 { advance(count.cora, count.id) }
    wait(5s)
    expect tab.is_visible("This count has closed, so it can't be changed.")
    expect tab.texts(css("[role=tab]")) == ["Overview", "Zones", "Decoys", "Results"]
  })
}

test "a pasted roster isn't kept on the device" {
  play(() => {
    tab = open_roster(planned(:no_jobs))
    preview(tab, usual)
    wait(5s)
    tab.reload()
    expect tab.value("Paste a roster") == "" and not tab.screen().contains("555-0101")
  })
}
