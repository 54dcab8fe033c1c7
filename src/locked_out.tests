// Those who run a count are shown each counter and decoy who can't sign in.
import test_tabs { BrowserTab, css }
import server/scenarios { anonymous, checkpoint, day, kill, start, wait }
import ./account { mailed_code, signed_in }
import ./first_release { play_upgraded, winter }
import ./main { play }
import ./people { invited, invitee }
import ./reset
import ./scenes { Scene, advance, first_answer, mailed, new_count, new_zone, planned, under_way }
import ./teams
import ./volunteers
import ./decoys

fn cora_opens(count: Scene, section: Str) -> BrowserTab {
  count.cora.open_tab("/counts/{count.id}{section}")
}

test "a disabled decoy is pointed out until they're enabled, and nothing else changes"
    with scenarios, test_tabs {
  play(() => {
    (count, (kim, _)) = (under_way(:one_zone), invited("kim", :coordinator))
    count.send_totals(41)
    advance(count.cora, count.id)
    _ = count.cy.send(first_answer(count.id, :counted))
    (overview, decoys) = (cora_opens(count, ""), cora_opens(count, "/decoys"))
    phones = [count.ann, count.cy].map(person => person.open_tab("/counts/{count.id}"))
    screens = phones.map(phone => phone.screen())

    kim.send(Server.people.set_disabled(count.di_id, true))
    wait(5s)
    expect decoys.texts(css("tbody tr > :first-child")) == ["cy", "di Can't sign in"]
    expect overview.texts(css(".alert.warning")) == ["Can't sign in: di."]
    expect overview.texts(css(".figure strong")) == ["39", "80"]
    expect phones.map(phone => phone.screen()) == screens

    kim.send(Server.people.set_disabled(count.di_id, false))
    wait(5s)
    expect decoys.texts(css("tbody tr > :first-child")) == ["cy", "di"]
    expect overview.count(css(".alert.warning")) == 0
  })
}

test "a counter whose invitation is withdrawn is pointed out too" with scenarios, test_tabs {
  play(() => {
    (count, (kim, _)) = (under_way(:one_zone), invited("kim", :coordinator))
    (ed_id, flo_id) = (invitee(count.cora, "ed"), invitee(count.cora, "flo"))
    for id in [ed_id, flo_id] { count.put_on_team(id) }

    kim.send(Server.people.withdraw(ed_id))

    office = cora_opens(count, "")
    expect office.texts(css(".alert.warning")) == ["Can't sign in: ed."]
    office.click("Zones")
    expect office.texts(css("td.team")) == ["ann, ed Can't sign in, flo"]
    office.click("More for Harbor")
    office.click("Change the team")
    expect office.texts(css(".chip")) == ["ann ×", "ed (Can't sign in) ×", "flo ×"]
    office.click(css(".chip:nth-child(2) .chip-remove"))
    office.click("Done")
    expect office.texts(css("td.team")) == ["ann, flo"]
  })
}

test "the warning names all of a count's people who can't sign in, and nobody else"
    with scenarios, test_tabs {
  play(() => {
    (count, (_, kim_id)) = (planned(:one_zone), invited("kim", :coordinator))
    spring = new_count(count.cora, "Spring count")
    count.cora.send(Server.teams.add(spring, new_zone(count.cora, spring, "Park"), count.bo_id))
    count.remove_decoy(count.cy_id, "Pier bench")
    var ids: List<Text> = [count.bo_id, kim_id, count.cy_id, count.di_id]
    for n in 1..=9 {
      id = invitee(count.cora, "e{n}")
      count.put_on_team(id)
      ids.push(id)
    }

    for id in ids { count.cora.send(Server.people.set_disabled(id, true)) }
    expect cora_opens(count, "").texts(css(".alert.warning"))
      == ["Can't sign in: di, e1, e2, e3, e4, e5, e6, e7, e8, and e9."]
  })
}

test "only those who run a count are told who can't sign in, and only until it closes"
    with scenarios, test_tabs {
  play(() => {
    count = under_way(:one_zone)
    count.cora.send(Server.people.set_disabled(count.di_id, true))
    for (person, id) in [(count.ann, count.ann_id), (count.cy, count.cy_id)] {
      count.give_role(id, :coordinator)
      expect person.send(Server.volunteers.locked_out(count.id)) fails e and e.kind is :forbidden
    }

    count.send_totals(41)
    count.cora.send(Server.people.set_disabled(count.ann_id, true))
    for _ in 0..2 { advance(count.cora, count.id) }
    for section in ["", "/zones", "/decoys"] {
      expect not cora_opens(count, section).screen().contains("Can't sign in")
    }

    phone = count.cy.open_tab("/counts/{count.id}/decoys")
    expect phone.texts(css("tbody tr > :first-child")) == ["cy", "di"]
  })
}

// The overview's warning, and then the team and the decoys as they're listed.
fn marks(count: Scene) -> List<Text> {
  office = signed_in("kim").open_tab("/counts/{count.id}")
  warning = office.texts(css(".alert.warning")).filter(text => text.contains("sign in"))
  office.click("Zones")
  team = office.texts(css("td.team"))
  office.click("Decoys")
  decoys = office.texts(css("tbody tr > :first-child"))
  office.close()
  warning + team + decoys
}

test "someone whose invitation has run out is pointed out, until they're invited again"
    with scenarios, test_tabs {
  set_time_limit(2m)
  play(() => {
    (count, _) = (planned(:no_jobs), invited("kim", :coordinator))
    roster = """
      zone,name,email,job,spot
      Harbor,Flo,flo@example.com,decoy,Steps
      Harbor,Ed,ed@example.com,counter
      Harbor,,bo@example.com,counter
      """
    count.import_now(roster)
    wait(day * 6)
    expect marks(count) == ["Ed, bo", "Flo"]
    wait(day * 2)
    both: List<Text> = ["Can't sign in: Ed and Flo.", "Ed Can't sign in, bo", "Flo Can't sign in"]
    expect marks(count) == both
    phone = signed_in("bo").open_tab("/counts/{count.id}")
    expect phone.screen().contains("Ed") and not phone.screen().contains("Can't sign in")
    phone.close()

    since = checkpoint()
    count.import_now(roster)
    expect mailed(since).is_empty() and marks(count) == both

    office = signed_in("kim").open_tab("/people")
    office.click("Invite someone")
    office.type("Their name", "Flo")
    office.type("Their email", "flo@example.com")
    office.click("Invite")
    office.close()
    just_ed: List<Text> = ["Can't sign in: Ed.", "Ed Can't sign in, bo", "Flo"]
    expect marks(count) == just_ed

    anonymous().send(Server.reset.set_password(mailed_code("flo", since), "a-password"))
    expect signed_in("flo").send(Server.decoys.own(count.id))?.position.spot == "Steps"
    wait(day * 8)
    expect marks(count) == just_ed
  })
}

test "the mark comes a week after the last invitation, even across a restart" with scenarios {
  play(() => {
    count = planned(:one_zone)
    count.put_on_team(invitee(count.cora, "ed"))
    wait(day * 3)
    _ = invitee(count.cora, "ed")
    kill()
    start([])
    wait(day * 7 - 1m)
    expect count.cora.send(Server.volunteers.locked_out(count.id)).is_empty()
    wait(1m)
    expect count.cora.send(Server.volunteers.locked_out(count.id)).map(it => it.name) == ["ed"]
  })
}

test "an invitation from a release that saved no times is taken to have run out" with scenarios {
  play_upgraded(:planning, cora => {
    expect cora.send(Server.volunteers.locked_out(winter)).map(it => it.name) == ["ed"]
    _ = invitee(cora, "ed")
    expect cora.send(Server.volunteers.locked_out(winter)).is_empty()
  })
}
