// Those who run a count are shown each counter and decoy who can't sign in.
import test_tabs { BrowserTab, css }
import server/scenarios { wait }
import ./harbor { Harbor, actor, at_night, in_planning }
import ./main { play }
import ./people { invitee }
import ./scenes { first_answer, new_count, new_zone }
import ./teams
import ./volunteers

fn cora_opens(count: Harbor, section: Str) -> BrowserTab {
  count.cora.open_tab("/counts/{count.id}{section}")
}

test "a disabled decoy is pointed out until they're enabled, and nothing else changes"
    with scenarios, test_tabs {
  play(() => {
    count = at_night()
    count.send_total(41)
    count.move_on()
    _ = count.cy.client.send(first_answer(count.id, :counted))
    (overview, decoys) = (cora_opens(count, ""), cora_opens(count, "/decoys"))
    phones = [count.ann, count.cy].map(person => person.client.open_tab("/counts/{count.id}"))
    screens = phones.map(phone => phone.screen())

    count.kim.client.send(Server.people.set_disabled(count.di.id, true))
    wait(5s)
    expect decoys.texts(css("tbody tr > :first-child")) == ["cy", "di Can't sign in"]
    expect overview.texts(css(".alert.warning")) == ["Can't sign in: di."]
    expect overview.texts(css(".figure strong")) == ["39", "80"]
    expect phones.map(phone => phone.screen()) == screens

    count.kim.client.send(Server.people.set_disabled(count.di.id, false))
    wait(5s)
    expect decoys.texts(css("tbody tr > :first-child")) == ["cy", "di"]
    expect overview.count(css(".alert.warning")) == 0
  })
}

test "a counter whose invitation is withdrawn is pointed out too" with scenarios, test_tabs {
  play(() => {
    count = at_night()
    (ed_id, flo_id) = (invitee(count.cora, "ed"), invitee(count.cora, "flo"))
    for id in [ed_id, flo_id] {
      count.cora.send(Server.teams.add(count.id, count.zone_id, id))
    }

    count.kim.client.send(Server.people.withdraw(ed_id))

    office = cora_opens(count, "")
    expect office.texts(css(".alert.warning")) == ["Can't sign in: ed."]
    office.click("Zones")
    expect office.texts(css("td.team")) == ["ann, ed Can't sign in, flo"]
    office.click("More for Harbor")
    office.click("Change the team")
    expect office.texts(css(".chip")) == ["ann ×", "ed (Can't sign in) ×", "flo ×"]
    office.click(css(".chip:nth-child(2) .chip-remove"))
    office.click("Done")
    expect office.texts(css("td.team")) == ["ann, flo"]
  })
}

test "the warning names all of a count's people who can't sign in, and nobody else"
    with scenarios, test_tabs {
  play(() => {
    (count, bo) = (in_planning(), actor("bo"))
    spring = new_count(count.cora, "Spring count")
    count.cora.send(Server.teams.add(spring, new_zone(count.cora, spring, "Park"), bo.id))
    count.remove_decoy(count.cy, "Steps")
    var ids: List<Text> = [bo.id, count.kim.id, count.cy.id, count.di.id]
    for n in 1..=9 {
      id = invitee(count.cora, "e{n}")
      count.cora.send(Server.teams.add(count.id, count.zone_id, id))
      ids.push(id)
    }

    for id in ids { count.cora.send(Server.people.set_disabled(id, true)) }
    expect cora_opens(count, "").texts(css(".alert.warning"))
      == ["Can't sign in: di, e1, e2, e3, e4, e5, e6, e7, e8, and e9."]
  })
}

test "only those who run a count are told who can't sign in, and only until it closes"
    with scenarios, test_tabs {
  play(() => {
    count = at_night()
    count.cora.send(Server.people.set_disabled(count.di.id, true))
    for person in [count.ann, count.cy] {
      count.give_role(person, :coordinator)
      expect person.client.send(Server.volunteers.locked_out(count.id)) fails e
        and e.kind is :forbidden
    }

    count.send_total(41)
    count.cora.send(Server.people.set_disabled(count.ann.id, true))
    for _ in 0..2 { count.move_on() }
    for section in ["", "/zones", "/decoys"] {
      expect not cora_opens(count, section).screen().contains("Can't sign in")
    }

    phone = count.cy.client.open_tab("/counts/{count.id}/decoys")
    expect phone.texts(css("tbody tr > :first-child")) == ["cy", "di"]
  })
}
