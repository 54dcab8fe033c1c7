// People stay on their own side of a count, whatever happens to their jobs and roles.
import calls { Edit, Seen }
import tasks
import test_tabs { css }
import server/scenarios { kill, start, wait }
import ./decoys
import ./main { play }
import ./people { invited, invitee }
import ./progress
import ./results
import ./scenes {
  advance, arrival, could_know, first_answer, new_count, new_zone, planned, standing, under_way,
}
import ./teams
import ./totals { Tally }
import ./zones { ZoneDetails }
import ./check_ins
import ./counts

const still_a_decoy = "You're a decoy in this count, so another coordinator has to run it."

const was_a_counter =
  "You've been on a team in this count since its night started, so you can't run it."

test "a decoy who is made an admin stays just a decoy" with scenarios, test_tabs {
  play(() => {
    count = under_way(:one_zone)
    (id, cy, di) = (count.id, count.cy, count.di)
    di.send(arrival(id, count.at("Ticket hall")))
    count.send_totals(41)
    advance(count.cora, count.id)
    count.give_role(count.cy_id, :admin)
    _ = di.send(first_answer(id, :missed))

    expect cy.send(Server.decoys.list(id)) fails e and e.kind is :forbidden
    expect cy.send(Server.results.of(id)) fails e and e.kind is :forbidden
    expect cy.send(Server.progress.of(id)) is none
    to_43 = Edit.of(Tally { people: 41 }, Tally { people: 43 })
    expect cy.send(Server.totals.send(id, count.harbor, to_43)) fails e and e.kind is :forbidden
    closing = Server.progress.advance(id, Seen.of(standing(count.cora, id)))
    expect cy.send(closing) fails e and e.message == still_a_decoy
    phone = cy.open_tab("/counts/{id}")
    expect phone.is_visible("Pier bench") and not phone.is_visible("Decoys")

    _ = cy.send(first_answer(id, :counted))
    advance(count.cora, count.id)
    phone.visit("/counts/{id}/results")
    expect phone.texts(css(".figure strong")) == ["80", "80"]
    expect cy.send(Server.decoys.list(id))[1].last_heard is none
    expect count.cora.send(Server.decoys.list(id))[1].last_heard is not none
  })
}

test "a promoted decoy can check in, and runs the count only if someone else removes them"
    with scenarios {
  play(() => {
    (count, (kim, _)) = (under_way(:one_zone), invited("kim", :coordinator))
    (id, cy) = (count.id, count.cy)
    count.give_role(count.cy_id, :coordinator)
    cy.send(arrival(id, count.at("Pier bench")))
    cy.send(Server.check_ins.go_home(id))
    leaving = Server.decoys.remove(id, count.cy_id, Seen.of(count.at("Pier bench")))
    expect cy.send(leaving) fails e and e.message == still_a_decoy

    kim.send(leaving)
    expect cy.send(Server.decoys.list(id)).map(decoy => decoy.name) == ["di"]
  })
}

test "a counter who is promoted and taken off their team can't run the count"
    with scenarios, test_tabs {
  is_promoted_first = each(true, false)
  play(() => {
    count = under_way(:one_zone)
    (id, ann) = (count.id, count.ann)
    count.send_totals(41)
    if is_promoted_first { count.give_role(count.ann_id, :coordinator) }
    count.take_off_team(count.ann_id)
    if not is_promoted_first { count.give_role(count.ann_id, :coordinator) }

    expect ann.send(Server.decoys.list(id)) fails e and e.kind is :forbidden
    expect ann.send(Server.results.of(id)) fails e and e.kind is :forbidden
    expect ann.send(Server.zones.list(id)) fails e and e.message == was_a_counter
    to_43 = Edit.of(Tally { people: 41 }, Tally { people: 43 })
    expect ann.send(Server.totals.send(id, count.harbor, to_43)) fails e and e.kind is :forbidden
    moving_on = Server.progress.advance(id, Seen.of(standing(count.cora, id)))
    expect ann.send(moving_on) fails e and e.message == was_a_counter
    tab = ann.open_tab("/counts/{id}")
    expect tab.texts(css("main h1, [aria-current=step], main .alert, main h2, main button"))
      == ["Winter count", "Count night", was_a_counter, "Briefing"]

    _ = new_zone(ann, new_count(count.cora, "Spring count"), "Park")
    count.give_role(count.ann_id, :volunteer)
    count.put_on_team(count.ann_id)
    expect ann.send(Server.teams.own_zone(id))?.total?.people == 41
  })
}

test "a promoted counter whose zone was removed sees what counters do, once the count closes"
    with scenarios, test_tabs {
  play(() => {
    count = under_way(:one_zone)
    (id, park) = (count.id, new_zone(count.cora, count.id, "Park"))
    count.cora.send(Server.teams.add(id, park, count.bo_id))
    count.cora.send(Server.zones.remove(id, park, Seen.of(ZoneDetails { name: "Park" })))
    count.give_role(count.bo_id, :admin)
    expect count.bo.send(Server.decoys.list(id)) fails e and e.kind is :forbidden

    count.cy.send(arrival(id, count.at("Pier bench")))
    count.send_totals(41)
    for _ in 0..2 { advance(count.cora, count.id) }
    ann = count.ann
    expect count.bo.send(Server.decoys.list(id)) == ann.send(Server.decoys.list(id))
    expect count.bo.send(Server.results.of(id)) == ann.send(Server.results.of(id))
    expect count.bo.open_tab("/counts/{id}").texts(css("[role=tab]"))
      == ["Overview", "Decoys", "Results"]
  })
}

test "someone who left a team during planning can run the count, and then can't rejoin"
    with scenarios {
  play(() => {
    count = planned(:one_zone)
    count.give_role(count.ann_id, :coordinator)
    count.take_off_team(count.ann_id)
    advance(count.ann, count.id)
    expect standing(count.ann, count.id).stage is :night
    count.give_role(count.ann_id, :volunteer)
    expect count.put_on_team(count.ann_id) fails e and e.message == could_know
  })
}

test "a decoy who was removed can't join a team of that count, even after a restart"
    with scenarios {
  play(() => {
    count = planned(:one_zone)
    count.remove_decoy(count.cy_id, "Pier bench")
    advance(count.cora, count.id)
    kill()
    start([])

    expect count.put_on_team(count.cy_id) fails e and e.message == could_know
    expect count.cy.send(Server.counts.list()).is_empty()
    count.place(count.cy_id, "Pier bench")
    spring = new_count(count.cora, "Spring count")
    count.cora.send(Server.teams.add(spring, new_zone(count.cora, spring, "Park"), count.cy_id))
  })
}

test "those who could know a spot are offered as decoys, and not for a team"
    with scenarios, test_tabs {
  play(() => {
    (count, (_, kim_id)) = (under_way(:one_zone), invited("kim", :coordinator))
    count.remove_decoy(count.cy_id, "Pier bench")
    count.give_role(kim_id, :volunteer)

    office = count.cora.open_tab("/counts/{count.id}/zones")
    office.click("More for Harbor")
    office.click("Change the team")
    office.type("Counters", "example")
    expect office.texts(css("[role=option]")) == ["bo (bo@example.com)"]

    office.visit("/counts/{count.id}/decoys")
    office.click("Place a decoy")
    office.type("Volunteer", "example")
    expect office.texts(css("[role=option]"))
      == ["bo (bo@example.com)", "cy (cy@example.com)", "kim (kim@example.com)"]
  })
}

test "a demoted coordinator can't join a team of any count that they could have run"
    with scenarios {
  play(() => {
    (count, (_, kim_id)) = (under_way(:one_zone), invited("kim", :coordinator))
    count.give_role(kim_id, :volunteer)
    expect count.put_on_team(kim_id) fails e and e.message == could_know

    spring = new_count(count.cora, "Spring count")
    park = new_zone(count.cora, spring, "Park")
    count.cora.send(Server.teams.add(spring, park, kim_id))

    count.give_role(count.bo_id, :coordinator)
    count.give_role(count.bo_id, :volunteer)
    expect count.put_on_team(count.bo_id) fails e and e.message == could_know
    expect count.cora.send(Server.teams.add(spring, park, count.bo_id)) fails e
      and e.message == could_know
  })
}

test "inviting a coordinator again, as a volunteer, is a demotion too" with scenarios {
  play(() => {
    count = under_way(:one_zone)
    count.cora.send(Server.people.invite("ed", "ed@example.com", :coordinator))
    adding = Server.teams.add(count.id, count.harbor, invitee(count.cora, "ed"))
    expect count.cora.send(adding) fails e and e.message == could_know
  })
}

test "someone who is picked for a team just as they lose a role or a spot is refused"
    with scenarios {
  (first, is_decoy) = (each(0, 1), each(true, false))
  play(() => {
    (count, (_, kim_id)) = (under_way(:one_zone), invited("kim", :coordinator))
    person_id = if is_decoy { count.cy_id } else { kim_id }
    both = [
      Server.teams.add(count.id, count.harbor, person_id),
      if is_decoy {
        Server.decoys.remove(count.id, person_id, Seen.of(count.at("Pier bench")))
      } else {
        Server.people.set_role(person_id, :volunteer)
      },
    ]
    replies = tasks.map_index(2, i => count.cora.post_call(both[(first + i) % 2]))
    expect replies[first].contains(could_know) and replies[1 - first].status() == 200
  })
}

test "a demoted counter's open page doesn't start to run the count when they leave their team"
    with scenarios, test_tabs {
  play(() => {
    count = planned(:one_zone)
    count.give_role(count.ann_id, :coordinator)
    tab = count.ann.open_tab("/counts/{count.id}")
    wait(5s)
    count.give_role(count.ann_id, :volunteer)
    count.take_off_team(count.ann_id)
    for _ in 0..50 {
      wait(100ms)
      expect not tab.is_visible("Start the night")
    }

    expect tab.is_visible("That count doesn't exist, or you don't have a job in it.")
  })
}
