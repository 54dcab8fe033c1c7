// People stay on their own side of a count, whatever happens to their jobs and roles.
import calls { Edit, Seen }
import test_tabs { css }
import server/scenarios
import ./decoys
import ./harbor { at_night }
import ./main { play }
import ./progress
import ./results
import ./scenes { arrival, first_answer, standing }
import ./totals { Tally }
import ./check_ins

const still_a_decoy = "You're a decoy in this count, so another coordinator has to run it."

test "a decoy who is made an admin stays just a decoy" with scenarios, test_tabs {
  play(() => {
    count = at_night()
    (id, cy, di) = (count.id, count.cy.client, count.di.client)
    di.send(arrival(id, count.at("Pier")))
    count.send_total(41)
    count.move_on()
    count.give_role(count.cy, :admin)
    _ = di.send(first_answer(id, :missed))

    expect cy.send(Server.decoys.list(id)) fails e and e.kind is :forbidden
    expect cy.send(Server.results.of(id)) fails e and e.kind is :forbidden
    expect cy.send(Server.progress.of(id)) is none
    to_43 = Edit.of(Tally { people: 41 }, Tally { people: 43 })
    expect cy.send(Server.totals.send(id, count.zone_id, to_43)) fails e and e.kind is :forbidden
    closing = Server.progress.advance(id, Seen.of(standing(count.cora, id)))
    expect cy.send(closing) fails e and e.message == still_a_decoy
    phone = cy.open_tab("/counts/{id}")
    expect phone.is_visible("Steps") and not phone.is_visible("Decoys")

    _ = cy.send(first_answer(id, :counted))
    count.move_on()
    phone.visit("/counts/{id}/results")
    expect phone.texts(css(".figure strong")) == ["80", "80"]
    expect cy.send(Server.decoys.list(id))[1].last_heard is none
    expect count.cora.send(Server.decoys.list(id))[1].last_heard is not none
  })
}

test "a promoted decoy can check in, and runs the count only if someone else removes them"
    with scenarios {
  play(() => {
    count = at_night()
    (id, cy) = (count.id, count.cy.client)
    count.give_role(count.cy, :coordinator)
    cy.send(arrival(id, count.at("Steps")))
    cy.send(Server.check_ins.go_home(id))
    leaving = Server.decoys.remove(id, count.cy.id, Seen.of(count.at("Steps")))
    expect cy.send(leaving) fails e and e.message == still_a_decoy

    count.kim.client.send(leaving)
    expect cy.send(Server.decoys.list(id)).map(decoy => decoy.name) == ["di"]
  })
}
