// A closed count keeps people by their ids, and looks up their names each time that it's shown.
import test_tabs
import server/scenarios
import ./decoys
import ./main { play }
import ./people { invited, invitee }
import ./scenes { Scene, advance, under_way }
import ./zones

// The count is ready to close. Ed is a decoy and Flo a counter, and neither has accepted.
fn with_invitees() -> Scene {
  count = under_way()
  count.place(invitee(count.cora, "ed"), "Steps")
  count.put_on_team(invitee(count.cora, "flo"))
  advance(count.cora, count.id)
  count.send_totals(6, 4)
  count
}

fn names_shown(count: Scene) -> List<Text> {
  count.cora.send(Server.decoys.list(count.id)).map(decoy => decoy.name)
    + count.cora.send(Server.zones.list(count.id))[0].team.map(person => person.name)
}

test "inviting someone again can't change their name in a closed count" with scenarios, test_tabs {
  name = each("ed", "flo")
  play(() => {
    count = with_invitees()
    advance(count.cora, count.id)
    office = count.cora.open_tab("/people")
    office.click("Invite someone")
    office.type("Their name", "zed")
    office.type("Their email", "{name}@example.com")
    office.click("Invite")
    expect names_shown(count) == ["cy", "di", "ed", "ann", "flo"]
    expect office.is_visible("A closed count lists them as {name}, so invite them by that name.")

    // They can still be sent a new link, and use it.
    expect invited(name).0.send(Server.decoys.list(count.id)).size == 3
  })
}

test "inviting someone again corrects a name that no closed count shows" with scenarios {
  play(() => {
    count = with_invitees()
    count.cora.send(Server.people.invite("eddie", "ed@example.com", :volunteer))
    count.cora.send(Server.people.invite("flora", "flo@example.com", :volunteer))
    advance(count.cora, count.id)
    expect names_shown(count) == ["cy", "di", "eddie", "ann", "flora"]

    gus_id = invitee(count.cora, "gus")
    count.cora.send(Server.people.invite("gustav", "gus@example.com", :volunteer))
    expect count.cora.send(Server.people.list()).any(it => it.id == gus_id and it.name == "gustav")
  })
}
