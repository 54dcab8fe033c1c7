import test_tabs { css }
import server/scenarios { TestClient, anonymous, checkpoint }
import ./account { mailed_code, signed_in }
import ./decoys
import ./main { play }
import ./people
import ./reset
import ./roles { Role }
import ./scenes { planned }
import ./zones

// Returns someone whom the admin has invited, and their account's id.
pub fn invited(name: Str, role: Role = :volunteer) -> (TestClient, Text) {
  (admin, since) = (signed_in("admin"), checkpoint())
  admin.send(Server.people.invite(name, "{name}@example.com", role))
  anonymous().send(Server.reset.set_password(mailed_code(name, since), "a-password"))
  (signed_in(name), id_of(admin, name))
}

// Returns the id of someone who has been invited, and hasn't accepted.
pub fn invitee(staff: TestClient, name: Str) -> Text {
  staff.send(Server.people.invite(name, "{name}@example.com", :volunteer))
  id_of(staff, name)
}

pub fn id_of(staff: TestClient, name: Str) -> Text {
  everyone = staff.send(Server.people.list())
  copy (everyone.first_where(it => it.email == "{name}@example.com") else panic("not listed")).id
}

test "an admin invites a coordinator, demotes them, and disables them" with scenarios, test_tabs {
  play(() => {
    (office, since) = (signed_in("admin").open_tab("/account"), checkpoint())
    office.click("People")
    office.click("Invite someone")
    office.type("Their name", "ann")
    office.type("Their email", "ann@example.com")
    office.type("Their role", "Coordinator")
    office.click("Invite")
    anonymous().send(Server.reset.set_password(mailed_code("ann", since), "a-password"))

    ann = signed_in("ann")
    expect ann.send(Server.people.list()).size == 2
    office.click("More for ann@example.com")
    office.click("Make volunteer")
    office.click("Change role")
    expect ann.send(Server.people.list()) fails e and e.kind is :forbidden
    office.click("More for ann@example.com")
    office.click("Disable account")
    expect office.texts(css("tbody tr"))
      == ["Admin admin@example.com Admin Active", "ann ann@example.com Volunteer Disabled"]
    expect ann.send(Server.people.list()) fails e and e.kind is :signed_out
  })
}

test "a coordinator can't give a role, or change their equals or an admin" with scenarios {
  play(() => {
    ((ann, _), _) = (invited("ann", :coordinator), invited("bo", :coordinator))
    inviting = Server.people.invite("cy", "cy@example.com", :coordinator)
    expect ann.send(inviting) fails e and e.kind is :forbidden
    for person in ann.send(Server.people.list()) {
      expect ann.send(Server.people.set_disabled(person.id, true)) fails e and e.kind is :forbidden
    }
  })
}

test "an admin can disable another, even the first, but not themselves" with scenarios {
  play(() => {
    ((ann, ann_id), first) = (invited("ann", :admin), signed_in("admin"))
    ann.send(Server.people.set_disabled(id_of(ann, "admin"), true))
    expect first.send(Server.people.list()) fails e and e.kind is :signed_out
    expect ann.send(Server.people.set_disabled(ann_id, true)) fails e and e.kind is :forbidden
  })
}

test "withdrawing an invitation, or disabling an account, leaves its name and jobs" with scenarios {
  is_withdrawn = each(true, false)
  play(() => {
    count = planned()
    (cora, on_steps) = (count.cora, count.at("Steps"))
    (ed_id, flo_id) = (invitee(cora, "ed"), invitee(cora, "flo"))
    count.place(ed_id, "Steps")
    count.put_on_team(flo_id)
    for id in [ed_id, flo_id] {
      if is_withdrawn {
        cora.send(Server.people.withdraw(id))
      } else {
        cora.send(Server.people.set_disabled(id, true))
      }

      listed = cora.send(Server.people.list()).filter(person => person.id == id)
      expect if is_withdrawn { listed.is_empty() } else { listed[0].is_disabled }
    }

    placed = cora.send(Server.decoys.list(count.id))
    expect placed.map(decoy => decoy.name) == ["cy", "di", "ed"] and placed[2].position == on_steps
    team = cora.send(Server.zones.list(count.id))[0].team
    expect team.map(person => person.name) == ["ann", "flo"]
  })
}

test "People shows who has accepted, and only an invitation can be withdrawn"
    with scenarios, test_tabs {
  play(() => {
    cora = signed_in("admin")
    (_, _) = (invited("ann"), invitee(cora, "ed"))
    office = cora.open_tab("/people")
    others: List<Text> = [
      "Admin admin@example.com Admin Active",
      "ann ann@example.com Volunteer Active",
    ]
    expect office.texts(css("tbody tr")) == others + ["ed ed@example.com Volunteer Invited"]
    for (item, status) in [("Disable account", "Disabled"), ("Enable account", "Invited")] {
      office.click("More for ed@example.com")
      office.click(item)
      expect office.texts(css("tbody tr")) == others + ["ed ed@example.com Volunteer {status}"]
    }

    office.click("More for ed@example.com")
    office.click("Withdraw invitation")
    expect office.texts(css("tbody tr")) == others
    office.click("More for ann@example.com")
    expect office.texts(css("[role=menuitem]"))
      == ["Make coordinator", "Make admin", "Disable account"]
  })
}
