import server/scenarios { checkpoint, stored_rows }
import ./account { signed_in }
import ./main { play }
import ./people { invited, invitee }
import ./roster_types { Invitee, Lists, NewJob }
import ./rosters
import ./sample_rosters { faulty, usual, usual_with_tabs }
import ./scenes { advance, could_know, mailed, new_count, planned }
import ./zones { ZoneDetails }

const disagree = "The rows for this address give different jobs, zones or spots."

test "a preview lists what's new, and saves and mails nothing" with scenarios {
  roster = each(Text(usual), usual_with_tabs())
  play(() => {
    (count, since, before) =
      (planned(:no_jobs), checkpoint(), stored_rows("zones") + stored_rows("names"))
    preview = count.preview(roster)
    expect preview.lists == Lists {
      zones: [
        ZoneDetails { name: "Station", route: "Main St, then the yard" },
        ZoneDetails { name: "Park" },
      ],
      invitations: [
        Invitee { name: "Ed", email: "ed@example.com" },
        Invitee { name: "Flo", email: "flo@example.com" },
      ],
      jobs: [
        NewJob { name: "ann", email: "ann@example.com", zone: "Harbor", spot: none },
        NewJob { name: "cy", email: "cy@example.com", zone: "Station", spot: "Ticket hall" },
        NewJob { name: "Ed", email: "ed@example.com", zone: "Station", spot: none },
        NewJob { name: "Flo", email: "flo@example.com", zone: "Harbor", spot: `The "blue" bench` },
      ],
      problems: [],
    }

    expect preview.rows_in_place == 0
    expect preview.differences == [Remark { row: 2, text: "Annie is saved as ann." }]
    expect mailed(since).is_empty() and stored_rows("zones") + stored_rows("names") == before
    expect count.contents() == ["Harbor ()"] and count.invitees().is_empty()
  })
}

test "each row that has a problem is given, with its number and reason" with scenarios {
  play(() => {
    (count, _) = (planned(:no_jobs), invited("kim", :coordinator))
    expect count.problems(faulty) == [
      "4: {disagree}",
      "5: {disagree}",
      "6: {could_know}",
      "7: A decoy needs a spot.",
      "8: Nobody has that address yet, so it needs a name.",
      "9: That isn't a valid name or email address.",
      "10: A person needs a job, which is counter or decoy.",
      "11: Every row needs a zone.",
    ]

    odd = """
      zone,name,email,job,spot,route
      Harbor,Ed,,counter
      Harbor,,,,Steps
      Harbor,,ann@example.com,counter,Steps
      Harbor,,admin@example.com,decoy,Steps
      Harbor,,cy@example.com,decoy,Steps
      Harbor,,cy@example.com,decoy,steps
      Harbor,,di@example.com,counter
      Park,,di@example.com,counter
      ,,,,,Main St
      """
    expect count.problems(odd) == [
      "2: A person needs an email address.",
      "3: A person needs an email address.",
      "4: A counter can't have a spot.",
      "5: A coordinator can see the decoys, so can't be a counter or a decoy.",
      "6: {disagree}",
      "7: {disagree}",
      "8: {disagree}",
      "9: {disagree}",
      "10: Every row needs a zone.",
    ]
  })
}

test "a new zone has one route, and a saved zone keeps its own" with scenarios {
  play(() => {
    count = planned(:no_jobs)
    agreed =
      count.preview("zone,route\nCafé\nCAFE\u{301},East\ncafé,East\ncafé\nHARBOR,A\nharbor,B")
    expect agreed.lists.zones == [ZoneDetails { name: "Café", route: "East" }]
    expect agreed.lists.problems.is_empty() and agreed.rows_in_place == 2
    expect agreed.differences.map(it => "{it.row}: {it.text}") == [
      "6: Harbor is saved with no route, and stays that way.",
      "7: Harbor is saved with no route, and stays that way.",
    ]

    expect count.problems("zone,route\nPark,East\nPark\npark,West\nPark,East")
      == [2, 4, 5].map(row => "{row}: The rows for this zone give different routes.")
  })
}

test "text past the header's last cell is a problem, whatever else is in the row" with scenarios {
  separator = each(",", "\t")
  play(() => {
    count = planned(:no_jobs)
    count.put_on_team(count.ann_id)
    roster = """
      zone,route,email,job
      Harbor,B,,,C
      Harbor,,ann@example.com,counter,,late
      Park,Main St, the yard,bo@example.com,counter
      ,,,,north side
      Mall,,cy@example.com,counter,, ,""
      ,,,,,
      """.replace(",", separator)
    reason = "There's text past the header's last cell. Is a comma missing its quotes?"
    expect count.problems(roster) == [2, 3, 4, 5].map(row => "{row}: {reason}")
    preview = count.preview(roster)
    expect preview.rows_in_place == 0 and preview.lists.zones == [ZoneDetails { name: "Mall" }]
    expect preview.lists.jobs.map(job => job.name) == ["cy"]
  })
}

test "rows that agree count once, under the first name given" with scenarios {
  play(() => {
    preview = planned(:no_jobs).preview("""
      zone,name,email,job
      Park,,Émile@example.com,counter
      park,Émile,e\u{301}mile@example.com,COUNTER
      PARK,Milo,ÉMILE@EXAMPLE.COM,counter
      """)
    expect preview.lists.invitations == [Invitee { name: "Émile", email: "Émile@example.com" }]
    expect preview.lists.jobs.size == 1 and preview.lists.problems.is_empty()
    expect preview.differences == [Remark { row: 4, text: "Milo will be invited as Émile." }]
  })
}

test "someone is in place whatever the stage or their account, and isn't invited again"
    with scenarios {
  play(() => {
    count = planned(:no_jobs)
    (cora, id, _) = (count.cora, count.id, invitee(count.cora, "ed"))
    count.put_on_team(count.ann_id)
    count.place(count.cy_id, "Pier ")

    cora.send(Server.people.set_disabled(count.ann_id, true))
    cora.send(Server.people.set_role(count.cy_id, :admin))
    for _ in 0..2 { advance(cora, id) }

    preview = count.preview("""
      zone,email,job,spot
      Harbor,ann@example.com,counter
      Harbor,cy@example.com,decoy,Pier
      Harbor,CY@example.com,decoy,Pier
      Harbor,ed@example.com,counter
      """)
    expect preview.rows_in_place == 2 and preview.lists.problems.is_empty()
    expect preview.lists.invitations.is_empty() and preview.lists.jobs.map(it => it.name) == ["ed"]
  })
}

test "a cell that a form would refuse is a problem, for the same reason" with scenarios {
  play(() => {
    count = planned(:no_jobs)
    for extra in 0..2 {
      (name, route, spot) =
        ("é".repeat(100 + extra), "é".repeat(1_000 + extra), "é".repeat(300 + extra))
      roster = """
        zone,route,name,email,job,spot
        {name}
        Park,{route}
        Harbor,,{name},ed@example.com,counter
        Harbor,,,cy@example.com,decoy,{spot}
        Harbor,,Ivy,ivy@example.com{".".repeat(extra)},counter
        Harbor,{route},{name},ann@example.com,counter
        """
      reasons = count.preview(roster).lists.problems.map(problem => problem.text)
      if extra == 0 {
        expect reasons.is_empty()
        continue
      }

      (id, harbor, cy) = (count.id, count.harbor, count.cy_id)
      by_hand: List<(Text, Text)> = [
        ("zones/add", "\{'count_id': '{id}', 'details': \{'name': '{name}', 'route': ''\}\}"),
        ("zones/add", "\{'count_id': '{id}', 'details': \{'name': 'Park', 'route': '{route}'\}\}"),
        ("people/invite", "\{'name': '{name}', 'email': 'ed@example.com', 'role': 'volunteer'\}"),
        (
          "decoys/place",
          "\{'count_id': '{id}', 'person_id': '{cy}', 'position': \{'zone_id': '{harbor}', 'spot': '{spot}'\}\}",
        ),
        ("people/invite", `{'name': 'Ivy', 'email': 'ivy@example.com.', 'role': 'volunteer'}`),
      ]
      expect reasons == by_hand.map(((path, body)) => {
        count.cora.post("/_calls/{path}", body.replace("'", "\"")).text_at("message")
      })
    }
  })
}

test "nobody can be invited while the site can't send mail" with scenarios {
  scenarios.run(
    main.main,
    settings: [
      "ADMIN_EMAIL=admin@example.com", "ADMIN_PASSWORD=a-password", "MAIL_FROM=app@example.com",
    ],
    () => {
      cora = signed_in("admin")
      previewing = Server.rosters.preview(
        new_count(cora),
        "zone,name,email,job\nPark\nPark,Ed,ed@example.com,counter",
      )
      problems = cora.send(previewing).lists.problems
      expect cora.send(Server.people.invite("Ed", "ed@example.com", :volunteer)) fails e
        and problems == [Remark { row: 3, text: e.message }]
    },
  )
}
