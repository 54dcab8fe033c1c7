// The wider range that allows for chance, from what people send to what they're shown. Each
// expected figure here was worked out by hand.
import calls { Edit }
import test_tabs { BrowserTab, css }
import server/scenarios { TestClient, kill, start, wait }
import ./account { signed_in }
import ./decoys { Position }
import ./main { play }
import ./people { invited, invitee }
import ./replies { Response }
import ./results
import ./rows { Answer }
import ./scenes { advance, first_answer, first_total, new_count, new_zone, next_morning, planned }
import ./teams

with scenarios, test_tabs

// A zone's total, and how many of its decoys give each answer.
data Plan {
  name: Text = "Harbor",
  total: Int,
  counted: Size = 0,
  unsure: Size = 0,
  silent: Size = 0,
  missed: Size = 0,
  absent: Size = 0,
}

fn Plan.answers(self) -> List<Answer> {
  List.filled(@counted, Answer.counted)
    + List.filled(@unsure, Answer.unsure)
    + List.filled(@missed, Answer.missed)
    + List.filled(@absent, Answer.absent)
}

data Played { id: Text, cora: TestClient, counter: TestClient, last_decoy: TestClient }

// A count in its follow-up, with every total and answer sent.
fn played(plans: [Plan]) -> Played {
  (cora, (ann, ann_id)) = (signed_in("admin"), invited("ann"))
  id = new_count(cora)
  zone_ids = plans.map(plan => new_zone(cora, id, plan.name))
  cora.send(Server.teams.add(id, zone_ids[0], ann_id))
  var replies = List<(TestClient, Answer)>()
  for i, plan in plans {
    position = Position { zone_id: zone_ids[i], spot: "Steps" }
    for n in 0..plan.silent {
      cora.send(Server.decoys.place(id, invitee(cora, "silent{i}-{n}"), position))
    }

    for answer in plan.answers() {
      (decoy, decoy_id) = invited("decoy{replies.size}")
      cora.send(Server.decoys.place(id, decoy_id, position))
      replies.push((decoy, answer))
    }
  }

  for _ in 0..2 { advance(cora, id) }
  for i, plan in plans { _ = cora.send(first_total(id, zone_ids[i], plan.total)) }
  for (decoy, answer) in replies { _ = decoy.send(first_answer(id, answer)) }
  Played { id, cora, counter: ann, last_decoy: replies[replies.size - 1].0 }
}

fn Played.open_results(self) -> BrowserTab { @cora.open_tab("/counts/{@id}/results") }

// The headline's four figures, from lowest to highest.
fn figures(tab: BrowserTab) -> List<Text> {
  expect tab.texts(css(".likely dt")) == ["Lowest likely", "Highest likely"]
  likely = tab.texts(css(".likely dd"))
  likely[..1] + tab.texts(css(".figure-value :is(strong, em)")) + likely[1..]
}

fn working(tab: BrowserTab) -> List<Text> { tab.texts(css(".working-likely div")) }

fn allowances(tab: BrowserTab) -> List<Text> {
  tab.texts(css(".working-likely div:first-child dd"))
}

// The download's rows for the two cases, with their header.
fn downloaded(tab: BrowserTab) -> List<Text> {
  tab.click("Download CSV")
  tab.downloads()[0].text().lines().filter(line => line.has(','))[1..4].map(line => Text(line))
}

test "the wider range is shown under the estimates, with its working, and is in the download" {
  play(() => {
    count = played([Plan { total: 315, counted: 15, unsure: 2, missed: 8 }])
    tab = count.open_results()
    expect figures(tab) == ["339", "438", "500", "750"] and tab.count(css(".why-none")) == 0
    expect working(tab) == [
      "Allowance for chance 5 decoys",
      "As if 5 more had been found 298 ÷ 22/25",
      "Lowest likely 339",
      "Allowance for chance 5 decoys",
      "As if 5 fewer had been found 300 ÷ 10/25",
      "Highest likely 750",
    ]
    expect tab.has_text(
      css(".caveat p"),
      "allows for luck in which decoys were found, but not for people who slept out of sight",
    )

    expect downloaded(tab) == [
      "Case,Total,Decoys,Decoys found,People seen,Estimate,Allowance for chance,Estimate allowing for chance",
      "Low (uncertain decoys found),315,25,17,298,438,5,339",
      "High (uncertain decoys missed),315,25,15,300,500,5,750",
    ]

    tab.click("Overview")
    expect figures(tab) == ["339", "438", "500", "750"]
  })
}

test "a counter and a decoy see the same four figures, but only after the close" {
  play(() => {
    count = played([Plan { total: 132, counted: 12, missed: 8 }])
    tab = count.open_results()
    expect figures(tab) == ["141", "200", "200", "343"]
    expect allowances(tab) == ["5 decoys", "5 decoys"]
    for person in [count.counter, count.last_decoy] {
      expect person.send(Server.results.of(count.id)) fails e and e.kind is :forbidden
      for screen in ["", "/results"] {
        expect person.open_tab("/counts/{count.id}{screen}").count(css(".likely")) == 0
      }
    }

    advance(count.cora, count.id)
    kill()
    start([])
    for person in [count.counter, count.last_decoy] {
      final = person.open_tab("/counts/{count.id}/results")
      expect final.is_visible("Final estimate") and figures(final) == ["141", "200", "200", "343"]
      expect downloaded(final)[1..] == [
        "Low (uncertain decoys found),132,20,12,120,200,5,141",
        "High (uncertain decoys missed),132,20,12,120,200,5,343",
      ]
    }
  })
}

test "a likely figure that ends in a half is rounded up" {
  play(() => {
    tab = played([Plan { total: 25, counted: 5, missed: 4 }]).open_results()
    expect figures(tab) == ["23", "36", "36", "90"] and allowances(tab) == ["3 decoys", "3 decoys"]
  })
}

test "the allowance leaves out a decoy who wasn't there, and follows a changed answer" {
  play(() => {
    count = played([
      Plan { total: 60, counted: 5, silent: 1, missed: 2 },
      Plan { name: "Station", total: 40, counted: 4, missed: 4, absent: 1 },
    ])
    tab = count.open_results()
    expect figures(tab) == ["103", "144", "162", "291"]
    expect allowances(tab) == ["4 decoys", "4 decoys"]

    change = Edit.of(Response { answer: :absent }, Response { answer: :missed })
    _ = count.last_decoy.send(Server.replies.send(count.id, change))
    wait(5s)
    expect figures(tab) == ["102", "153", "172", "387"]
    expect allowances(tab) == ["5 decoys", "5 decoys"]
  })
}

test "the working says when the allowance runs out of decoys" {
  play(() => {
    tab = played([Plan { total: 12, counted: 2, missed: 1 }]).open_results()
    expect figures(tab) == ["10", "15", "15", "No figure"]
    expect tab.texts(css(".why-none"))
      == ["Too few decoys were counted to give a highest likely figure."]
    expect working(tab) == [
      "Allowance for chance 2 decoys",
      "As if all had been found 10 ÷ 3/3",
      "Lowest likely 10",
      "Allowance for chance 2 decoys",
      "As if none had been found 0 of 3",
      "Highest likely No figure",
    ]
  })
}

test "a count in which no decoy was found shows no likely figure" {
  (plan, allowance) =
    each((Plan { total: 12, missed: 1 }, "1 decoy"), (Plan { total: 12, absent: 1 }, "0 decoys"))
  play(() => {
    tab = played([plan]).open_results()
    expect figures(tab) == ["No figure", "No figure", "No figure", "No figure"]
    expect working(tab) == [
      "Allowance for chance {allowance}",
      "Lowest likely No figure",
      "Allowance for chance {allowance}",
      "Highest likely No figure",
    ]
    for row in downloaded(tab)[1..] {
      expect row.ends_with(",No figure,{allowance.cut(' ').0},No figure")
    }
  })
}

// Results are never saved, so a count that an earlier release closed is no different.
test "a large count that has already closed gets the wider range, which fits a phone" {
  set_time_limit(5m)
  play(() => {
    count = played([Plan { total: 2_400, counted: 140, unsure: 20, missed: 40 }])
    advance(count.cora, count.id)
    kill()
    start([])
    tab = count.open_results()
    expect figures(tab) == ["2,560", "2,800", "3,229", "3,616"]
    expect allowances(tab) == ["15 decoys", "15 decoys"]
    expect downloaded(tab)[1..] == [
      "Low (uncertain decoys found),2400,200,160,2240,2800,15,2560",
      "High (uncertain decoys missed),2400,200,140,2260,3229,15,3616",
    ]

    tab.resize(320, 640)
    for part in ["html", ".headline", ".likely"] {
      expect not tab.overflows_horizontally(css(part))
    }
  })
}

test "a decoy who never answered is told so after the close, and sees the results" {
  play(() => {
    count = next_morning(:one_zone)
    count.send_totals(41)
    _ = count.cy.send(first_answer(count.id, :counted))
    advance(count.cora, count.id)
    phone = count.di.open_tab("/counts/{count.id}")
    expect phone.is_visible("The count closed before you answered, so it treats you as uncertain.")
    expect phone.count(css("form")) == 0
    phone.click("Results")
    expect figures(phone) == ["39", "39", "80", "No figure"]
  })
}

test "a count with no decoys can be run to its close, with a warning, and has no figures" {
  play(() => {
    count = planned(:no_jobs)
    tab = count.cora.open_tab("/counts/{count.id}")
    expect tab.is_visible("Without decoys, there's no way to estimate who was missed.")
    advance(count.cora, count.id)
    _ = count.cora.send(first_total(count.id, count.harbor, 12))
    for _ in 0..2 { advance(count.cora, count.id) }
    tab.visit("/counts/{count.id}/results")
    expect tab.is_visible("Final estimate")
    expect figures(tab) == ["No figure", "No figure", "No figure", "No figure"]
    expect tab.texts(css(".bar-caption > :first-child"))
      == ["12 seen by the teams", "12 seen by the teams"]
  })
}
