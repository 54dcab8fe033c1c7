// Each expected figure here was worked out by hand.
import test_tabs { css }
import server/scenarios
import ./account { joined, signed_in }
import ./decoys
import ./main { play }
import ./people { invited }
import ./scenes {
  Scene, advance, first_answer, first_total, new_count, new_zone, next_morning, under_way,
}

// The harbor's total is 60. Of its decoys, two were counted, one is unsure and one wasn't there.
// The station's is 25. One was counted, two were missed and one never answers.
fn answered() -> Scene {
  count = under_way()
  (harbor, station) = (count.harbor, count.station())
  more = [
    ("ed", harbor),
    ("flo", harbor),
    ("gus", harbor),
    ("hal", station),
    ("ivy", station),
    ("jo", station),
  ]
  people = more.map(((name, zone_id)) => {
    (person, id) = invited(name)
    count.place(id, "Steps", zone_id: zone_id)
    person
  })

  advance(count.cora, count.id)
  count.send_totals(60, 25)
  answers: List<Answer> = [:counted, :unsure, :absent, :counted, :missed, :missed]
  for i, person in people { _ = person.send(first_answer(count.id, answers[i])) }
  _ = count.cy.send(first_answer(count.id, :counted))
  count
}

test "the results show both estimates and their working" with scenarios, test_tabs {
  play(() => {
    count = answered()
    tab = count.cora.open_tab("/counts/{count.id}/results")
    expect tab.is_visible("Provisional, until the count closes")
    expect tab.texts(css(".figure")) == [
      "Low estimate 112 80 seen by the teams about 32 missed",
      "High estimate 191 82 seen by the teams about 109 missed",
    ]
    expect tab.texts(css(".working dd"))
      == ["85", "− 5", "80", "÷ 5/7", "112", "85", "− 3", "82", "÷ 3/7", "191"]
    expect tab.is_visible("Share of decoys found (71%)")
      and tab.is_visible("Share of decoys found (43%)")
    for (bar, width) in [
      (":nth-of-type(1) .seen", "41.8%"),
      (":nth-of-type(1) .unseen", "16.7%"),
      (":nth-of-type(2) .seen", "42.9%"),
      (":nth-of-type(2) .unseen", "57"),
    ] {
      expect (tab.attribute(css(".figure{bar}"), "style") else "").contains(width)
    }
  })
}

test "the results show each answer and each zone" with scenarios, test_tabs {
  play(() => {
    count = answered()
    tab = count.cora.open_tab("/counts/{count.id}/results")
    expect tab.texts(css(".legend li"))
      == ["3 counted", "1 not sure", "1 with no answer", "2 missed", "1 not at their spot"]
    expect tab.count(css(".dots .dot")) == 8 and tab.count(css(".dots .missed")) == 2
    expect tab.texts(css("tbody tr")) == ["Harbor 60 2 1 0 57 to 58", "Station 25 1 1 2 23 to 24"]
    expect tab.count(css(".alert")) == 0
  })
}

test "the results can be downloaded" with scenarios, test_tabs {
  play(() => {
    count = answered()
    tab = count.cora.open_tab("/counts/{count.id}/results")
    tab.click("Download CSV")
    file = tab.downloads()[0]
    expect file.name == "Winter count 2027-03-01.csv" and file.body.starts_with("\u{feff}")
    expect file.text().lines().filter(line => line.has(',')) == [
      "Winter count,2027-03-01,Provisional",
      "Case,Total,Decoys,Decoys found,People seen,Estimate,Allowance for chance,Estimate allowing for chance",
      "Low (uncertain decoys found),85,7,5,80,112,3,80",
      "High (uncertain decoys missed),85,7,3,82,191,3,No figure",
      "Zone,Total,Decoys counted,Decoys uncertain,Decoys missed",
      "Harbor,60,2,1,0",
      "Station,25,1,1,2",
    ]
  })
}

test "a total that's too small for its decoys is pointed out" with scenarios, test_tabs {
  play(() => {
    count = next_morning()
    count.send_totals(0, 1)
    for decoy in [copy count.cy, copy count.di] { _ = decoy.send(first_answer(count.id, :counted)) }
    tab = count.cora.open_tab("/counts/{count.id}/results")
    expect tab.has_text(css(".alert"), "In Harbor, the total is smaller")
    expect tab.texts(css(".working dd"))[..5] == ["1", "− 1", "0", "÷ 2/2", "0"]
  })
}

test "a case in which no decoy was found shows no figure" with scenarios, test_tabs {
  play(() => {
    count = next_morning()
    (answer, low) = each((Answer.unsure, "18"), (Answer.missed, "No figure"))
    count.send_totals(6, 4)
    _ = count.cy.send(first_answer(count.id, answer))
    _ = count.di.send(first_answer(count.id, :missed))
    tab = count.cora.open_tab("/counts/{count.id}/results")
    expect tab.texts(css(".figure-value")) == ["Low estimate {low}", "High estimate No figure"]
    expect tab.texts(css(".working div:last-child dd")) == [low, "No figure"]
  })
}

test "there's no estimate while a zone has no total" with scenarios, test_tabs {
  play(() => {
    count = next_morning()
    _ = count.ann.send(first_total(count.id, count.harbor, 6))
    expect count.cora.open_tab("/counts/{count.id}/results").is_visible("No estimate yet")
  })
}

test "a counter sees the decoys and the results after the close, but a stranger never does"
    with scenarios, test_tabs {
  play(() => {
    count = answered()
    tab = count.ann.open_tab("/counts/{count.id}/{each("decoys", "results")}")
    expect tab.is_visible("The decoys and the results are hidden until the count closes.")

    advance(count.cora, count.id)
    tab.visit("/")
    tab.click("Winter count")
    expect tab.is_visible("Final estimate") and tab.texts(css(".figure strong")) == ["112", "191"]
    expect tab.texts(css("[role=tab]")) == ["Overview", "Decoys", "Results"]
    tab.click("Decoys")
    expect tab.texts(css("tbody tr"))[0] == "cy Harbor Pier bench Counted"

    stranger = joined("mal")
    expect stranger.send(Server.results.of(count.id)) fails e and e.kind is :not_found
    expect stranger.send(Server.decoys.list(count.id)) fails e and e.kind is :not_found
  })
}

test "the download runs no formula in a zone's name, and splits none" with scenarios, test_tabs {
  play(() => {
    cora = signed_in("admin")
    id = new_count(cora)
    zone_ids = ["=1+1", "Pier, north"].map(name => new_zone(cora, id, name))
    for _ in 0..2 { advance(cora, id) }
    for zone_id in zone_ids { _ = cora.send(first_total(id, zone_id, 5)) }
    tab = cora.open_tab("/counts/{id}/results")
    tab.click("Download CSV")
    expect tab.downloads()[0].text().lines().filter(line => line.has(','))[5..]
      == [`"'=1+1","5","0","0","0"`, `"Pier, north",5,0,0,0`]
  })
}
