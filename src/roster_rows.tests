import ./sample_rosters { usual, usual_with_tabs }

fn refusal(roster: Str) -> Text {
  _ = read(roster) catch e { return e.message }
  "none"
}

fn numbered_zones(roster: Str) -> List<Text> {
  read(roster).rows.map(row => "{row.number} {row.zone}")
}

test "the usual roster reads the same with commas, with tabs, and as a spreadsheet copies it" {
  roster = each(Text(usual), usual_with_tabs(), usual_with_tabs(`The "blue" bench`))
  expect read(roster).rows == [
    Row { number: 2, zone: "harbor", name: "Annie", email: "ANN@example.com", job: "Counter" },
    Row {
      number: 3,
      zone: "Station",
      route: "Main St, then the yard",
      name: "Ed",
      email: "ed@example.com",
      job: "counter",
    },
    Row { number: 4, zone: "station", email: "cy@example.com", job: "decoy", spot: "Ticket hall" },
    Row {
      number: 5,
      zone: "Harbor",
      name: "Flo",
      email: "flo@example.com",
      job: "decoy",
      spot: `The "blue" bench`,
    },
    Row { number: 6, zone: "Park" },
  ]
}

test "columns come in any order and case, and cells are trimmed" {
  expect read("\u{feff}\"SPOT\",x, zone ,x\n Gate\u{a0},1, \"Park, east\" ,2").rows
    == [Row { number: 2, zone: "Park, east", spot: "Gate" }]
}

test "rows are numbered as in a spreadsheet, and blank ones are skipped" {
  expect numbered_zones("zone,phone\n\nA\n , \n,555\n\"B\r\nb\"\r\nC\n\n")
    == ["3 A", "6 B\nb", "7 C"]
  expect numbered_zones("\n \nzone\tname\nA") == ["2 A"]
  expect numbered_zones("zone\rA\rB\r") == ["2 A", "3 B"]
  expect read("zone").rows.is_empty()
}

test "only the header says whether cells are separated by tabs" {
  expect numbered_zones("zone,route\nA\tB,C") == ["2 A\tB"]
  expect numbered_zones("\"Phone,\nby day\"\tzone\n1,2\tA, B") == ["2 A, B"]
  expect numbered_zones("zone\t\n\"Chef\" alley") == [`2 "Chef" alley`]
}

test "a header is pointed out if ditto marks have swallowed all of its tabs" {
  expect read("\"\tzone\t\"\n\tPark\t555").suspects == [(1, Swallowed.later_cells)]
}

test "a row is marked if it has text past the header's end" {
  expect read("zone,route\nA,Main St, the yard\nB,,,\nC").rows.map(row => row.runs_past_header)
    == [true, false, false]
}

test "a roster that can't be read is refused, with the reason" {
  expect refusal(each("", "\u{feff}", " \n,\n")) == "The roster is empty."
  expect refusal(each("name,email\nEd,ed@example.com", "zone;name", "Harbor"))
    == "The roster's header has no zone column."
  expect refusal("zone,Email,EMAIL") == "The roster has two email columns."
  expect refusal(each("zone,spot\nA\nB,\"Gate\nC", "zone\tspot\nA\nB\t\"Gate\nC"))
    == "The roster can't be read at line 3: a quote isn't closed."
}

test "a roster may have 5,000 rows, and 1,000,000 bytes" {
  full = "zone\n" + "Park\n\n".repeat(5_000)
  expect read(full).rows.size == 5_000
  expect refusal(full + "Park") == "A roster can have up to 5,000 rows after its header."

  heavy = "zone,x\nPark," + "é".repeat(499_994)
  expect heavy.size == 1_000_000 and read(heavy).rows.size == 1
  expect refusal(heavy + " ") == "A roster can have up to 1,000,000 bytes."
}

test "whatever a spreadsheet writes is read back" (cells: List<(Text, Text)>, has_tabs: Bool) {
  var sheet = csv.Writer.for_programs(if has_tabs { '\t' } else { ',' })
  var expected = List<Row>()
  sheet.write_row(["Spot", "Zone"])
  for index, (spot, zone) in cells {
    sheet.write_row([spot, zone])
    row = Row { number: index + 2, zone: tidy(zone), spot: tidy(spot) }
    if row.zone != "" or row.spot != "" { expected.push(row) }
  }

  expect read(sheet.take_text()).rows == expected
}
