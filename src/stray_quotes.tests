// Stray quotes can make one cell of several rows, so the preview points out each cell like that.
import test_tabs { css }
import server/scenarios
import ./main { play }
import ./rosters
import ./scenes { Scene, planned }

with scenarios, test_tabs

const warning =
  "A cell has more than one line. Stray quotes may have swallowed the rows after this one."

fn pointed_out(count: Scene, roster: Str) -> List<Int> {
  count.preview(roster).differences.filter(it => it.text == warning).map(it => it.row)
}

test "a row whose ditto mark swallows the next is pointed out" {
  (separator, phone) = (each("\t", ","), each("\"", "555"))
  play(() => {
    count = planned(:no_jobs)
    roster = """
      zone,name,email,job,spot,phone
      Harbor,bo,bo@example.com,counter,,{phone}
      Harbor,cy,cy@example.com,decoy,Gate,{phone}
      Harbor,di,di@example.com,counter,,556
      """
    tab = count.cora.open_tab("/counts/{count.id}/roster")
    tab.type("Paste a roster", roster.replace(",", separator))
    tab.click("Preview")
    people = tab.texts(css("[data-list='Jobs'] tbody tr > :first-child"))
    if phone == "555" {
      expect people == ["bo", "cy", "di"] and not tab.is_visible("Worth a look")
    } else {
      expect people == ["bo", "di"] and tab.is_visible("Import")
      expect tab.texts(css("[data-list='Worth a look'] tbody tr")) == ["2 {warning}"]
    }
  })
}

test "a route of two lines is pointed out, and imported whole" {
  play(() => {
    count = planned(:no_jobs)
    roster = "zone,route\nPark,\"Up the hill\nthen down\"\nMall,Round the back"
    expect count.preview(roster).differences.map(it => (it.row, it.text)) == [(2, warning)]
    count.import_now(roster)
    expect count.contents()
      == ["Harbor ()", "Mall (Round the back)", "Park (Up the hill\nthen down)"]
  })
}

test "so are the header, a blank row and a row with a problem, once each and in order" {
  play(() => {
    count = planned(:no_jobs)
    expect pointed_out(count, "\nzone,\"\nPark,\"\nMall") == [1]
    expect pointed_out(count, "zone,phone\n,\"\nPark,\"\n\n\"\n\"\nMall") == [2, 4]
    expect pointed_out(count, "zone,job\n\"A\na\",\"B\nb\"\nPark,,\"\nMall,,\"") == [2, 3]
    mixed = count.preview("zone,route,phone\nHarbor,East\n,,\"\n\"\nHarbor,West")
    expect mixed.differences.map(it => it.row) == [2, 3, 4] and mixed.rows_in_place == 2
  })
}

test "a row's note about quotes comes before its other notes, and after the row above's" {
  play(() => {
    count = planned(:no_jobs)
    roster = """
      zone,name,email,job,spot,phone
      Harbor,Annie,ann@example.com,counter,,"555
      556"
      Harbor,,cy@example.com,decoy,"Gate
      north side"
      """
    tab = count.cora.open_tab("/counts/{count.id}/roster")
    tab.type("Paste a roster", roster)
    tab.click("Preview")
    expect tab.texts(css("[data-list='Worth a look'] tbody tr"))
      == ["2 {warning}", "2 Annie is saved as ann.", "3 {warning}"]
    lists = count.preview(roster).lists
    expect lists.problems.is_empty()
    expect lists.jobs.map(job => "{job.name} {job.spot else "counts"}")
      == ["ann counts", "cy Gate\nnorth side"]
  })
}

test "two ditto marks in one row are pointed out too, but a quoted comma isn't" {
  separator = each("\t", ",")
  play(() => {
    roster = """
      date,zone,email,job,phone
      "Monday, late",Harbor,bo@example.com,counter,555
      ",Harbor,cy@example.com,counter,"
      """
    preview = planned(:no_jobs).preview(roster.replace(",", separator))
    expect preview.lists.jobs.map(job => job.name) == ["bo"] and preview.lists.problems.is_empty()
    expect preview.differences.map(it => "{it.row}: {it.text}") == [
      "3: A cell starts with a comma or a tab. Stray quotes may have swallowed the cells after it.",
    ]
  })
}

// ## Whatever is in the ignored columns

table Mark | text: Str {
  blank    | ""
  word     | "555"
  ditto    | `"`
  padded   | ` " `
  opening  | `"Big`
  closing  | `5"`
  both     | `"Big" Al`
}

// A word after an opening quote, on a line that also closes it, is just an ordinary quoted cell.
type FirstMark = Mark where it is not :opening

data Line { before: FirstMark, after: Mark }
data Sheet { lines: [Line; 6], has_tabs: Bool, line_end: LineEnd }

table LineEnd | text: Str {
  unix        | "\n"
  windows     | "\r\n"
  old_mac     | "\r"
}

fn Line.has_quote(self) -> Bool { @before.text.has('"') or @after.text.has('"') }

fn Sheet.text(self) -> Text {
  var text = ""
  for i, line in @lines {
    zone: Text = if i == 0 { "zone" } else { "Z{i}" }
    text.add("{line.before.text},{zone},{line.after.text}{@line_end.text}")
  }

  if @has_tabs { text.replace(",", "\t") } else { text }
}

// As a coordinator would, this takes the quotes out of each row that's pointed out, and tries
// again.
fn zones_once_nothing_is_said(count: Scene, sheet: Sheet) -> List<Text> {
  var mended = copy sheet
  loop {
    preview = count.cora.send(Server.rosters.preview(count.id, mended.text())) catch refusal {
      expect refusal.kind is :invalid
      first = mended.lines.find_where(line => line.has_quote()) else panic("it has no quotes")
      mended.lines[first] = Line { before: :word, after: :word }
      continue
    }

    remark =
      preview.differences.first() else return preview.lists.zones.map(zone => Text(zone.name))
    expect mended.lines[remark.row - 1].has_quote()
    mended.lines[remark.row - 1] = Line { before: :word, after: :word }
  }
}

test "no row is lost without a word" (sheets: [Sheet; 20]) {
  set_time_limit(2m)
  play(() => {
    count = planned(:no_jobs)
    for sheet in sheets {
      expect zones_once_nothing_is_said(count, sheet) == ["Z1", "Z2", "Z3", "Z4", "Z5"]
    }
  })
}
