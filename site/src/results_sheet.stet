// The results as a spreadsheet. It names no volunteer, so that it can be passed on.
import browser
import csv
import ../../share/estimate { Case }
import ../../src/counts { Summary }
import ../../src/results { Results }

// Without this mark, Excel garbles accented letters.
const byte_order_mark = "\u{feff}"

pub fn download_results(count: Summary, report: Results) {
  var sheet = csv.Writer.for_people(',', [:words])
  status = if count.stage is :closed { "Final" } else { "Provisional" }
  sheet.write_row([count.details.name, "{count.details.night}", status])

  sheet.write_row([""])
  sheet.write_row([
    "Case",
    "Total",
    "Decoys",
    "Decoys found",
    "People seen",
    "Estimate",
    "Allowance for chance",
    "Estimate allowing for chance",
  ])
  write_case(edit sheet, "Low (uncertain decoys found)", report.estimate.low)
  write_case(edit sheet, "High (uncertain decoys missed)", report.estimate.high)

  sheet.write_row([""])
  sheet.write_row(["Zone", "Total", "Decoys counted", "Decoys uncertain", "Decoys missed"])
  for zone in report.zones {
    tally = zone.tally
    sheet.write_row([
      zone.name,
      "{tally.total}",
      "{tally.counted}",
      "{tally.uncertain}",
      "{tally.missed}",
    ])
  }

  text = "{byte_order_mark}{sheet.take_text()}"
  Files.download(File([text], "{count.details.name} {count.details.night}.csv"))
}

fn write_case(edit sheet: csv.Writer, title: Str, case: Case) {
  sheet.write_row([
    title,
    "{case.reported}",
    "{case.decoys}",
    "{case.found}",
    "{case.seen}",
    figure_cell(case.people),
    "{case.likely.allowance}",
    figure_cell(case.likely.people),
  ])
}

fn figure_cell(figure: Int?) -> Text { figure.map(people => "{people}") else "No figure" }
