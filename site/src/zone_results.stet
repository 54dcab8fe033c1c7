// The results for each zone. No zone is scaled by itself, since each has too few decoys.
import fields
import locale
import extra/data_table { DataTable }
import ../../share/estimate
import ../../src/results { ZoneResult }

// The table sorts and searches by these fields.
data Row {
  id: Text,
  name: Text,
  total: Int,
  counted: Int,
  uncertain: Int,
  missed: Int,
  least_seen: Int,
  most_seen: Int,
}

Row is fields.Fields

fn Row.new(zone: ZoneResult) -> Row {
  tally = zone.tally
  Row {
    id: zone.id,
    name: zone.name,
    total: tally.total,
    counted: tally.counted,
    uncertain: tally.uncertain,
    missed: tally.missed,
    least_seen: tally.seen(:all_found),
    most_seen: tally.seen(:all_missed),
  }
}

pub view ZoneResults(zones: List<ZoneResult>) {
  live columns = [
    data_table.column("name", "Zone"),
    data_table.column("total", "Team's total"),
    data_table.column("counted", "Decoys counted"),
    data_table.column("uncertain", "Decoys uncertain"),
    data_table.column("missed", "Decoys missed"),
    data_table.column("most_seen", "People seen"),
  ]
  live table =
    data_table.table(zones.map(zone => Row(zone)), row => row.id, @columns, default_sort: "name")

  <DataTable table={@table} label="Results by zone" empty="This count has no zones.">
    view cell(row, field) {
      if field == "most_seen" and row.least_seen < row.most_seen {
        "{row.least_seen.with_commas()} to {row.most_seen.with_commas()}"
      } else {
        "{@table.cell_text(row, field)}"
      }
    }
  </DataTable>
}

// Points out the zones whose total is too small to hold the decoys who may have been found there.
pub view Mismatches(zones: List<ZoneResult>) {
  live names =
    zones.filter(zone => zone.tally.total < zone.tally.found(:all_found)).map(zone => zone.name)

  if not @names.is_empty() {
    <p class="alert warning">
      "In {locale.list(@names)}, the total is smaller than the number of decoys who were counted or uncertain. No more were taken out than the total holds."
    </p>
  }
}
