// Reads a roster's text into rows. What they mean is up to roster_preview.stet.
import calls
import csv
import unicode
import ../share/roster_size

type Column = zone | route | name | email | job | spot

// The header's `number` is 1. A cell that's missing is "".
pub data Row {
  number: Int,
  zone: Text = "",
  route: Text = "",
  name: Text = "",
  email: Text = "",
  job: Text = "",
  spot: Text = "",
  runs_past_header: Bool = false,
}

pub fn Row.is_for_person(self) -> Bool {
  not (@name.is_empty() and @email.is_empty() and @job.is_empty() and @spot.is_empty())
}

fn Row.is_blank(self) -> Bool {
  @zone.is_empty() and @route.is_empty() and not @is_for_person() and not @runs_past_header
}

// What a pair of stray quotes, such as ditto marks, may have made into one cell.
pub type Swallowed = later_rows | later_cells

// `rows` are those that aren't blank. `suspects` go by number, and may be blank or the header.
pub data Roster { rows: List<Row> = [], suspects: List<(Int, Swallowed)> = [] }

pub fn read(roster: Str) -> Roster {
  claim if succeeds { roster.size <= 1_000_000 and result.rows.size <= 5_000 }

  roster_size.check_bytes(roster.size)
  separator: csv.Separator = if has_tab_in_header(roster) { '\t' } else { ',' }
  read_with(roster, separator) catch csv.ParseError(cause) {
    fail calls.invalid("The roster can't be read at line {cause.line}: {cause.kind.message()}.")
  }
}

// A cell as it's saved and compared.
pub fn tidy(cell: Str) -> Text { unicode.trim(cell).replace("\r\n", "\n") }

fn has_tab_in_header(roster: Str) -> Bool {
  text = strict(roster, '\t')
  var reader = csv.reader(text, '\t')
  _ = go_to_header(edit reader) catch _ { return false }
  reader.row.size > 1 or swallowed_by(reader.row, '\t') == :later_cells
}

// Cells that are copied from a spreadsheet are separated by tabs, and their quotes aren't escaped.
fn strict(roster: Str, separator: csv.Separator) -> Text {
  quotes: csv.QuoteMode = if separator == '\t' { :allow_stray } else { :allow_bare }
  csv.repair(roster, separator, csv.Leniency { quotes, trim_around_quotes: true })
}

fn go_to_header(edit reader: csv.Reader) {
  while reader.next() {
    if has_text(reader.row) { return }
  }

  fail calls.invalid("The roster is empty.")
}

fn has_text(cells: [Text]) -> Bool { cells.any(cell => not unicode.trim(cell).is_empty()) }

fn read_with(roster: Str, separator: csv.Separator) -> Roster {
  text = strict(roster, separator)
  var reader = csv.reader(text, separator), found = Roster {}
  go_to_header(edit reader)
  header = Header(reader.row, reader.row_number)
  if swallowed_by(reader.row, separator) is some(what) { found.suspects.push((1, what)) }
  while reader.next() {
    row = header.read_row(reader.row, reader.row_number)
    if swallowed_by(reader.row, separator) is some(what) { found.suspects.push((row.number, what)) }
    if row.is_blank() { continue }
    roster_size.check_rows(found.rows.size + 1)
    found.rows.push(row)
  }

  found
}

// A quote that's alone in its cell opens one that starts with the separator or the line break after
// it. So this needs all of a row's cells, before they're trimmed.
fn swallowed_by(cells: [Text], separator: csv.Separator) -> Swallowed? {
  if cells.any(cell => cell.has('\n') or cell.has('\r')) { return :later_rows }
  if cells.any(cell => cell.bytes.first_where(byte => byte != ' ') == separator) {
    return :later_cells
  }

  none
}

data Header { positions: Map<Column, Size>, width: Size, row_number: Size }

fn Header.new(cells: [Text], row_number: Size) -> Header {
  var positions = Map<Column, Size>()
  for position, cell in cells {
    column = Column.from_name(unicode.trim(cell).lower_ascii()) else continue
    if positions.has(column) {
      fail calls.invalid("The roster has two {column.name} columns.")
    }

    positions[column] = position
  }

  if not positions.has(:zone) {
    fail calls.invalid("The roster's header has no zone column.")
  }

  Header { positions, width: cells.size, row_number }
}

fn Header.read_row(self, cells: [Text], row_number: Size) -> Row {
  Row {
    number: Int(row_number) - @row_number + 1,
    zone: @cell(cells, :zone),
    route: @cell(cells, :route),
    name: @cell(cells, :name),
    email: @cell(cells, :email),
    job: @cell(cells, :job),
    spot: @cell(cells, :spot),
    runs_past_header: cells.size > @width and has_text(cells[@width..]),
  }
}

fn Header.cell(self, cells: [Text], column: Column) -> Text {
  position = @positions.get(column) else return ""
  tidy(cells.get(position) else "")
}
