// What a roster's preview shows.
import fields
import locale
import extra/data_table { Column, DataTable }
import ../../share/duty
import ../../src/roster_types { Lists, NewJob, Preview, Remark }

// A line of any of the tables, which sort and search by the fields that they show.
data Line {
  id: Text,
  row: Int = 0,
  text: Text = "",
  zone: Text = "",
  route: Text = "",
  name: Text = "",
  email: Text = "",
  job: Text = "",
  spot: Text = "",
}

Line is fields.Fields

// As in "2 new zones, 1 invitation, and 4 jobs".
pub fn additions(lists: Lists) -> Text {
  locale.list([
    lists.zones.size.with_noun("new zone", "new zones"),
    lists.invitations.size.with_noun("invitation", "invitations"),
    lists.jobs.size.with_noun("job", "jobs"),
  ])
}

pub view Verdict(preview: Preview, why_redone: Text?, on.import) {
  lists = preview.lists
  adds_nothing = lists.zones.is_empty() and lists.jobs.is_empty()

  // The focus brings each new preview into view, and takes the keyboard off Import.
  <div class="stack verdict" tabindex="-1" autofocus>
    if why_redone is some(reason) {
      <p class="alert warning" role="alert">"{reason} This is a fresh preview."</p>
    }
    <header>
      <hgroup>
        <h2>
          "Preview: " if adds_nothing { "nothing to add" } else { {additions(lists)} }
        </h2>
        <p>
          "{preview.rows_in_place.with_noun("row is", "rows are")} already in place."
          if not lists.jobs.is_empty() { " Importing emails everyone who gets a job." }
        </p>
      </hgroup>
      if lists.problems.is_empty() and not adds_nothing {
        <button class="primary" on.click={await on.import()}>"Import"</button>
      }
    </header>
    if not lists.problems.is_empty() {
      <p class="alert danger" role="alert">
        "{lists.problems.size.with_noun("row has", "rows have")} a problem, so this roster can't be imported."
      </p>
    }
  </div>
}

pub view RosterLists(preview: Preview) {
  lists = preview.lists

  <Listing
    title="Problems"
    lines={remark_lines(lists.problems)}
    columns={[row_column(), wrapped("text", "Reason")]}
  />
  <Listing
    title="Worth a look"
    lines={remark_lines(preview.differences)}
    columns={[row_column(), wrapped("text", "Note")]}
  />
  <Listing
    title="New zones"
    lines={lists.zones.map(zone => Line { id: zone.name, zone: zone.name, route: zone.route })}
    columns={[wrapped("zone", "Zone"), wrapped("route", "Route")]}
  />
  <Listing
    title="Invitations"
    lines={lists.invitations.map(it => Line { id: it.email, name: it.name, email: it.email })}
    columns={[wrapped("name", "Name"), wrapped("email", "Email")]}
  />
  <Listing
    title="Jobs"
    lines={lists.jobs.map(job_line)}
    columns={[
      wrapped("name", "Name"),
      wrapped("email", "Email"),
      data_table.column("job", "Job", filter: true),
      wrapped("zone", "Zone"),
      wrapped("spot", "Spot"),
    ]}
  />
}

fn remark_lines(remarks: [Remark]) -> List<Line> {
  remarks.map(remark => Line {
    id: "{remark.row} {remark.text}",
    row: remark.row,
    text: remark.text,
  })
}

fn job_line(job: NewJob) -> Line {
  line = Line { id: job.email, name: job.name, email: job.email, zone: job.zone }
  match duty.of(job.spot) {
    :counter => Line { ..line, job: "Counter" }
    :decoy(spot) => Line { ..line, job: "Decoy", spot }
  }
}

fn row_column() -> Column { data_table.column("row", "Row", cell_class: "row-number") }
fn wrapped(field: Str, label: Str) -> Column { data_table.column(field, label, cell_class: "wrap") }

// A list that fits on one page needs no search box or page buttons.
view Listing(title: Str, lines: List<Line>, columns: List<Column>) {
  live table = data_table.table(lines, line => line.id, columns)

  if lines.is_empty() { return }

  cards = columns.size > 2

  <div class="stack listing" data-list={title}>
    <h3>{title}</h3>
    if lines.size > data_table.Query {}.page_size {
      <DataTable table={@table} label={title} cards={cards}/>
    } else {
      <data_table.Table table={@table} label={title} cards={cards}/>
    }
  </div>
}
