// A count's decoys, with the columns that matter at its stage.
import fields
import extra/data_table { Column, DataTable }
import ../../share/stages { Stage }
import ../../src/decoys { ListedDecoy }
import ./answers { AnswerBadge, answer_name }
import ./check_in_card { CheckInStatus, whereabouts_name }
import ./sign_in_marks { MarkedName }

// The table sorts and searches by these fields.
data Row {
  id: Text,
  name: Text,
  zone: Text,
  spot: Text,
  whereabouts: Text,
  answer: Text,
  note: Text,
}

Row is fields.Fields

fn Row.new(decoy: ListedDecoy) -> Row {
  Row {
    id: decoy.person_id,
    name: decoy.name,
    zone: decoy.zone_name,
    spot: decoy.position.spot,
    whereabouts: whereabouts_name(decoy.last_heard),
    answer: answer_name(decoy.response.answer),
    note: decoy.response.note,
  }
}

fn columns_at(stage: Stage) -> List<Column> {
  var columns: List<Column> = [
    data_table.column("name", "Decoy"),
    data_table.column("zone", "Zone", filter: true),
    data_table.column("spot", "Spot", cell_class: "wrap"),
  ]
  if stage.is_under_way() {
    columns.push(data_table.column("whereabouts", "Whereabouts", filter: true, cell_class: "wrap"))
  }

  if stage is :follow_up | :closed {
    columns.push(data_table.column("answer", "Answer", filter: true))
    columns.push(data_table.column("note", "Note", cell_class: "wrap"))
  }

  if stage.allows(:place_decoys) { columns.push(data_table.actions_column("Actions")) }
  columns
}

pub view DecoyTable(
  count_id: Str,
  listed: List<ListedDecoy>,
  stage: Stage,
  buttons: view(),
  menu: view(ListedDecoy),
) {
  live by_id = Map.of(listed, decoy => (decoy.person_id, decoy))
  live columns = columns_at(stage)
  live table =
    data_table.table(listed.map(decoy => Row(decoy)), row => row.id, @columns, default_sort: "zone")

  <DataTable
    table={@table}
    label="All decoys"
    empty="No decoys have been placed."
    buttons={buttons}
  >
    view cell(row, field) {
      decoy = @by_id.get(row.id) else return
      match field {
        "name" if stage is not :closed => <MarkedName
          count_id={count_id}
          person_id={decoy.person_id}
          name={decoy.name}
        />
        "whereabouts" => <CheckInStatus heard={decoy.last_heard}/>
        "answer" => <AnswerBadge answer={decoy.response.answer}/>
        "actions" => menu(decoy)
        else => "{@table.cell_text(row, field)}"
      }
    }
  </DataTable>
}
