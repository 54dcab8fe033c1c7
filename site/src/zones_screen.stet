// A coordinator's table of a count's zones.
import calls
import fields
import icons { Icon }
import extra/data_table { DataTable }
import widgets/dialog
import widgets/menus
import ../../share/stages { Stage }
import ../../src/counts
import ../../src/rows { Headcount }
import ../../src/zones { ListedZone }
import ./count_layout { CountLayout }
import ./sign_in_marks { MarkedName }
import ./team_form { TeamDialog }
import ./total_form { TotalDialog }
import ./zone_forms { CopyZonesDialog, EditZoneDialog, NewZoneDialog }

// The table sorts and searches by these fields.
data Row { id: Text, name: Text, route: Text, team: Text, decoys: Int, total: Headcount? }

Row is fields.Fields

fn Row.new(zone: ListedZone) -> Row {
  team = zone.team.map(person => person.name).join(", ")
  Row {
    id: zone.id,
    name: zone.details.name,
    route: zone.details.route,
    team,
    decoys: zone.decoys,
    total: zone.total?.people,
  }
}

type ZoneForm = details | team | total

view ZonesScreen(id: Text) at "/counts/{id}/zones" in CountLayout {
  live count = await Server.counts.one(id)
  live listed = await Server.zones.list(id)
  live all_counts = await Server.counts.list()
  live sources = @all_counts.filter(other => other.id != id and other.is_run_by_me)
  live by_id = Map.of(@listed, zone => (zone.id, zone))
  live columns = [
    data_table.column("name", "Zone", cell_class: "wrap", also_shows: ["route"]),
    data_table.column("team", "Team", cell_class: "wrap team"),
    data_table.column("decoys", "Decoys placed"),
    data_table.column("total", "Total"),
    data_table.actions_column("Actions"),
  ]
  live table =
    data_table.table(@listed.map(zone => Row(zone)), row => row.id, @columns, default_sort: "name")
  var is_adding = false
  var is_copying = false
  var open: (ZoneForm, Text)? = none

  <DataTable table={@table} label="All zones" empty="No zones yet. Add one for each team's route.">
    view buttons() {
      if @count.stage.allows(:set_up) and not @sources.is_empty() {
        <button on.click={@is_copying = true}>"Copy from another count"</button>
      }
      if @count.stage.allows(:set_up) {
        <button class="primary" on.click={@is_adding = true}>
          <Icon name={icons.plus}/>"Add a zone"
        </button>
      }
    }
    view cell(row, field) {
      zone = @by_id.get(row.id) else return
      <Cell
        count_id={id}
        stage={@count.stage}
        zone={zone}
        field={field}
        on.open={@open = (value, row.id)}
      />
    }
  </DataTable>
  if @is_adding {
    <NewZoneDialog count_id={id} on.close={@is_adding = false}/>
  }
  if @is_copying {
    <CopyZonesDialog count_id={id} sources={@sources} on.close={@is_copying = false}/>
  }
  if @open is some((kind, zone_id)) and @by_id.get(zone_id) is some(zone) {
    match kind {
      :team => <TeamDialog count_id={id} zone={zone} on.close={@open = none}/>
      :total => <TotalDialog count_id={id} zone={zone} on.close={@open = none}/>
      :details => <EditZoneDialog count_id={id} zone={zone} on.close={@open = none}/>
    }
  }
}

view Cell(count_id: Str, stage: Stage, zone: ListedZone, field: Str, on.open: ZoneForm) {
  match field {
    "name" => <div class="two-lines">
      <strong>{zone.details.name}</strong><small>{zone.details.route}</small>
    </div>
    "team" if zone.team.is_empty() and stage.allows(:set_up) => {
      <button
        class="link"
        aria-label="Choose the team for {zone.details.name}"
        on.click={on.open(:team)}
      >
        "Choose the team"
      </button>
    }
    "team" => for i, person in zone.team {
      if i > 0 { ", " }
      <MarkedName count_id={count_id} person_id={person.id} name={person.name}/>
    }
    "decoys" => "{zone.decoys}"
    "total" => match zone.total {
      some(total) => "{total.people.with_commas()}"
      none if stage is :planning => "–"
      none => <span class="badge warning">"Waiting"</span>
    }
    else => if stage.allows(:set_up) {
      <ZoneMenu count_id={count_id} stage={stage} zone={zone} on.open={on.open(value)}/>
    }
  }
}

view ZoneMenu(count_id: Str, stage: Stage, zone: ListedZone, on.open: ZoneForm) {
  live decision = calls.deciding_on(zone.details)

  action remove() {
    skip if running

    if await dialog.confirm("Remove {zone.details.name}?", accept: "Remove", is_destructive: true) {
      await Server.zones.remove(count_id, zone.id, @decision.seen)
    }
  }

  <menus.Menu aria-label="More for {zone.details.name}" class="ghost icon">
    view label() { <Icon name={icons.ellipsis}/> }
    if stage.allows(:send_total) {
      <menus.MenuItem on.click={on.open(:total)}>"Enter the total"</menus.MenuItem>
    }
    <menus.MenuItem on.click={on.open(:team)}>"Change the team"</menus.MenuItem>
    <menus.MenuItem on.click={on.open(:details)}>"Edit name and route"</menus.MenuItem>
    <menus.MenuItem on.click={remove()}>"Remove zone"</menus.MenuItem>
  </menus.Menu>
}
