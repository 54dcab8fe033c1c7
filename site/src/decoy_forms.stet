// The forms that place a decoy and move one.
import editing { Draft }
import widgets/combobox
import widgets/dialog
import ../../src/decoys { ListedDecoy, Position }
import ../../src/volunteers
import ../../src/zones
import ./layout { DialogButtons, LongField }
import ./team_form { option_for }

pub view PlaceDecoyDialog(count_id: Str, on.close) {
  var draft = Draft<Position>.blank()
  var search = ""
  live found = Server.volunteers.available(count_id, @search)

  <dialog.Dialog aria-label="New decoy" on.close={on.close()}>
    <form
      edits={edit @draft}
      key={count_id}
      data-never-store=""
      on.submit={
        await Server.decoys.place(count_id, form)
        on.close()
      }
    >
      <h2>"New decoy"</h2>
      <div class="labeled">
        <label for="new-decoy">"Volunteer"</label>
        <combobox.SearchableSelect
          id="new-decoy"
          name="person_id"
          placeholder="Type a name"
          options={@found?.map(option_for)}
          no_options="No free volunteer matches. Invite more from People."
          on.search={@search = value}
          required
        />
      </div>
      <PositionFields count_id={count_id} position={edit @draft}/>
      <DialogButtons submit="Place decoy" on.cancel={on.close()}/>
    </form>
  </dialog.Dialog>
}

pub view MoveDecoyDialog(count_id: Str, decoy: ListedDecoy, on.close) {
  var draft = Draft.of(decoy.position)

  <dialog.Dialog aria-label="Move a decoy" on.close={on.close()}>
    <form
      edits={edit @draft}
      key={decoy.person_id}
      data-never-store=""
      on.submit={
        await Server.decoys.move(count_id, decoy.person_id, form)
        on.close()
      }
    >
      <h2>"Move {decoy.name}"</h2>
      <PositionFields count_id={count_id} position={edit @draft}/>
      <DialogButtons submit="Save" on.cancel={on.close()}/>
    </form>
  </dialog.Dialog>
}

view PositionFields(count_id: Str, edit position: Draft<Position>) {
  live found = Server.zones.list(count_id)

  all_zones = @found else return

  <div>
    <label>
      "In zone"
      <select value={edit @position.zone_id} required>
        <option value="">
          if all_zones.is_empty() { "Add a zone first, under Zones" } else { "Choose a zone" }
        </option>
        for zone in all_zones.sorted_by(it => it.details.name) {
          <option value={zone.id}>{zone.details.name}</option>
        }
      </select>
    </label>
  </div>
  <LongField
    label="Where to wait"
    hint="A place on the team's route, described well enough to find in the dark."
    value={edit @position.spot}
    required
  />
}
