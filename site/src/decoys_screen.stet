// Where a coordinator places a count's decoys.
import calls
import icons { Icon }
import widgets/dialog
import widgets/menus
import ../../src/counts
import ../../src/decoys { ListedDecoy }
import ./count_layout { CountLayout }
import ./decoy_forms { MoveDecoyDialog, PlaceDecoyDialog }
import ./decoy_table { DecoyTable }
import ./still_out

view DecoysScreen(id: Text) at "/counts/{id}/decoys" in CountLayout {
  live count = await Server.counts.one(id)
  live listed = await Server.decoys.list(id)
  var is_placing = false
  var moving_id: Text? = none

  if @count.stage is not :closed {
    <p class="aside">
      <Icon name={icons.eye_off}/>"Counters can't see any of this until the count closes."
    </p>
  }
  <DecoyTable count_id={id} listed={@listed} stage={@count.stage}>
    view buttons() {
      if @count.stage.allows(:place_decoys) {
        <button class="primary" on.click={@is_placing = true}>
          <Icon name={icons.plus}/>"Place a decoy"
        </button>
      }
    }
    view menu(decoy) {
      <DecoyMenu count_id={id} decoy={decoy} on.move={@moving_id = decoy.person_id}/>
    }
  </DecoyTable>
  if @is_placing {
    <PlaceDecoyDialog count_id={id} on.close={@is_placing = false}/>
  }
  if @listed.first_where(it => it.person_id == @moving_id) is some(decoy) {
    <MoveDecoyDialog count_id={id} decoy={decoy} on.close={@moving_id = none}/>
  }
}

view DecoyMenu(count_id: Str, decoy: ListedDecoy, on.move) {
  live decision = calls.deciding_on(decoy.position)

  action remove() {
    skip if running

    warned_of = decoy.still_out
    warning = warned_of.map(out => still_out.warning([out]))
    if await dialog.confirm(
      "Remove {decoy.name} as a decoy?",
      detail: warning else "",
      accept: "Remove",
      is_destructive: true,
    ) {
      await Server.decoys.remove(count_id, decoy.person_id, @decision.seen, warned_of)
    }
  }

  <menus.Menu aria-label="More for {decoy.name}" class="ghost icon">
    view label() { <Icon name={icons.ellipsis}/> }
    <menus.MenuItem on.click={on.move()}>"Move to another spot"</menus.MenuItem>
    <menus.MenuItem on.click={remove()}>"Remove decoy"</menus.MenuItem>
  </menus.Menu>
}
