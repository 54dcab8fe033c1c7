// The forms that add a zone, edit one, and copy another count's.
import editing { Draft }
import locale
import widgets/dialog
import widgets/toasts
import ../../src/counts { Summary }
import ../../src/zones { ListedZone, ZoneDetails }
import ./layout { DialogButtons, Field, LongField }

pub view NewZoneDialog(count_id: Str, on.close) {
  var draft = Draft<ZoneDetails>.blank()

  <dialog.Dialog aria-label="New zone" on.close={on.close()}>
    <form
      edits={edit @draft}
      key={count_id}
      on.submit={
        _ = await Server.zones.add(count_id, form)
        on.close()
      }
    >
      <h2>"New zone"</h2>
      <ZoneFields details={edit @draft}/>
      <DialogButtons submit="Add zone" on.cancel={on.close()}/>
    </form>
  </dialog.Dialog>
}

pub view EditZoneDialog(count_id: Str, zone: ListedZone, on.close) {
  var draft = Draft.of(zone.details)

  <dialog.Dialog aria-label="Zone details" on.close={on.close()}>
    <form
      edits={edit @draft}
      key={zone.id}
      on.submit={
        await Server.zones.update(count_id, zone.id, form)
        on.close()
      }
    >
      <h2>"Zone details"</h2>
      <ZoneFields details={edit @draft}/>
      <DialogButtons submit="Save" on.cancel={on.close()}/>
    </form>
  </dialog.Dialog>
}

pub view CopyZonesDialog(count_id: Str, sources: [Summary], on.close) {
  <dialog.Dialog aria-label="Copy zones" on.close={on.close()}>
    <form
      on.submit={
        added = await Server.zones.copy_from(count_id, form)
        toasts.show("Added {added.with_noun("zone", "zones")}.")
        on.close()
      }
    >
      <hgroup>
        <h2>"Copy zones"</h2>
        <p>"This copies names and routes, and skips any name that's here already."</p>
      </hgroup>
      <label>
        "From"
        <select name="source_id">
          for source in sources {
            <option value={source.id}>
              "{source.details.name} ({locale.date(source.details.night)})"
            </option>
          }
        </select>
      </label>
      <DialogButtons submit="Copy" on.cancel={on.close()}/>
    </form>
  </dialog.Dialog>
}

view ZoneFields(edit details: Draft<ZoneDetails>) {
  <Field label="Name" value={edit @details.name} placeholder="Riverside" required/>
  <LongField
    label="Route"
    hint="The streets to walk. The team reads this, so say nothing about decoys."
    value={edit @details.route}
  />
}
