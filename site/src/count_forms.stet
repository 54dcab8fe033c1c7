// The forms for a count's name, date and briefing.
import calls
import editing { Draft }
import router
import widgets/dialog
import ../../src/counts { Details, Summary }
import ./layout { DialogButtons, Field, LongField }

pub view NewCountDialog(on.close) {
  var draft = Draft<Details>.blank()

  <dialog.Dialog aria-label="New count" on.close={on.close()}>
    <form
      edits={edit @draft}
      key={1}
      on.submit={
        id = await Server.counts.add(form)
        router.push("/counts/{id}")
      }
    >
      <h2>"New count"</h2>
      <CountFields details={edit @draft}/>
      <DialogButtons submit="Create count" on.cancel={on.close()}/>
    </form>
  </dialog.Dialog>
}

pub view CountButtons(count: Summary) {
  live decision = calls.deciding_on(count.details)
  var is_editing = false

  action delete() {
    skip if running

    detail = "Its zones, teams and decoys go with it."
    if await dialog.confirm(
      "Delete this count?",
      detail: detail,
      accept: "Delete",
      is_destructive: true,
    ) {
      await Server.counts.delete(count.id, @decision.seen)
      router.push("/")
    }
  }

  <div class="row">
    if count.stage.allows(:set_up) {
      <button on.click={@is_editing = true}>"Edit details"</button>
    }
    if count.stage.allows(:delete_count) {
      <button class="ghost" on.click={delete()}>"Delete count"</button>
    }
  </div>
  if @is_editing {
    <EditCountDialog count={count} on.close={@is_editing = false}/>
  }
}

view EditCountDialog(count: Summary, on.close) {
  var draft = Draft.of(count.details)

  <dialog.Dialog aria-label="Count details" on.close={on.close()}>
    <form
      edits={edit @draft}
      key={count.id}
      on.submit={
        await Server.counts.update(count.id, form)
        on.close()
      }
    >
      <h2>"Count details"</h2>
      <CountFields details={edit @draft}/>
      <DialogButtons submit="Save" on.cancel={on.close()}/>
    </form>
  </dialog.Dialog>
}

view CountFields(edit details: Draft<Details>) {
  <Field label="Name" value={edit @details.name} placeholder="Winter street count" required/>
  <Field label="Night of" type="date" value={edit @details.night} required/>
  <LongField
    label="Briefing"
    hint="Hours, and a number to call. Counters read this too, so say nothing about decoys."
    value={edit @details.briefing}
  />
}
