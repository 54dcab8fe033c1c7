// The forms for a count's name, date and briefing.
import editing { Draft }
import widgets/dialog
import ../../src/counts { Details }
import ./layout { Field, LongField }

pub view NewCountDialog(on.close) {
  var draft = Draft<Details>.blank()

  <dialog.Dialog aria-label="New count" on.close={on.close()}>
    <form
      edits={edit @draft}
      key={1}
      on.submit={
        _ = await Server.counts.add(form)
        on.close()
      }
    >
      <h2>"New count"</h2>
      <CountFields details={edit @draft}/>
      <footer>
        <button type="button" on.click={on.close()}>"Cancel"</button>
        <button class="primary">"Create count"</button>
      </footer>
    </form>
  </dialog.Dialog>
}

view CountFields(edit details: Draft<Details>) {
  <Field label="Name" value={edit @details.name} placeholder="Winter street count" required/>
  <Field label="Night of" type="date" value={edit @details.night} required/>
  <LongField
    label="Briefing"
    hint="Hours, and a number to call. Counters read this too, so say nothing about decoys."
    value={edit @details.briefing}
  />
}
