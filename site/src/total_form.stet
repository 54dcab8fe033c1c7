// The form for a zone's total, which a counter can also use as a tally while they walk.
import drafts
import editing { Draft }
import icons { Icon }
import widgets/dialog
import widgets/relative_time { RelativeTime }
import ../../src/rows { Headcount }
import ../../src/totals { SentTotal, Tally }
import ../../src/zones { ListedZone }

pub view TotalForm(
  count_id: Str,
  zone_id: Str,
  sent: SentTotal?,
  is_in_dialog: Bool = false,
  on.done,
) {
  var draft = Draft.of(Tally { people: sent?.people })
  live is_unsent = @draft.value() != Tally { people: sent?.people }

  fn add(step: Int) {
    tally = @draft.value() else return  // A mistake stays in the field, to be corrected.
    @draft.people.set(Headcount.of((tally.people else 0) + step) else return)
  }

  <div class="tally">
    // These are outside the form, which takes no presses while it waits for a signal.
    <button type="button" aria-label="One fewer" on.click={add(-1)}>
      <Icon name={icons.minus}/>
    </button>
    <button type="button" aria-label="One more" on.click={add(1)}>
      <Icon name={icons.plus}/>
    </button>
    <form
      edits={edit @draft}
      key={zone_id}
      on.submit={
        await Server.totals.send(count_id, zone_id, form)
        on.done()
      }
    >
      <div class="tally-field">
        <input
          aria-label="People counted"
          inputmode="numeric"
          placeholder="–"
          value={edit @draft.people}
        />
      </div>
      <p role="status" class="tally-status">
        if @is_unsent { <span class="status warning">"Not sent yet"</span> }
        if sent is some(total) {
          <span>
            "{total.sender} sent {total.people.with_commas()}, "
            <RelativeTime at={total.sent_at} is_past={true}/>
          </span>
        }
      </p>
      // A phone may reload the page at any point in a long walk, and the tally has to survive that.
      <drafts.Autosave name="tally {zone_id}"/>
      if is_in_dialog {
        <footer>
          <button
            type="button"
            on.click={
              form.reset()
              on.done()
            }
          >
            "Cancel"
          </button>
          <button class="primary">"Save"</button>
        </footer>
      } else {
        <button class="primary large">
          if sent is none { "Send total" } else { "Correct total" }
        </button>
      }
    </form>
  </div>
}

pub view TotalDialog(count_id: Str, zone: ListedZone, on.close) {
  <dialog.Dialog aria-label="Zone total" on.close={on.close()}>
    <div class="stack">
      <hgroup>
        <h2>"Total for {zone.details.name}"</h2>
        <p>"Enter what the team told you, or 0 if nobody walked the zone. A blank clears it."</p>
      </hgroup>
      <TotalForm
        count_id={count_id}
        zone_id={zone.id}
        sent={zone.total}
        is_in_dialog={true}
        on.done={on.close()}
      />
    </div>
  </dialog.Dialog>
}
