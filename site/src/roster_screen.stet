// Where a coordinator pastes a roster or chooses its file, previews it and imports it.
import calls { Seen }
import icons { Icon }
import router
import uploads
import widgets/toasts
import ../../src/counts
import ../../src/roster_types { Preview }
import ../../src/rosters
import ../../share/roster_size
import ./count_layout { CountLayout }
import ./roster_file
import ./roster_lists { RosterLists, Verdict, additions }

const example = """
  zone,route,name,email,job,spot
  Harbor,Along the quay,Ann,ann@example.com,counter
  Harbor,,Flo,flo@example.com,decoy,The blue bench
  Station,"Main St, then the yard"
  """

view RosterScreen(id: Text) at "/counts/{id}/roster" in CountLayout {
  live count = await Server.counts.one(id)

  if not @count.is_run_by_me {
    <p class="alert">"Only those who run this count can import a roster."</p>
  } else if @count.stage.refusal(:set_up) is some(reason) {
    <p class="alert">{reason}</p>
  } else {
    <RosterForm count_id={id}/>
  }
}

// A preview doesn't follow other people's changes, so that nothing moves while it's being read.
// `why_redone` is set if it has taken the place of one that was out of date.
data Previewed { roster: Text, preview: Preview, why_redone: Text? }

view RosterForm(count_id: Text) {
  var roster = ""
  var previewed: Previewed? = none

  fn show_preview(text: Text, why_redone: Text? = none) {
    roster_size.check_bytes(text.size)
    preview = await Server.rosters.preview(count_id, text)
    @previewed = Previewed { roster: text, preview, why_redone }
  }

  fn import_roster(shown: Previewed) {
    // allow(unchecked-edit): no refresh changes a preview, and the server compares it.
    seen = Seen.of(shown.preview.fingerprint)
    await Server.rosters.add(count_id, shown.roster, seen) catch refusal {
      if refusal.code != "changed_elsewhere" { fail refusal }
      return await show_preview(shown.roster, why_redone: refusal.message)
    }

    toasts.show("Imported {additions(shown.preview.lists)}.", kind: :success)
    router.push("/counts/{count_id}/zones")
  }

  fn choose(file: File) {
    @previewed = none
    @roster = await roster_file.read(file)
    await show_preview(@roster)
  }

  <div class="roster-entry">
    // A roster says where the decoys are, and its other columns mustn't be saved anywhere.
    <form class="stack" data-never-store="" on.submit={await show_preview(@roster)}>
      <label>
        "Paste a roster"
        <textarea
          value={edit @roster}
          on.input={@previewed = none}
          wrap="off"
          spellcheck="false"
          required
        ></textarea>
      </label>
      <div class="row">
        <button>"Preview"</button>
        <uploads.FileButton
          accept=".csv,.tsv,.txt"
          multiple={false}
          on.files={for file in value { await choose(file) }}
        >
          <Icon name={icons.file_up}/>"Choose a file"
        </uploads.FileButton>
      </div>
    </form>
    <Guide/>
  </div>
  if @previewed is some(shown) and shown.roster == @roster {
    <section class="stack" aria-label="Preview" key={shown.preview.fingerprint}>
      <Verdict
        preview={shown.preview}
        why_redone={shown.why_redone}
        on.import={await import_roster(shown)}
      />
      <RosterLists preview={shown.preview}/>
    </section>
  }
}

view Guide() {
  <aside class="card stack">
    <h2>"Writing a roster"</h2>
    <p>"Copy the cells from your spreadsheet, header and all, or save them as CSV. For example:"</p>
    <pre tabindex="0">{example}</pre>
    <ul class="instructions">
      <li>"Each row names a zone. Any columns but these six are ignored."</li>
      <li>"A person needs an email and a job, counter or decoy. A decoy also needs a spot."</li>
      <li>"Someone with no account needs a name, and is invited."</li>
      <li>"In CSV, put quotes around a cell that has a comma in it."</li>
      <li>"Teams read their route, so say nothing there about decoys."</li>
    </ul>
  </aside>
}
