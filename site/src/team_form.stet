// Choosing a zone's team. Each pick is saved at once, so two coordinators can't undo each other's.
import widgets/combobox { Option }
import widgets/dialog
import ../../src/teams
import ../../src/volunteers { Candidate }
import ../../src/zones { ListedZone }
import ./sign_in_marks { cant_sign_in }

pub fn option_for(candidate: Candidate) -> Option {
  invited = if candidate.is_invited { ", invited" } else { "" }
  Option { value: candidate.id, label: "{candidate.name} ({candidate.email}{invited})" }
}

pub view TeamDialog(count_id: Str, zone: ListedZone, on.close) {
  var search = ""
  live found = Server.volunteers.available_for_team(count_id, @search)
  live locked_out = Server.volunteers.locked_out(count_id)
  live team = zone.team.map(person => {
    mark = if @locked_out?.has(person) == true { " ({cant_sign_in})" } else { "" }
    Option { value: person.id, label: "{person.name}{mark}" }
  })

  action save(was: List<Option>, now: List<Option>) {
    queue if running

    for person in now {
      if not was.has(person) { await Server.teams.add(count_id, zone.id, person.value) }
    }

    for person in was {
      if not now.has(person) { await Server.teams.remove(count_id, zone.id, person.value) }
    }
  }

  <dialog.Dialog aria-label="Team" on.close={on.close()}>
    <div class="stack">
      <hgroup>
        <h2>"Who walks {zone.details.name}?"</h2>
        <p>
          "Anyone on the team can send its total. A volunteer has one job in a count, and nobody who could know where a decoy is can join."
        </p>
      </hgroup>
      <combobox.MultiSelect
        aria-label="Counters"
        placeholder="Type a name"
        chosen={@team}
        options={@found?.map(option_for)}
        no_options="No free volunteer matches. Invite more from People."
        on.search={@search = value}
        on.change={save(@team, value)}
      />
      <div class="row"><button class="primary end" on.click={on.close()}>"Done"</button></div>
    </div>
  </dialog.Dialog>
}
