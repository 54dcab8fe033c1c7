// The buttons with which a decoy tells the coordinators where they are.
import calls
import widgets/relative_time { RelativeTime }
import ../../share/stages { Stage }
import ../../src/check_ins { LastHeard }
import ../../src/decoys { Position }

pub fn whereabouts_name(heard: LastHeard?) -> Literal {
  last = heard else return "Not checked in"
  match last.whereabouts {
    :at_spot if last.earlier_spot is none => "At the spot"
    :at_spot => "At an earlier spot"
    :home => "Home safe"
  }
}

pub view CheckInStatus(heard: LastHeard?) {
  <span
    class="status"
    class.warning={heard?.whereabouts == :at_spot}
    class.success={heard?.whereabouts == :home}
  >
    {whereabouts_name(heard)}
  </span>
  if heard is some(last) {
    <small class="muted">
      if last.earlier_spot is some(spot) { " {spot}, " } else { " " }
      <RelativeTime at={last.at} is_past={true}/>
    </small>
  }
}

pub view CheckInCard(count_id: Str, stage: Stage, position: Position, heard: LastHeard?) {
  live decision = calls.deciding_on(position)
  live has_arrived = heard?.whereabouts == :at_spot and heard?.earlier_spot is none
  live is_home = heard?.whereabouts == :home

  <section class="card stack">
    <hgroup>
      <h2>"Tell us where you are"</h2>
      <p role="status" class="row"><CheckInStatus heard={heard}/></p>
    </hgroup>
    // Each button keeps its own column, so a second tap can't land on the other, however the page
    // has moved since the first.
    <div class="check-in">
      <div>
        if stage.allows(:arrive) {
          <button
            class="large"
            class.primary={not @has_arrived and not @is_home}
            disabled={@has_arrived}
            on.click={await Server.check_ins.arrive(count_id, @decision.seen)}
          >
            "I'm at my spot"
          </button>
        }
      </div>
      <div>
        if stage.allows(:go_home) {
          <button
            class="large"
            disabled={@is_home}
            on.click={await Server.check_ins.go_home(count_id)}
          >
            "I'm home safe"
          </button>
        }
      </div>
    </div>
  </section>
}
