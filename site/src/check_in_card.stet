// The buttons with which a decoy tells the coordinators where they are.
import calls
import widgets/relative_time { RelativeTime }
import ../../share/stages { Stage }
import ../../src/check_ins { LastHeard }
import ../../src/decoys { Position }

pub fn whereabouts_name(heard: LastHeard?) -> Literal {
  last = heard else return "Not checked in"
  match last.whereabouts {
    :at_spot if last.earlier_spot is none => "At the spot"
    :at_spot => "At an earlier spot"
    :home => "Home safe"
  }
}

pub view CheckInStatus(heard: LastHeard?) {
  <span
    class="status"
    class.warning={heard?.whereabouts == :at_spot}
    class.success={heard?.whereabouts == :home}
  >
    {whereabouts_name(heard)}
  </span>
  if heard is some(last) {
    <small class="muted">
      if last.earlier_spot is some(spot) { " {spot}, " } else { " " }
      <RelativeTime at={last.at} is_past={true}/>
    </small>
  }
}

pub view CheckInCard(count_id: Str, stage: Stage, position: Position, heard: LastHeard?) {
  live decision = calls.deciding_on(position)
  live has_arrived = heard?.whereabouts == :at_spot and heard?.earlier_spot is none

  <section class="card stack">
    <hgroup>
      <h2>"Tell us where you are"</h2>
      <p role="status" class="row"><CheckInStatus heard={heard}/></p>
    </hgroup>
    if stage.allows(:arrive) and not @has_arrived {
      <button
        class="large"
        class.primary={heard?.whereabouts != :home}
        on.click={await Server.check_ins.arrive(count_id, @decision.seen)}
      >
        "I'm at my spot"
      </button>
    }
    if stage.allows(:go_home) and heard?.whereabouts != :home {
      <button class="large" on.click={await Server.check_ins.go_home(count_id)}>
        "I'm home safe"
      </button>
    }
  </section>
}
