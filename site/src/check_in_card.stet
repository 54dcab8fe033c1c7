// The buttons with which a decoy tells the coordinators where they are.
import widgets/relative_time { RelativeTime }
import ../../share/stages { Stage }
import ../../src/check_ins { LastHeard }
import ../../src/rows { Whereabouts }

pub table whereabouts_name(whereabouts: Whereabouts?) -> Str {
  none           => "Not checked in"
  some(:at_spot) => "At the spot"
  some(:home)    => "Home safe"
}

pub view CheckInStatus(heard: LastHeard?) {
  <span
    class="status"
    class.warning={heard?.whereabouts == :at_spot}
    class.success={heard?.whereabouts == :home}
  >
    {whereabouts_name(heard?.whereabouts)}
  </span>
  if heard is some(last) {
    <small class="muted">" " <RelativeTime at={last.at} is_past={true}/></small>
  }
}

pub view CheckInCard(count_id: Str, stage: Stage, heard: LastHeard?) {
  <section class="card stack">
    <hgroup>
      <h2>"Tell us where you are"</h2>
      <p role="status" class="row"><CheckInStatus heard={heard}/></p>
    </hgroup>
    if stage.allows(:arrive) and heard?.whereabouts != :at_spot {
      <button
        class="large"
        class.primary={heard is none}
        on.click={await Server.check_ins.send(count_id, :at_spot)}
      >
        "I'm at my spot"
      </button>
    }
    if stage.allows(:go_home) and heard?.whereabouts != :home {
      <button class="large" on.click={await Server.check_ins.send(count_id, :home)}>
        "I'm home safe"
      </button>
    }
  </section>
}
