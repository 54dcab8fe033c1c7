// How a count's stages are named and drawn.
import ../../src/rows { Stage }

table stage_name(stage: Stage) -> Str {
  :planning  => "Planning"
  :night     => "Count night"
  :follow_up => "Follow-up"
  :closed    => "Closed"
}

pub view StageBadge(stage: Stage) {
  <span class="badge" class.warning={stage is :night | :follow_up} class.success={stage is :closed}>
    {stage_name(stage)}
  </span>
}
