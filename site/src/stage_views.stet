// How a count's stages are named and drawn.
import ../../share/stages { Stage }

table stage_name(stage: Stage) -> Str {
  :planning  => "Planning"
  :night     => "Count night"
  :follow_up => "Follow-up"
  :closed    => "Closed"
}

pub view StageBadge(stage: Stage) {
  <span class="badge" class.warning={stage.is_under_way()} class.success={stage is :closed}>
    {stage_name(stage)}
  </span>
}

pub view StageSteps(current: Stage) {
  <ol class="stage-steps" aria-label="Stages">
    for stage in Stage.all key stage {
      <li class.passed={Int(stage) < Int(current)} aria-current={if stage == current { "step" }}>
        {stage_name(stage)}
      </li>
    }
  </ol>
}
