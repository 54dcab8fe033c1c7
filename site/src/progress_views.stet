// The figures that a coordinator watches at each stage.
import locale
import ../../src/progress { Progress }
import ./decoy_dots { DecoyDots }

// A large city has too many zones to name them all in a sentence.
const max_named_zones = 8

pub view ProgressFigures(count_id: Str, progress: Progress) {
  live stage = progress.standing.stage
  live zones_address: Href = "/counts/{count_id}/zones"
  live decoys_address: Href = "/counts/{count_id}/decoys"

  <div class="meters">
    if @stage is :planning | :night {
      <Meter
        label="Zones with a team"
        href={@zones_address}
        all={progress.zones}
        left={progress.zones_without_team.size}
      />
    }
    if @stage is not :planning {
      <Meter
        label="Totals in"
        href={@zones_address}
        all={progress.zones}
        left={progress.zones_without_total.size}
      />
    }
    if @stage is :planning {
      <a class="meter" href={@decoys_address}>
        <span>"Decoys placed"</span><strong>"{progress.decoys}"</strong>
      </a>
    } else if @stage is :night {
      <Meter
        label="Decoys checked in"
        href={@decoys_address}
        all={progress.decoys}
        left={progress.decoys_not_checked_in}
      />
    } else {
      <Meter
        label="Answers in"
        href={@decoys_address}
        all={progress.decoys}
        left={progress.answers.silent}
      />
    }
  </div>
  if @stage is :follow_up { <DecoyDots answers={progress.answers}/> }
  if @stage is :planning | :night {
    <Gap what="No team yet" names={progress.zones_without_team}/>
  }
  if @stage is not :planning {
    <Gap what="No total yet" names={progress.zones_without_total}/>
  }
  if @stage is :follow_up and not progress.decoys_still_out.is_empty() {
    names = progress.decoys_still_out.map(decoy => decoy.name)
    <p class="alert warning">"Not yet home safe: {locale.list(names)}."</p>
  }
  if progress.zones > 0 and progress.decoys == 0 {
    <p class="alert warning">"Without decoys, there's no way to estimate who was missed."</p>
  }
}

view Meter(label: Str, all: Int, left: Int, ...a) {
  <a class="meter" ...>
    <span>{label}</span>
    <strong>"{all - left} of {all}"</strong>
    <progress aria-hidden="true" value="{all - left}" max="{max(all, 1)}"></progress>
  </a>
}

view Gap(what: Str, names: List<Text>) {
  if names.size > max_named_zones {
    <p class="alert">"{what} for {names.size} zones."</p>
  } else if not names.is_empty() {
    <p class="alert">"{what} for {locale.list(names)}."</p>
  }
}
