// A count's first screen shows each person what they have to do next.
import ../../src/counts { Summary }
import ./count_forms { CountButtons }
import ./count_layout { CountLayout }
import ./counter_card { CounterCard }
import ./decoy_card { DecoyCard }
import ./estimate_views { Headline }
import ./next_step { NextStep }
import ../../src/progress
import ../../src/teams
import ../../src/decoys

view OverviewScreen(id: Text) at "/counts/{id}" in CountLayout {
  live count = await Server.counts.one(id)
  live progress = await Server.progress.of(id)
  live zone = await Server.teams.own_zone(id)
  live decoy = await Server.decoys.own(id)

  <div class="overview">
    <div class="stack">
      // Someone with no job only gets this far if they're a coordinator.
      if @count.my_job is none and not @count.is_run_by_me {
        <p class="alert">
          "You've been on a team in this count since its night started, so you can't run it."
        </p>
      }
      if @zone is some(zone) { <CounterCard count={@count} zone={zone}/> }
      if @decoy is some(decoy) { <DecoyCard count={@count} decoy={decoy}/> }
      if @progress is some(progress) { <NextStep count={@count} progress={progress}/> }
      if @progress?.standing.estimate is some(estimate) {
        <Headline estimate={estimate} is_final={@count.stage is :closed}/>
      }
    </div>
    <Briefing count={@count}/>
  </div>
}

view Briefing(count: Summary) {
  <aside class="card stack">
    <h2>"Briefing"</h2>
    if count.details.briefing.is_blank() {
      <p class="muted">"There's no briefing for this count."</p>
    } else {
      <p class="typed">{count.details.briefing}</p>
    }
    if count.is_run_by_me { <CountButtons count={count}/> }
  </aside>
}
